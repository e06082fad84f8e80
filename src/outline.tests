type Flaw = sound | long_side | moved_corner | wrong_angle | outside_angle | mirrored

test "an outline holds together only if its sides, corners, angles and direction all agree" {
  var lengths: List<Extent> = [4000, 3000, 5000], direction = Direction.counterclockwise
  var corners: List<Corner> = [
    Corner { x_mm: 0, y_mm: 0, angle: 36.87 },
    Corner { x_mm: 4000, y_mm: 0, angle: 90 },
    Corner { x_mm: 4000, y_mm: 3000, angle: 53.13 },
  ]

  flaw = each(Flaw.all)
  match flaw {
    :sound => {}
    :long_side => lengths[each(0..3)] += 3
    :moved_corner => corners[2].y_mm += 3
    :wrong_angle => corners[each(0..3)].angle += 0.2
    :outside_angle => corners[1].angle = 270
    :mirrored => direction = :clockwise
  }

  sides = lengths.map(mm => Side { length_mm: mm, measured_mm: mm, check_mm: mm })
  expect Outline.if_confirmed(corners, sides, 5) is some(outline)
    and outline.holds_together(direction) == (flaw is :sound)
}
