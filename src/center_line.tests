import ./samples { at, outline_of, small_l, wall_list }

fn ends(floor: [Position], walls: Str, side: Size, inset: Inset) -> (Int, Int)? {
  line = try along(outline_of(floor), wall_list(floor.size, walls), side, inset)
  (line.start_mm, line.end_mm)
}

test "with no inset, a center line is its side, even at a wall that turns away" {
  expect ends(small_l(), each("", "BC", "DE"), 2, inset: 0) == (0, 2500)
}

test "center lines meet short of an outer corner, and past an inner one" {
  expect List.filled_by(4, i => ends(small_l(), "FA AB", i + 1, inset: 100))
    == [(0, 1400), (100, 2600), (-100, 1900), (100, 1500)]
}

test "center lines meet square in from a straight corner" {
  floor = at([(0, 0), (1000, 0), (3000, 0), (3000, 2000), (0, 2000)])
  expect ends(floor, "", 0, inset: 500) == (500, 1000)
  expect ends(floor, "", 1, inset: 500) == (0, 1500)
}

test "a center line ends where it meets a slanted wall" {
  floor = at([(0, 0), (3000, 0), (3500, 2000), (500, 2000)])
  expect ends(floor, "BC CD DA", 0, inset: 80) == (20, 3020)
}

test "a center line misses a wall at 180° or more" {
  expect ends(small_l(), "DE", 2, inset: 1) is none and ends(small_l(), "CD", 3, inset: 1) is none

  straight = at([(0, 0), (1000, 0), (3000, 0), (3000, 2000), (0, 2000)])
  expect ends(straight, "BC", 0, inset: 1) is none
}

test "a center line can meet a wall as far as the wall's other corner" {
  // The wall is 100 mm long, and is square or leans by 1 mm.
  floor = at([(0, 0), (3000, 0), (3000 + each(0, 1), 100), (4000, 2000), (0, 2000)])
  expect ends(floor, "BC", 0, inset: 100) is not none and ends(floor, "BC", 0, inset: 101) is none
}

// Tries the floor both as it's given, which is counterclockwise, and in a mirror.
fn clash_on(floor: [Position], walls: Str, side: Size, inset: Inset) -> Clash? {
  direction = each(Direction.all)
  outline = outline_of(floor.map(it => vec2(it.x, it.y * handedness(direction))))
  is_wall = wall_list(floor.size, walls)
  line = along(outline, is_wall, side, inset) else panic("it meets its walls")
  line.clash(outline, direction, is_wall, side, inset)
}

// A room that's only railed along its first side, and whose back wall juts out through these spots.
fn clash_with_pier(pier: [(Int, Int)], inset: Inset) -> Clash? {
  floor = at([(0, 0), (3000, 0), (3000, 1500)] + pier + [(0, 1500)])
  clash_on(
    floor,
    if pier.size == 4 { "BC CD DE EF FG GH HA" } else { "BC CD DE EF FG GA" },
    0,
    inset,
  )
}

test "a center line may be 2 mm into a pier of any shape, but no further" {
  piers: List<List<(Int, Int)>> = [
    [(1800, 1500), (1800, 300), (1200, 300), (1200, 1500)],
    [(1212, 1500), (1212, 300), (1200, 300), (1200, 1500)],
    [(2900, 400), (1500, 300), (100, 400)],
  ]

  (pier, inset) = (piers[each(0..3)], each(250, 300, 302, 303, 350))
  expect clash_with_pier(pier, inset) == if inset <= 302 { none } else { some(Clash.off_the_floor) }
}

test "a center line that enters a pier right at its corners is off the floor" {
  expect clash_with_pier([(1700, 400), (1500, 200), (1300, 400)], inset: 400) == :off_the_floor
}

test "a center line keeps its inset from a railed side, to 2 mm, but not from a wall" {
  (floor, inset) = (at([(0, 0), (2000, 0), (2000, 900), (0, 900)]), each(400, 451, 452, 500))
  expect clash_on(floor, "BC DA", 0, inset)
    == if inset <= 451 { none } else { some(Clash.near_another_edge) }
  expect clash_on(floor, "BC CD DA", 0, inset) is none
}

test "a railed pier is too near, though it's far from both ends of the line" {
  floor = at([(0, 0), (6000, 0), (6000, 2000), (3000, 700), (0, 2000)])
  expect clash_on(floor, "", 0, inset: 350) is none
  expect clash_on(floor, "", 0, inset: 400) == :near_another_edge
}

test "rounding the corners of a short step doesn't swing its center line" {
  // The step is 60 mm long, and its corners round in opposite ways.
  (ahead, inward) = (vec2(0.8, 0.6), vec2(-0.6, 0.8))
  corner = vec2(3000.0, 0.0) + ahead.scale(2000.6)
  beyond = corner + inward.scale(60.3)
  floor = at([(0, 0), (3000, 0)]) + [corner, beyond, beyond + ahead.scale(2000.0)] + at([(0, 6000)])
  expect clash_on(floor, "", each(0..6), inset: 500) is none
}
