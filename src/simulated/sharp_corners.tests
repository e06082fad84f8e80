// Corners under 10° or over 350°, and shallow curves that only seem to have one.
import random { Rng }
import vectors { vec2 }
import /src/assessment { Status, assess }
import /src/confirmation { confirmed_outline }
import /src/progress_view
import /src/samples { at, every_line, survey_with }
import ./installers { Installer }

test "a real corner of 12 degrees is confirmed, and one of 8 isn't" {
  (height, status) = each((1063, Status.ready), (703, Status.crossed))
  var installer = Installer.exact([(0, 0), (5000, 0), (5000, height)], seed: each(0..3))
  installer.follow_to_end(max_requests: 100)
  ending = assess(installer.survey)
  expect ending.status == status
  expect if status is :ready { ending.task is :send } else { ending.task is :unsettled(_) }
}

test "a sharp corner is named whatever is asked next, even if its fold crosses itself" {
  var installer = Installer.exact([(0, 0), (5000, 0), (5000, 703), (2500, 300)], seed: each(0..3))
  installer.enter("AB 5000, BC 703, CD 2532, AD 2518, BD 2518")
  installer.enter(each("", "AC 5049"))
  installer.follow_watching((it, shown) => {
    view = progress_view.of(it.survey, shown)
    expect view.next.say.contains("too sharp at P0 (") == (view.status is :crossed)
  })

  expect assess(installer.survey).status == :crossed
}

test "a spike or a notch is confirmed just when it's 10 degrees wide, at any tolerance or wall" {
  var rng = random.new(each(0..4))
  (degrees, reach) = (F64(each(1..20)) + 0.5, each(3000.0, -3000.0))
  half_width = reach.abs() * (degrees / 2.0).to_radians().tan()
  var corners = at([(0, 0), (5000, 0), (5000, 4000)]) + [
    vec2(2500.0 + half_width, 4000.0),
    vec2(2500.0, 4000.0 + reach),
    vec2(2500.0 - half_width, 4000.0),
    vec2(0.0, 4000.0),
  ]

  first = rng.below(corners.size)
  corners = corners[first..] + corners[..first]
  points = corners + at([(-700, 400), (5600, 5500), (1900, 1800)])
  var survey = survey_with(7, every_line(points), mark_count: 3)
  survey.tolerance = rng.between(3, 25)
  survey.site.direction = if rng.chance(0.5) { :clockwise } else { :counterclockwise }
  survey.site.walls = survey.site.sides()[1..].filter(_ => rng.chance(0.7))
  expect assess(survey).status == if degrees < 10.0 { Status.crossed } else { Status.ready }
  expect (confirmed_outline(survey) is none) == (degrees < 10.0)
}

test "a curved front whose triangles all read flat gets a new line, and isn't called too sharp" {
  front = [(300, -121), (600, -208), (900, -260), (1200, -277), (1500, -260), (1800, -208)]
  var installer = Installer.exact([(0, 0)] + front + [(2100, -121), (2400, 0)])
  if each(false, true) {
    installer.enter("AB 323, BC 312, CD 304, DE 300, EF 300, FG 304, GH 312, HI 323, AI 2400")
    installer.enter("AC 635, BD 616, CE 604, DF 600, EG 604, FH 616")
    expect assess(installer.survey).task is :measure(_)
  }

  installer.finish()
  outline = confirmed_outline(installer.survey) else panic("it's ready")
  for end in [0, 8] { expect 21.47 <= outline.corners[end].angle <= 22.47 }
}

// An evenly divided arc in front of a straight wall, which it meets at 13° to 30°.
fn shallow_curve(edit rng: Rng) -> List<(Int, Int)> {
  (parts, pitch) = (rng.between(5, 11), rng.between(200, 400))
  half_turn = (13.0 + 17.0 * rng.float()).to_radians() * F64(parts) / F64(parts - 1)
  half_width = F64(parts * pitch) / 2.0
  radius = half_width / half_turn.sin()
  List.filled_by(parts + 1, i => {
    across = F64(i * pitch) - half_width
    depth = (radius * radius - across * across).sqrt() - radius * half_turn.cos()
    (i * pitch, -(depth.round().to_int() else panic("it's finite")))
  })
}

test "true readings of a curve with no sharp corner lead to its outline, and are never doubted" {
  set_time_limit(5m)
  var rng = random.new(each(0..60))
  var installer = Installer.exact(shallow_curve(edit rng))
  expect installer.follow_until((_, shown) => shown.status != :measuring)
  expect assess(installer.survey).status is :checking | :ready
}
