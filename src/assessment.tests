import random { Rng }
import vectors { vec2 }
import ./notebook { Length }
import ./progress_view
import ./samples { at, every_line, l_shaped, length, line, measured, skewed, survey_with, true_mm }
import ./simulated/balconies { Plan }
import ./simulated/installers { Installer, MeasuredMark, Tape, Trouble, doubts_the_order }

test "the same length twice is no check" {
  survey = survey_with(4, measured(skewed(), "AB BC CD DA AC AB BC CD DA AC"))
  expect assess(survey).task == :measure([line("BD")]) and confirmed_outline(survey) is none
}

test "replaced readings change nothing" (wrong: [notebook.Millimeters; 6]) {
  right = measured(skewed(), "AB BC CD DA AC BD")
  replaced = List.filled_by(6, i => Length { ..right[i], mm: wrong[i] })
  expect assess(survey_with(4, replaced + right)) == assess(survey_with(4, right))
  expect confirmed_outline(survey_with(4, replaced + right))
    == confirmed_outline(survey_with(4, right))
}

test "a suspect that reads the same again, or is blocked, gives way to the next" {
  var survey = survey_with(4, measured(skewed(), "BC CD DA AC BD") + [length("AB", 3020)])
  expect assess(survey).task is :measure_again(lines) and lines[0] == line("AB")

  if each(true, false) {
    survey.notebook.record(length("AB", 3021), Moment.epoch())
  } else {
    survey.site.set_blocked(line("AB"), true)
  }

  expect assess(survey).task is :measure_again(lines) and not lines.has(line("AB"))
}

test "an innocent side isn't blamed when a triangle stays open" {
  lengths = measured(skewed(), "AB BC CD AC") + [length("BD", 10_542)]
  var survey = survey_with(4, lengths + lengths)
  survey.site.set_blocked(line("DA"), true)
  expect assess(survey).task is :add_mark(_)
}

test "a line that was struck out twice isn't asked for, but counts if it's entered" {
  var installer = Installer.exact([(0, 0), (3200, 0), (3130, 1480), (40, 1530)])
  installer.add_marks([(1200, 600)])
  installer.enter("BC 1482, CD 3090, DA 1531, AC 3462, BD 3511, AE 1342, BE 2088, CE 2121, DE 1487")
  for _ in 0..2 {
    installer.enter("AB 3260")
    installer.strike_out(line("AB"))
  }

  expect assess(installer.survey).task is :add_mark(_)

  // The others are read again before the service gives up, but not this one.
  installer.enter("AB 3260")
  installer.follow_to_end(max_requests: 30)
  expect assess(installer.survey).task is :unsettled(lines) and lines[0] == line("AB")

  installer.enter("AB 3200")
  expect assess(installer.survey).task == :send
}

test "a survey that's full isn't asked for a reading that it would refuse" {
  (spare, names) = (each(0, 1), each("AB BC", "AB BC CD DA AC", "AB BC CD DA AC BD"))
  lengths = measured(skewed(), names)
  filler = List.filled(notebook.max_readings - spare - lengths.size, lengths[0])
  task = assess(survey_with(4, filler + lengths)).task
  if lengths.size == 6 {
    expect task == :send
  } else if spare == 1 {
    expect task is :measure(_)
  } else {
    expect task == :unsettled(site.sides(4))
  }
}

// Zero leaves a line unmeasured, and a number that's divisible by 7 blocks it.
type AnyReading = Int where 0 <= it <= 100_000

test "any numbers at all get an answer" (numbers: [AnyReading; 15], corner_count: Size) {
  count = 3 + corner_count % 4
  var survey = survey_with(count, [], mark_count: 6 - count)
  for i, each_line in site.all_lines(6) {
    if numbers[i] > 0 {
      survey.notebook.record(Length { line: each_line, mm: numbers[i] }, Moment.epoch())
    }

    survey.site.set_blocked(each_line, numbers[i] % 7 == 0)
  }

  expect (assess(survey).status == :ready) == (confirmed_outline(survey) is not none)
}

test "an outline holds together at any size, and whichever way it was named" {
  scale = each(0.0005, 0.002, 0.02, 1.0, 15.0)
  points = each(skewed(), l_shaped()).map(point => point.scale(scale))
  var survey = survey_with(points.size, every_line(points))
  survey.site.direction = each(Direction.all)
  match confirmed_outline(survey) {
    some(outline) => expect outline.holds_together(survey.site.direction)
    none => expect scale < 1.0
  }
}

test "an ordinary balcony takes four sides and two diagonals" {
  var installer = Installer(:quadrilateral, 1)
  installer.finish()
  expect installer.diary.request_count == 6
}

test "every kind of balcony comes out true, despite obstacles and typos" {
  set_time_limit(5m)
  var installer = Installer(each(Plan.all), each(0..4))
  (installer.obstacles.rate, installer.tape.typo_rate) = (each(0.0, 0.15), each(0.0, 0.08))
  installer.finish()
  installer.expect_true_outline()
}

test "a line that reads wrong every time is singled out and struck" {
  var installer = Installer(:quadrilateral, each(0..3))
  installer.tape.bent = [line(each("AB", "BC", "AC"))]
  installer.finish()
  installer.expect_true_outline()
  expect installer.survey.notebook.current().all(it => not installer.tape.bent.has(it.line))
}

test "whatever the tape does, the requests come to an end" {
  set_time_limit(20m)
  var installer = Installer.troubled(each(Plan.all), each(Trouble.all), each(0..2))
  installer.follow_to_end()
}

test "once the tape reads true and the lines are open, the end is a true outline" {
  set_time_limit(10m)
  var installer =
    Installer.troubled(each(Plan.all), each(:typos, :bent_line, :wild_tape), each(2..4))
  troubled_requests = installer.balcony.corner_count * installer.rng.between(2, 5)
  _ = installer.follow_until((it, _) => it.diary.request_count == troubled_requests)

  installer.tape = Tape {}
  installer.finish()
  installer.expect_true_outline()
}

test "lines that never read the same twice get a fresh start" {
  var installer = Installer(:quadrilateral, each(0..3))
  installer.tape.scatter = 200
  for _ in 0..6 {
    for each_line in site.all_lines(4) { installer.read(each_line) }
  }

  installer.tape.scatter = 0
  installer.finish()
  installer.expect_true_outline()
}

test "when no mark can be reached, the installer is told so, and can go on by clearing a line" {
  var installer = Installer(:narrow, 0)
  installer.obstacles.blocks_marks = true
  installer.follow_to_end(max_requests: 30)
  expect assess(installer.survey).task == :clear_a_line and installer.survey.site.marks.size == 4

  installer.set_marks_blocked(false)
  installer.survey.site.blocked = []
  installer.finish()
}

test "corners that were named out of order come to an end, and never to an order" {
  var installer = Installer(:quadrilateral, each(0..3))
  installer.balcony.points.swap(2, 3)
  installer.tape.scatter = each(1, 3)

  // The floor isn't what the corners' order says, so nothing's off it.
  installer.obstacles.blocks_nothing = true
  installer.follow_to_end(max_requests: 100)
  ending = assess(installer.survey)
  expect ending.status == :crossed and ending.task is :unsettled(_)
}

test "on any balcony, two corners that trade names never give an outline with a part folded over" {
  set_time_limit(10m)
  var installer = Installer(each(Plan.all), each(0..2))
  installer.balcony.swap_names(installer.rng.below(installer.balcony.corner_count))
  installer.tape.scatter = 3
  installer.follow_to_end()
  installer.expect_no_false_outline()
}

fn floor_with_step(step: Int) -> List<(Int, Int)> {
  [(0, 0), (4000, 0), (4000, 1600), (2000, 1600), (2000, 1600 + step), (0, 1600 + step)]
}

test "names that are traded beside a step are doubted before a fourth mark, and at the end" {
  (step, swapped, entered) = each(
    (
      120,
      4,
      "AB 4000, BC 1600, CD 2000, DE 2004, EF 2000, AF 2638, AC 4308, BD 2561, DF 120, AD 2561, CE blocked, BF blocked",
    ),
    (60, 5, ""),
  )

  var installer = Installer.exact(floor_with_step(step))
  installer.enter(entered)
  installer.balcony.swap_names(swapped)
  expect installer.follow_until((it, shown) => doubts_the_order(it.survey, shown))
  expect installer.survey.site.marks.size <= 3

  installer.follow_to_end()
  ending = assess(installer.survey)
  expect ending.task != :send and doubts_the_order(installer.survey, ending)
}

test "a small step is confirmed if its names are in order" {
  var installer = Installer.exact(floor_with_step(each(120, 30)), seed: each(0..3))
  installer.finish()
  installer.expect_true_outline()
}

test "the order isn't doubted over the first two marks, which a narrow balcony needs anyway" {
  var installer = Installer(:narrow, each(0..3))
  expect installer.follow_until((it, _) => it.diary.chalked.size == 2)
  expect not installer.diary.has_doubted_order
}

test "being told to clear a line comes with a doubt about the order, however many marks there are" {
  var survey = survey_with(4, measured(skewed(), "AB BC CD DA"))
  for mark in 0..each(4, site.max_marks) { survey.site.add_mark("M{mark}") }
  survey.site.blocked = site.all_lines(survey.site.point_count())
  ending = assess(survey)
  expect ending.task == :clear_a_line and doubts_the_order(survey, ending)
}

test "readings that also fit a crossed outline aren't ready, since names may be out of order" {
  // F and G traded names. Folding E, F and the mark J over the line from D to G uncrosses it.
  var installer = Installer(:column, 0)
  for mark in ["I", "J", "K"] { installer.survey.site.add_mark(mark) }
  installer.enter("AB 1343, BC 228, CD 422, DE 259, EF 2671, FG 1897, GH 4076, AH 1893, AC 1331")
  installer.enter("CH 2071, DH 2383, DG 1897, EG 1889, BH 2273, DF 2487, DI 802, AI 1799, GI 2351")
  installer.enter("CI 756, HI 1726, GJ 262, FJ 1712, EJ 1723, BK 1296, HK 1843, IK 1731")
  expect confirmed_outline(installer.survey) is none
  expect assess(installer.survey).task is :measure(lines) and lines.has(line("FH"))

  (entry, status) = each(("FH 3592", Status.crossed), ("FH 4837", Status.ready))
  installer.enter(entry)
  expect assess(installer.survey).status == status
}

test "corners that trade names along a straight front aren't confirmed" {
  // The front runs from A through C to B, so the outline as named goes back over itself.
  off_line = each(-2, 0, 2)
  points = at([(0, 0), (4000, 0), (2000, off_line), (4000, 1600), (0, 1600), (1500, 900)])
  survey = survey_with(5, every_line(points), mark_count: 1)
  expect confirmed_outline(survey) is none and assess(survey).status == :crossed
}

test "a real corner of 12 degrees is confirmed, and one of 8 isn't" {
  (height, status) = each((1063, Status.ready), (703, Status.crossed))
  var installer = Installer.exact([(0, 0), (5000, 0), (5000, height)], seed: each(0..3))
  installer.follow_to_end(max_requests: 100)
  ending = assess(installer.survey)
  expect ending.status == status
  expect if status is :ready { ending.task is :send } else { ending.task is :unsettled(_) }
}

test "a sharp corner is named whatever is asked next, even if its fold crosses itself" {
  var installer = Installer.exact([(0, 0), (5000, 0), (5000, 703), (2500, 300)], seed: each(0..3))
  installer.enter("AB 5000, BC 703, CD 2532, AD 2518, BD 2518")
  installer.enter(each("", "AC 5049"))
  installer.follow_watching((it, shown) => {
    view = progress_view.of(it.survey, shown)
    expect view.next.say.contains("too sharp at P0 (") == (view.status is :crossed)
  })

  expect assess(installer.survey).status == :crossed
}

test "a spike or a notch is confirmed just when it's 10 degrees wide, at any tolerance or wall" {
  var rng = random.new(each(0..4))
  (degrees, reach) = (F64(each(1..20)) + 0.5, each(3000.0, -3000.0))
  half_width = reach.abs() * (degrees / 2.0).to_radians().tan()
  var corners = at([(0, 0), (5000, 0), (5000, 4000)]) + [
    vec2(2500.0 + half_width, 4000.0),
    vec2(2500.0, 4000.0 + reach),
    vec2(2500.0 - half_width, 4000.0),
    vec2(0.0, 4000.0),
  ]

  first = rng.below(corners.size)
  corners = corners[first..] + corners[..first]
  points = corners + at([(-700, 400), (5600, 5500), (1900, 1800)])
  var survey = survey_with(7, every_line(points), mark_count: 3)
  survey.tolerance = rng.between(3, 25)
  survey.site.direction = if rng.chance(0.5) { :clockwise } else { :counterclockwise }
  survey.site.walls = survey.site.sides()[1..].filter(_ => rng.chance(0.7))
  expect assess(survey).status == if degrees < 10.0 { Status.crossed } else { Status.ready }
  expect (confirmed_outline(survey) is none) == (degrees < 10.0)
}

// Whether going round these pegs visits some spot twice. It's exact, since any two sides between
// pegs of a small board can only meet at a fraction whose parts are small.
fn visits_a_spot_twice(pegs: [(Int, Int)]) -> Bool {
  parts = 840  // which everything up to 8 divides
  var seen = Set<(Int, Int)>()
  for i, (x, y) in pegs {
    (next_x, next_y) = pegs[(i + 1) % pegs.size]
    for part in 0..parts {
      spot = (x * parts + (next_x - x) * part, y * parts + (next_y - y) * part)
      if seen.has(spot) { return true }
      seen.add(spot)
    }
  }

  false
}

test "an outline is confirmed just when its railing would never meet itself" {
  var rng = random.new(each(0..300)), pegs = List<(Int, Int)>()
  count = rng.between(3, 6)
  while pegs.size < count {
    peg = (rng.below(3), rng.below(3))
    if pegs.last() != peg and (pegs.size < count - 1 or pegs[0] != peg) { pegs.push(peg) }
  }

  // Each corner is a few millimeters from its peg, and the marks are enough to check any side.
  corners = pegs.map(((x, y)) => (1500 * x + rng.below(4), 1500 * y + rng.below(4)))
  points = at(corners + [(-700, 400), (3600, -500), (1900, 3800)])
  survey = survey_with(count, every_line(points), mark_count: 3)
  expect (confirmed_outline(survey) is none) == visits_a_spot_twice(pegs)
}

// Two long lines are likeliest to agree with each other where they start from one corner.
fn with_two_bent_lines(plan: Plan, scatter: Int, seed: Int) -> Installer {
  var installer = Installer(plan, seed)
  (installer.tape, installer.chalk.roam) = (Tape { scatter, blocks_bent: false }, 1500)
  count = installer.balcony.corner_count
  from = installer.rng.below(count)
  while installer.tape.bent.size < 2 {
    step = installer.rng.choice([1, 2, count - 1, count - 2]) else panic("it has four")
    _ = installer.tape.bent.push_unique(Line.between(from, (from + step) % count))
  }

  installer
}

// In each of these, right lines were once struck out until a side that was 60 mm out was confirmed.
const misled: List<(Plan, Int, Int)> = [
  (:column, 0, 7),
  (:bay, 3, 66),
  (:straight_corner, 3, 67),
  (:narrow, 1, 119),
  (:straight_corner, 2, 130),
  (:bay, 3, 174),
  (:bay, 3, 210),
  (:narrow, 3, 245),
  (:bay, 0, 255),
]

test "right readings aren't struck out to make two long lines agree" {
  set_time_limit(10m)
  (plan, scatter, seed) = each(misled)
  var installer = with_two_bent_lines(plan, scatter, seed)
  installer.follow_to_end()
  installer.expect_no_false_outline()
}

test "on any balcony, two lines that always read long come to an end, and to no false outline" {
  set_time_limit(10m)
  var installer = with_two_bent_lines(each(Plan.all), scatter: 1, seed: each(0..2))
  installer.follow_to_end()
  installer.expect_no_false_outline()
  expect installer.diary.struck.all(it => installer.tape.bent.has(it))
}

test "two lines that always read long are both left out" {
  set_time_limit(5m)
  var installer = with_two_bent_lines(:bay, scatter: 1, seed: each(2..6))
  installer.finish()
  installer.expect_true_outline()
  expect installer.survey.notebook.current().all(it => not installer.tape.bent.has(it.line))
}

test "a typo on a cut corner is found, though scatter puts the blame on another line" {
  floor = [(0, 0), (20, -1670), (-3330, -1690), (-3350, 310), (-320, 310)]
  var installer = Installer.exact(floor, seed: each(0..3))
  installer.enter("AB 1671, BC 3349, CD 1961, DE 3032, AE 449, BE 2010, AD 3364, AC 3734, BD 3909")
  installer.expect_ready_soon()
}

test "an L whose readings only scatter gets ready" {
  floor = [(0, 0), (-50, -1590), (-6710, -1650), (-6700, 2950), (-5100, 2940), (-5110, -10)]
  var installer = Installer.exact(floor, seed: each(0..3))
  installer.enter("AB 1591, BC 6663, CD 4598, DE 1598, EF 2952, AF 5112")
  installer.enter("BF 5299, AE blocked, AC 6910, DF 3358, CE 4861, CF 2291")
  installer.expect_ready_soon()
}

test "a typo at the end of a narrow balcony is found" {
  floor = [(0, 0), (-20, 820), (-6040, 830), (-6050, -20)]
  var installer = Installer.exact(floor, seed: each(0..3))
  installer.enter("AB 888, BC 6018, CD 849, AD 6047, AC 6098, BD 6089")
  installer.expect_ready_soon()
}

test "a bent tape that nobody notices is left out, and its readings stay listed" {
  var installer = Installer.exact([(0, 0), (3200, 0), (3130, -1480), (40, -1530)], seed: each(0..5))
  bent = line(each("AC", "AB"))
  installer.tape = Tape { bent: [bent], blocks_bent: false }
  installer.expect_ready_soon()

  listed = installer.survey.notebook.readings.filter(it => it.length.line == bent)
  expect listed.size >= 2 and listed.all(it => it.standing is not :current)
}

test "readings that only scatter don't lead to mark after mark" {
  floor = [(3486, 1189), (3114, 1565), (25, 1528), (-14, 6), (3511, 2)]
  var installer = Installer.exact(floor, seed: each(0..3))
  installer.enter("AB 528, BC 3088, CD 1523, DE 3524, AE 1185")
  installer.enter("BE 1614, AC 3509, BD 3497, CD 1520, DE 3525")
  installer.enter("AB 526, BD 3493, AE 1187, BE 1616, BC 3090, AC 3477, AC 3478, AD 3693")
  installer.chalk.roam = each(700, 3000)
  installer.expect_ready_soon()
}

test "an L doesn't fill one arm with marks" {
  floor = [(1253, 4576), (-23, 4576), (8, -11), (5707, -12), (5749, 1265), (1215, 1205)]
  var installer = Installer.exact(floor, seed: each(0..3))
  installer.enter("AB 1278, BC 4589, CD 5700, DE 1278, EF 4536, AF 3371")
  installer.enter("BF 3594, AC 4751, DF 4658, CE 5879, CF 1709")
  installer.add_marks([(820, 531)])
  installer.enter("FG 783, CG 979, BG 4132, CF 1712, BG 4132, FG 783, CG 975, DG 4915, DG 4914")
  installer.enter("BD blocked")
  installer.expect_ready_soon()
}

test "a mark goes where it tells the suspects apart, so that three are enough" {
  var installer = Installer.troubled(each(:triangle, :narrow, :bay), :bent_line, each(0..10))
  (installer.tape.scatter, installer.chalk.roam) = (0, 3000)
  installer.finish()
  installer.expect_true_outline()
}

test "six readings that can't show a side to be 19 mm out are ready" {
  var installer = Installer(:quadrilateral, 0)
  installer.enter("AB 1247, BC 2648, CD 1229, AD 2629, AC 2909, BD 2918")
  expect assess(installer.survey).status == :ready
}

test "where the other readings are exact, a side that's 10 mm out never passes" {
  var installer = Installer(each(Plan.all), 0)
  installer.tape.scatter = 0
  installer.finish()
  for side in installer.survey.site.sides() {
    for error in [-10, 10] {
      var survey = copy installer.survey
      mm = true_mm(installer.balcony.points, side) + error
      survey.notebook.record(Length { line: side, mm }, Moment.epoch())
      expect confirmed_outline(survey) is none
    }
  }
}

test "a long gallery with one end blocked gets its marks at that end" {
  floor = [(0, 0), (42_352, 0), (42_352, 1257), (0, 1257)]
  var installer = Installer.exact(floor, seed: each(0..3))
  installer.enter("AB 42352, BC 1256, CD 42351, AD blocked, AC 42371, BD 42370")
  installer.add_marks([(621, 623), (1735, 385), (41_021, 647)])

  installer.enter("AE 879, DE 888, BE 41735, CE 41737, AF 1776, DF 1941, BF 40619, EF 1140")
  installer.enter("CF 40628, DG 41024, AG 41026, CG 1463, BG 1479, FG 39288")
  installer.expect_ready_soon()
}

test "however long a gallery is, a few marks make up for a blocked side" {
  set_time_limit(5m)
  var rng = random.new(each(0..24))
  (long, deep) = (rng.between(10_000, 90_000), rng.between(600, 2_000))
  var installer = Installer.exact([(0, 0), (long, 0), (long, deep), (0, deep)], seed: rng.below(99))
  installer.survey.site.set_blocked(line(each("BC", "DA")), true)
  installer.finish()
  installer.expect_true_outline()
  expect installer.survey.site.marks.size <= 8
}

test "a curved front whose triangles all read flat gets a new line, and isn't called too sharp" {
  front = [(300, -121), (600, -208), (900, -260), (1200, -277), (1500, -260), (1800, -208)]
  var installer = Installer.exact([(0, 0)] + front + [(2100, -121), (2400, 0)])
  if each(false, true) {
    installer.enter("AB 323, BC 312, CD 304, DE 300, EF 300, FG 304, GH 312, HI 323, AI 2400")
    installer.enter("AC 635, BD 616, CE 604, DF 600, EG 604, FH 616")
    expect assess(installer.survey).task is :measure(_)
  }

  installer.finish()
  outline = confirmed_outline(installer.survey) else panic("it's ready")
  for end in [0, 8] { expect 21.47 <= outline.corners[end].angle <= 22.47 }
}

// An evenly divided arc in front of a straight wall, which it meets at 13° to 30°.
fn shallow_curve(edit rng: Rng) -> List<(Int, Int)> {
  (parts, pitch) = (rng.between(5, 11), rng.between(200, 400))
  half_turn = (13.0 + 17.0 * rng.float()).to_radians() * F64(parts) / F64(parts - 1)
  half_width = F64(parts * pitch) / 2.0
  radius = half_width / half_turn.sin()
  List.filled_by(parts + 1, i => {
    across = F64(i * pitch) - half_width
    depth = (radius * radius - across * across).sqrt() - radius * half_turn.cos()
    (i * pitch, -(depth.round().to_int() else panic("it's finite")))
  })
}

test "true readings of a curve with no sharp corner lead to its outline, and are never doubted" {
  set_time_limit(5m)
  var rng = random.new(each(0..60))
  var installer = Installer.exact(shallow_curve(edit rng))
  expect installer.follow_until((_, shown) => shown.status != :measuring)
  expect assess(installer.survey).status is :checking | :ready
}

const step_in_wall = [(0, 0), (0, 2450), (1000, 2450), (1000, 2400), (3700, 2400), (3700, 0)]

test "a mark beside a step can see the points that its request names" {
  var installer = Installer.exact(step_in_wall)
  installer.enter("CE blocked, BE blocked, CF blocked")
  installer.enter("AB 2450, BC 1000, CD 50, DE 2700, EF 2400, AF 3700, AC 2646, BD 1001, DF 3612")
  installer.enter("AD 2600, AE 4410, BF 4438")
  installer.survey.site.direction = :clockwise
  installer.finish()
  expect installer.diary.chalked.size <= 3
  for i, anchors in installer.diary.chalked {
    for anchor in anchors {
      expect installer.balcony.is_clear(
        installer.balcony.points[6 + i],
        installer.balcony.points[anchor],
      )
    }
  }
}

// A floor whose back wall has a step or a pier, from 30 mm deep to most of the way across.
fn jagged_floor(edit rng: Rng) -> List<(Int, Int)> {
  (long, deep) = (rng.between(2_500, 6_000), rng.between(1_800, 3_000))
  jut = deep - if rng.chance(0.7) { rng.between(30, 120) } else { rng.between(120, 900) }
  left = rng.between(500, long - 900)
  right = left + rng.between(50, 400)
  wall: List<(Int, Int)> = if rng.chance(0.5) {
    [(long, jut), (left, jut)]
  } else {
    [(long, deep), (right, deep), (right, jut), (left, jut)]
  }

  [(0, 0), (long, 0)] + wall + [(left, deep), (0, deep)]
}

test "once there's an outline, every spot that fits a request can see each point that it names" {
  set_time_limit(5m)
  var rng = random.new(each(0..40))
  var installer = Installer.exact(jagged_floor(edit rng), seed: rng.below(99))
  installer.follow_watching((it, shown) => {
    if shown.task is :add_mark(anchors) and not shown.corners.is_empty() {
      spots = it.balcony.spots_for(anchors)
      expect not spots.is_empty()
      for spot in spots {
        expect anchors.all(anchor => it.balcony.is_clear(spot, it.balcony.points[anchor.point]))
      }
    }
  })

  expect assess(installer.survey).task == :send
}

const shallow_bay = [(0, 0), (1667, -356), (3333, -356), (5000, 0)]

test "a shallow bay gets ready, though its marks are chalked up to 20 mm off" {
  set_time_limit(10m)
  (slip, seed) = each((0.0, 0), (20.0, 1), (20.0, 2))
  var installer = Installer.exact(shallow_bay, seed)
  installer.chalk.slip = slip
  installer.finish()
  installer.expect_true_outline(slack: 5)
}

const bay_marks: List<MeasuredMark> = [
  ((2902, -21), [0, 1, 2, 3]),
  ((2378, -19), [0, 1, 2, 3, 4]),
  ((1176, -236), [0, 1, 2, 3, 4, 5]),
  ((3766, -229), [0, 1, 2, 3, 4, 6]),
  ((1692, -5), [0, 1, 2, 3, 6, 7]),
  ((3517, -268), [1, 2, 3, 8]),
  ((1629, -263), [0, 1, 2, 3, 4, 8]),
  ((654, -63), [0, 1, 2, 3, 10]),
  ((741, -133), [0, 1, 2, 3, 9, 10]),
  ((3948, -137), [0, 1, 2, 3, 8, 10]),
  ((3403, -271), [1, 2, 3, 5, 8]),
  ((494, -95), [0, 1, 2, 3, 8, 10]),
  ((4548, -42), [0, 1, 2, 3, 10, 11, 13]),
  ((4365, -112), [2, 3, 14]),
  ((2676, -16), [0, 1, 2, 3, 8]),
  ((1827, -322), [8, 12, 18]),
  ((4044, -26), [2, 7, 17]),
  ((4201, -7), [3, 9, 16]),
  ((1131, -37), [1, 6, 8]),
  ((2508, -84), [1, 2, 8]),
  ((4700, -31), [3, 7, 16]),
  ((1037, -186), [1, 6, 15]),
  ((2270, -99), [1, 4, 18]),
  ((2455, -255), [1, 4, 26]),
]

test "a shallow bay that has used up its marks gets ready by its open lines" {
  var installer = Installer.exact(shallow_bay)
  installer.enter("AB 1705, BC 1666, CD 1705, AD 5000, AC 3352, BD 3352")
  installer.add_measured_marks(bay_marks)
  expect installer.survey.notebook.readings.size == 113
  installer.finish(max_requests: 10)
  installer.expect_true_outline(slack: 5)
}

test "a typo that only an open diagonal can show is found, with or without new marks" {
  floor = [(-12, 3677), (1270, 3688), (1287, 1289), (6274, 1277), (6335, -17), (-27, 15)]
  var installer = Installer.exact(floor, seed: each(0..3))
  installer.enter("AB 1285, BC 2400, CD 4983, DE 1295, EF 6364, AF 3660, AC 2018, BF 3894, CE 5211")
  installer.survey.site.direction = :clockwise
  installer.add_marks([(5591, 577), (5588, 395), (5970, 254), (5368, 528)])
  installer.enter("EG 952, DG 975, CG 4362, EH 850, GH 182, CH 4397, EI 456, GI 497, CI 4794")
  installer.enter("IJ 659, EJ 1109, DJ 1177")
  for name in "AD BD BE AE AG AH AI AJ BG BH BI BJ".words() { installer.enter("{name} blocked") }

  expect assess(installer.survey).task is :measure(lines) and lines.has(line("CF"))

  installer.obstacles.blocks_marks = each(false, true)
  installer.follow_to_end()
  expect not installer.survey.notebook.current().has(length("AC", 2018))
  if not installer.obstacles.blocks_marks { installer.expect_true_outline(slack: 5) }
}

test "a floor that's too thin to confirm is called so, and nobody is sent to clear a line" {
  set_time_limit(10m)
  var installer = Installer.exact([(0, 0), (3000, 0), (6000, 0), (6000, 100), (0, 100)])
  installer.chalk.slip = 0.0

  // The same three corners rightly serve for marks all along the strip.
  installer.diary.max_marks_per_anchors = site.max_marks
  installer.follow_without_repeats()
  expect installer.survey.notebook.readings.size <= 200
  next = progress_view.of(installer.survey, assess(installer.survey)).next
  expect next.action == :unsettled and next.say.contains("too thin")
  expect not next.say.lower_ascii().contains("clear")
}

test "whoever is told that no open line would help can't finish by entering them all" {
  set_time_limit(10m)
  var installer = Installer(each(:quadrilateral, :narrow, :bay, :l_shape, :column), each(0..24))
  (installer.obstacles.rate, installer.tape.typo_rate) = (0.2, 0.08)
  usable_marks = installer.rng.below(6)
  _ = installer.follow_until(
    (it, shown) => it.diary.chalked.size >= usable_marks and shown.task is :add_mark(_)
  )

  installer.set_marks_blocked(true)
  installer.follow_to_end()
  if assess(installer.survey).task is :clear_a_line {
    installer.read_every_open_line()
    installer.follow_to_end()
    expect assess(installer.survey).task != :send
  }
}

const walkway = [(0, 0), (10_000, 0), (10_000, 800), (800, 800), (800, 10_000), (0, 10_000)]

// The last was asked for at 950 from D, 1250 from the first and 1550 from A, which are in a line.
const walkway_marks: List<MeasuredMark> = [
  ((299, 314), [0, 1, 2, 3, 4, 5]),
  ((9590, 289), [0, 1, 2, 3]),
  ((227, 9523), [0, 3, 4, 5]),
  ((8884, 251), [0, 2, 3]),
  ((252, 8987), [0, 3, 4]),
  ((813, 317), [0, 6, 10]),
  ((221, 930), [3, 10, 11]),
  ((1542, 195), [0, 3, 6]),
]

test "no mark is asked for twice on a walkway, where a request could fit either arm" {
  set_time_limit(10m)
  var installer = Installer.exact(walkway), requests = List<Task>()
  installer.chalk.slip = each(0.0, 20.0)
  if each(false, true) {
    installer.enter("AB 10000, BC 800, CD 9200, DE 9200, EF 800, AF 10000, AC 10032, BD 9235")
    installer.enter("DF 9235, AE 10032, AD 1131")
    installer.add_measured_marks(walkway_marks)
    done = [(3, 950), (6, 1250), (0, 1550)]
    requests.push(:add_mark(done.map(((point, mm)) => planner.Anchor { point, about_mm: mm })))
  }

  installer.follow_without_repeats(requests)
  expect assess(installer.survey).task == :send
  installer.expect_true_outline(slack: 5)
}

test "the marks that are to single out a bent line are each asked for in new words" {
  floor = [(0, 100), (100, 0), (3900, 0), (4000, 100), (4000, 1500), (0, 1500)]
  var installer = Installer.exact(floor, seed: each(0..3))
  installer.tape = Tape { bent: [line("BF")], blocks_bent: false }
  installer.follow_without_repeats()
}

test "a line that doesn't tell two shapes apart is still asked for, since it may show up a typo" {
  floor = [(0, 0), (5199, 0), (5199, 2570), (698, 2570), (698, 2520), (0, 2520)]
  var installer = Installer.exact(floor)
  installer.add_marks([(992, 385), (3583, 881), (345, 1918), (9, 453), (19, 452)])
  installer.add_marks([(3624, 1229), (7, 2010), (199, 1234), (920, 88), (1181, 736)])

  // J to M is truly 1557.
  installer.enter("BC 2570, DE 50, EF 698, BF 5778, CH 2337, BH 1841, EH 3318, CE 4501, DH 3343")
  installer.enter("AH 3690, BG 4224, GH 2638, AG 1064, DG 2205, FG 2355, CI 4898, BI 5219, GI 1664")
  installer.enter("HJ 3600, AK 452, GK 975, BL 1998, GL 2764, DL 3219, EM 858, IM 350, AM 2010")
  installer.enter("BM 5567, AN 1250, FN 1301, EN 1379, KN 802, GO 305, KO 972, AO 924, GP 399")
  installer.enter("NP 1101, CP 4417, JP 1205, JM 1530, LN 3425")
  open = "BN BO BP CN CO FL FO HM HO IL LO MN MO".words().map(name => line(name))
  installer.survey.site.blocked = installer.unmeasured().filter(it => not open.has(it))
  installer.finish()
  expect installer.diary.chalked.is_empty()
}

test "with no room for a mark, a line is only to be cleared if that could finish the survey" {
  var bay = Installer.exact(shallow_bay)
  bay.enter("AB 1705, BC 1666, CD 1705, AD 5000, AC 3352, BD 3352")
  bay.add_measured_marks(bay_marks)
  bay.survey.site.blocked = bay.unmeasured()
  expect assess(bay.survey).task == :clear_a_line

  // Here it's the building that blocks them.
  var ledge = Installer.exact([(0, 0), (8000, 0), (8000, 250), (250, 250), (250, 8000), (0, 8000)])
  for i in 0..12 {
    (along, across) = (100 + 650 * i, 40 + 170 * (i % 2))
    ledge.add_marks([(along + 50, across), (across, along)])
  }

  ledge.read_every_open_line()
  expect not ledge.survey.site.blocked.is_empty() and assess(ledge.survey).task == :too_thin
}
