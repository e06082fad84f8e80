// A simulated installer does whatever the service asks, on balconies whose true shapes are known.
import math { tau }
import random { Rng }
import vectors { vec2 }
import ./fit { Position }
import ./notebook { Length }
import ./polygon
import ./progress_view
import ./samples { at, curved, is_near, l_shaped, length, line, measured, skewed, true_mm }
import ./site { Site }

fn blank_survey(corner_count: Size) -> Survey {
  corners = List.filled_by(corner_count, i => site.PointName("P{i}"))
  Survey { name: "Balcony", site: Site { corners, direction: :counterclockwise }, tolerance: 5 }
}

fn survey_with(corner_count: Size, lengths: [Length]) -> Survey {
  var survey = blank_survey(corner_count)
  for each_length in lengths { survey.notebook.record(each_length, Moment.epoch()) }
  survey
}

test "the same length twice is no check" {
  survey = survey_with(4, measured(skewed(), "AB BC CD DA AC AB BC CD DA AC"))
  expect assess(survey).task == :measure([line("BD")]) and confirmed_outline(survey) is none
}

test "replaced readings change nothing" (wrong: [notebook.Millimeters; 6]) {
  right = measured(skewed(), "AB BC CD DA AC BD")
  replaced = List.filled_by(6, i => Length { ..right[i], mm: wrong[i] })
  expect assess(survey_with(4, replaced + right)) == assess(survey_with(4, right))
  expect confirmed_outline(survey_with(4, replaced + right))
    == confirmed_outline(survey_with(4, right))
}

test "a suspect that reads the same again, or is blocked, gives way to the next" {
  var survey = survey_with(4, measured(skewed(), "BC CD DA AC BD") + [length("AB", 3020)])
  expect assess(survey).task is :measure_again(lines) and lines[0] == line("AB")

  if each(true, false) {
    survey.notebook.record(length("AB", 3021), Moment.epoch())
  } else {
    survey.site.set_blocked(line("AB"), true)
  }

  expect assess(survey).task is :measure_again(lines) and not lines.has(line("AB"))
}

test "an innocent side isn't blamed when a triangle stays open" {
  lengths = measured(skewed(), "AB BC CD AC") + [length("BD", 10_542)]
  var survey = survey_with(4, lengths + lengths)
  survey.site.set_blocked(line("DA"), true)
  expect assess(survey).task is :add_mark(_)
}

test "a line that was struck out twice isn't asked for, but counts if it's entered" {
  var survey = survey_with(4, measured(skewed() + at([(1200, 600)]), "BC CD DA AC BD AE BE CE DE"))
  survey.site.add_mark("E")
  for _ in 0..2 {
    survey.notebook.record(length("AB", 3260), Moment.epoch())
    _ = survey.notebook.strike_out(survey.notebook.readings.size - 1)
  }

  expect assess(survey).task is :add_mark(_)

  // The others are read again before the service gives up, but not this one.
  survey.notebook.record(length("AB", 3260), Moment.epoch())
  var installer = Installer { rng: random.new(0), points: skewed() + at([(1200, 600)]), survey }
  (installer.scatter, installer.struck) = (0, [line("AB"), line("AB")])
  _ = installer.follow_to_end(30)
  expect assess(installer.survey).task is :unsettled(lines) and lines[0] == line("AB")

  installer.enter("AB 3200")
  expect assess(installer.survey).task == :send
}

test "a survey that's full isn't asked for a reading that it would refuse" {
  (spare, names) = (each(0, 1), each("AB BC", "AB BC CD DA AC", "AB BC CD DA AC BD"))
  lengths = measured(skewed(), names)
  filler = List.filled(notebook.max_readings - spare - lengths.size, lengths[0])
  task = assess(survey_with(4, filler + lengths)).task
  if lengths.size == 6 {
    expect task == :send
  } else if spare == 1 {
    expect task is :measure(_)
  } else {
    expect task == :unsettled(site.sides(4))
  }
}

// Zero leaves a line unmeasured, and a number that's divisible by 7 blocks it.
type AnyReading = Int where 0 <= it <= 100_000

test "any numbers at all get an answer" (numbers: [AnyReading; 15], corner_count: Size) {
  var survey = blank_survey(3 + corner_count % 4)
  while survey.site.point_count() < 6 { survey.site.add_mark("M{survey.site.marks.size}") }
  for i, each_line in site.all_lines(6) {
    if numbers[i] > 0 {
      survey.notebook.record(Length { line: each_line, mm: numbers[i] }, Moment.epoch())
    }

    survey.site.set_blocked(each_line, numbers[i] % 7 == 0)
  }

  expect (assess(survey).status == :ready) == (confirmed_outline(survey) is not none)
}

test "an outline holds together at any size, and whichever way it was named" {
  scale = each(0.0005, 0.002, 0.02, 1.0, 15.0)
  points = each(skewed(), l_shaped()).map(point => point.scale(scale))
  lengths =
    site.all_lines(points.size).map(it => Length { line: it, mm: max(true_mm(points, it), 1) })
  var survey = survey_with(points.size, lengths)
  survey.site.direction = each(Direction.all)
  match confirmed_outline(survey) {
    some(outline) => expect outline.holds_together(survey.site.direction)
    none => expect scale < 1.0
  }
}

type Plan =
  | triangle
  | quadrilateral
  | narrow
  | bay
  | straight_corner
  | l_shape
  | u_shape
  | column
  | curve

fn corners_of(plan: Plan) -> List<Position> {
  match plan {
    :triangle => at([(0, 0), (3000, 0), (400, 2200)])
    :quadrilateral => skewed()
    :narrow => at([(0, 0), (9000, 0), (9000, 1000), (0, 1000)])
    :bay => at([(0, 0), (4200, 0), (4200, 900), (3300, 1700), (900, 1700), (0, 900)])
    :straight_corner => at([(0, 0), (2000, 0), (4000, 0), (4000, 1600), (0, 1600)])
    :l_shape => l_shaped()
    :u_shape => at([
      (0, 0),
      (7000, 0),
      (7000, 4000),
      (5700, 4000),
      (5700, 1300),
      (1300, 1300),
      (1300, 4000),
      (0, 4000),
    ])
    :column => at([
      (0, 0),
      (4000, 0),
      (4000, 1800),
      (2300, 1800),
      (2300, 1500),
      (1900, 1500),
      (1900, 1800),
      (0, 1800),
    ])
    :curve => curved(10)
  }
}

// `points` are where the corners and marks really are. A reading is off by up to `scatter`. `bent`
// has lines that always read too long, and `blocks_bent` is whether striking one out shows why.
// `roam` is about how far off a mark is chalked when the request doesn't say. `swapped` is a
// corner that traded names with the next one. With a `slip`, a mark goes where its distances say,
// but up to that far off.
type Installer {
  rng: Rng,
  points: List<Position>,
  survey: Survey,
  obstacle_rate: F64 = 0.0,
  typo_rate: F64 = 0.0,
  scatter: Int = 1,
  bent: List<Line> = [],
  blocks_bent: Bool = true,
  roam: Int = 700,
  slip: F64? = none,
  blocks_marks: Bool = false,
  swapped: site.Point? = none,
  struck: List<Line> = [],
  chalked: List<Set<site.Point>> = [],  // each mark's anchors
  max_marks_per_anchors: Int = 4,
  last_request: List<planner.Anchor> = [],
  has_doubted_order: Bool = false,
}

fn Installer.new(plan: Plan, seed: Int) -> Installer {
  var rng = random.new(seed), points = corners_of(plan)
  for edit point in points { point += vec2(rng.normal(), rng.normal()).scale(25.0) }
  Installer { rng, survey: blank_survey(points.size), points }
}

fn Installer.swap_names(edit self, corner: site.Point) {
  @points.swap(corner, (corner + 1) % @survey.site.corners.size)
  @swapped = corner
}

fn Installer.floor(self) -> List<Position> {
  var floor = copy @points[..@survey.site.corners.size]
  if @swapped is some(corner) { floor.swap(corner, (corner + 1) % floor.size) }
  floor
}

// No side cuts the line, however near its end, and so its middle tells whether it's on the floor.
fn Installer.is_clear(self, from: Position, to: Position) -> Bool {
  (floor, way) = (@floor(), to - from)
  for i, corner in floor {
    side = floor[(i + 1) % floor.size] - corner
    along_line = (corner - from).cross(side) / way.cross(side)
    along_side = (corner - from).cross(way) / way.cross(side)
    if 1e-9 < along_line < 1.0 - 1e-9 and 0.0 <= along_side <= 1.0 { return false }
  }

  polygon.contains(floor, from.mix(to, 0.5))
}

fn Installer.read(edit self, asked: Line) {
  var mm = true_mm(@points, asked) + (@rng.between(0, 2 * @scatter) - @scatter)
  if @bent.has(asked) { mm += 60 }
  if @rng.chance(@typo_rate) {
    mm = @rng.choice([mm / 10, mm + 1000, mm + 90, mm - 27, mm * 3]) else panic("it has five")
  }

  @survey.notebook.record(Length { line: asked, mm: max(mm, 1) }, Moment.epoch())
}

fn Installer.try_to_read(edit self, asked: Line) {
  is_side = @survey.site.sides().has(asked)
  is_outside = not is_side and not @is_clear(@points[asked.from], @points[asked.to])
  is_to_mark = asked.to >= @survey.site.corners.size
  if is_outside or (@blocks_marks and is_to_mark) or @rng.chance(@obstacle_rate) {
    @survey.site.set_blocked(asked, true)
  } else {
    @read(asked)
  }
}

fn Installer.chalk(edit self, anchors: [planner.Anchor]) {
  @add_mark(@careful_spot(anchors) else @rough_spot(anchors))
  @chalked.push(Set.of(anchors.map(anchor => anchor.point)))
  @last_request = anchors
}

fn Installer.add_mark(edit self, spot: Position) {
  @survey.site.add_mark("M{@points.size}")
  @points.push(spot)
}

// Of the spots that fit a request, he takes the nearest to B.
fn Installer.careful_spot(edit self, anchors: [planner.Anchor]) -> Position? {
  slip = try @slip
  if anchors[0].about_mm is none { return none }

  spot = try @spots_for(anchors).min_by(it => (it - @points[1]).length())
  angle = tau * @rng.float()
  moved = spot + vec2(angle.cos(), angle.sin()).scale(slip * @rng.float())
  if polygon.contains(@floor(), moved) { moved } else { spot }
}

// Roughly where a mark is asked for, by trying spots near the first anchor.
fn Installer.rough_spot(edit self, anchors: [planner.Anchor]) -> Position {
  around = @points[anchors[0].point]
  reach = F64(anchors[0].about_mm else @roam)
  var spot = around, least_miss = F64.infinity()
  for _ in 0..200 {
    tried = around + vec2(@rng.normal(), @rng.normal()).scale(reach)
    miss = anchors.sum(anchor => {
      target = @points[anchor.point]
      match anchor.about_mm {
        some(mm) => ((target - tried).length() - F64(mm)).abs()
        none => if @is_clear(tried, target) { 0.0 } else { 1.0 }
      }
    })

    if miss < least_miss and polygon.contains(@floor(), tried) {
      (spot, least_miss) = (tried, miss)
    }
  }

  spot
}

fn Installer.strike_out(edit self, suspect: Line) {
  latest = @survey.notebook.readings.find_last_where(it => it.length.line == suspect)
  expect @survey.notebook.strike_out(latest else panic("it was measured"))
  @struck.push(suspect)
  if @blocks_bent and @bent.has(suspect) { @survey.site.set_blocked(suspect, true) }
}

// No request may send the installer round in a circle, whatever he has entered.
fn Installer.expect_fair(self, assessment: Assessment) {
  match assessment.task {
    :measure(lines) | :measure_again(lines) =>
      expect lines.all(asked => not @survey.site.blocked.has(asked) and @strikes(asked) < 2)
    :strike_out(asked) => expect @strikes(asked) < 2
    :add_mark(anchors) => {
      expect @chalked.count(it => it == Set.of(anchors.map(anchor => anchor.point)))
        < @max_marks_per_anchors
      if anchors == @last_request { expect not @has_measured_last_mark() }
      for suspect in assessment.suspects {
        doubtful = suspect.length.line
        expect @survey.site.blocked.has(doubtful)
          or @survey.notebook.readings.count(it => it.length.line == doubtful) > 1
      }
    }
    else => {}
  }
}

fn Installer.has_measured_last_mark(self) -> Bool {
  @survey.notebook.current().any(length => length.line.to == @points.size - 1)
}

fn Installer.strikes(self, of: Line) -> Int { @struck.count(it => it == of) }

fn doubts_the_order(survey: Survey, assessment: Assessment) -> Bool {
  progress_view.of(survey, assessment).next.say.contains("the corners may be out of order")
}

// Whatever the balcony, he hears that the names may be at fault before he's asked for a fourth
// mark, and whenever he's told to clear a line.
fn Installer.listen(edit self, assessment: Assessment) {
  is_doubted = doubts_the_order(@survey, assessment)
  if assessment.task is :add_mark(_) { expect @chalked.size < 3 or @has_doubted_order }
  if assessment.task is :clear_a_line { expect is_doubted }
  if is_doubted { @has_doubted_order = true }
}

// Does what's asked next. Returns false if the service has nothing more to ask.
fn Installer.follow(edit self) -> Bool {
  assessment = assess(@survey)
  expect (assessment.status == :ready) == (confirmed_outline(@survey) is not none)
  @expect_fair(assessment)
  @listen(assessment)
  match assessment.task {
    :measure(lines) => {
      expect lines.all(it => not network_of(@survey).has(it))
      @try_to_read(lines[0])
    }
    :measure_again(lines) => @read(lines[0])
    :add_mark(anchors) => @chalk(anchors)
    :strike_out(suspect) => @strike_out(suspect)
    else => return false
  }

  true
}

// Returns how many requests it took.
fn Installer.follow_to_end(edit self, max_requests: Int) -> Int {
  for step in 0..=max_requests {
    if not @follow() { return step }
  }

  panic("it never finished")
}

fn Installer.finish(edit self, max_requests: Int = 400) -> Int {
  steps = @follow_to_end(max_requests)
  expect assess(@survey).task == :send
  steps
}

// Each side is within `slack` of the truth, and each angle within half a degree, or a centimeter at
// the end of a short side.
fn Installer.expect_true_outline(self, slack: Int = 10) {
  outline = confirmed_outline(@survey) else panic("it's ready")
  sides = @survey.site.sides()
  for i, side in sides {
    expect (outline.sides[i].length_mm - true_mm(@points, side)).abs() <= slack
    arm = min(true_mm(@points, side), true_mm(@points, sides[(i + sides.size - 1) % sides.size]))
    angle = F64(outline.corners[i].angle.units) / 100.0
    expect is_near(
      angle,
      polygon.interior_angle(@floor(), i),
      max(0.5, (10.0 / F64(arm)).to_degrees()),
    )
  }
}

test "an ordinary balcony takes four sides and two diagonals" {
  var installer = Installer(:quadrilateral, 1)
  expect installer.finish() == 6
}

test "every kind of balcony comes out true, despite obstacles and typos" {
  set_time_limit(5m)
  var installer = Installer(each(Plan.all), each(0..4))
  (installer.obstacle_rate, installer.typo_rate) = (each(0.0, 0.15), each(0.0, 0.08))
  _ = installer.finish()
  installer.expect_true_outline()
}

test "a line that reads wrong every time is singled out and struck" {
  var installer = Installer(:quadrilateral, each(0..3))
  installer.bent = [line(each("AB", "BC", "AC"))]
  _ = installer.finish()
  installer.expect_true_outline()
  expect installer.survey.notebook.current().all(it => not installer.bent.has(it.line))
}

type Trouble = typos | bent_line | bent_line_and_no_marks | wild_tape

fn Installer.troubled(plan: Plan, trouble: Trouble, seed: Int) -> Installer {
  var installer = Installer(plan, seed)
  (installer.scatter, installer.blocks_bent, installer.roam) = (3, false, 1500)
  corner_count = installer.points.size
  from = installer.rng.below(corner_count)
  some_line = Line.between(from, (from + installer.rng.between(1, 2)) % corner_count)
  match trouble {
    :typos => installer.typo_rate = 0.08
    :bent_line => installer.bent = [some_line]
    :bent_line_and_no_marks => (installer.bent, installer.blocks_marks) = ([some_line], true)
    :wild_tape => installer.scatter = 200
  }

  installer
}

test "whatever the tape does, the requests come to an end" {
  set_time_limit(20m)
  var installer = Installer.troubled(each(Plan.all), each(Trouble.all), each(0..2))
  _ = installer.follow_to_end(400)
}

test "once the tape reads true and the lines are open, the end is a true outline" {
  set_time_limit(10m)
  var installer =
    Installer.troubled(each(Plan.all), each(:typos, :bent_line, :wild_tape), each(2..4))
  for _ in 0..(installer.points.size * installer.rng.between(2, 5)) { _ = installer.follow() }

  (installer.scatter, installer.typo_rate, installer.bent) = (0, 0.0, [])
  _ = installer.finish()
  installer.expect_true_outline()
}

test "lines that never read the same twice get a fresh start" {
  var installer = Installer(:quadrilateral, each(0..3))
  installer.scatter = 200
  for _ in 0..6 {
    for each_line in site.all_lines(4) { installer.read(each_line) }
  }

  installer.scatter = 0
  _ = installer.finish()
  installer.expect_true_outline()
}

test "when no mark can be reached, the installer is told so, and can go on by clearing a line" {
  var installer = Installer(:narrow, 0)
  installer.blocks_marks = true
  _ = installer.follow_to_end(30)
  expect assess(installer.survey).task == :clear_a_line and installer.survey.site.marks.size == 4

  (installer.blocks_marks, installer.chalked, installer.survey.site.blocked) = (false, [], [])
  _ = installer.finish()
}

test "corners that were named out of order come to an end, and never to an order" {
  var installer = Installer(:quadrilateral, each(0..3))
  installer.points.swap(2, 3)
  installer.scatter = each(1, 3)
  for _ in 0..100 {
    if assess(installer.survey).task is :measure(lines) {
      // The floor isn't what the corners' order says, so nothing's off it.
      installer.read(lines[0])
    } else if not installer.follow() {
      break
    }
  }

  ending = assess(installer.survey)
  expect ending.status == :crossed and ending.task is :unsettled(_)
}

// If the survey can be sent, then every two of its corners are about as far apart as they truly
// are.
fn Installer.expect_no_false_outline(self) {
  outline = confirmed_outline(@survey) else return
  found = at(outline.corners.map(corner => (corner.x_mm, corner.y_mm)))
  for each_line in site.all_lines(found.size) {
    expect (true_mm(found, each_line) - true_mm(@points, each_line)).abs() <= 25
  }
}

test "on any balcony, two corners that trade names never give an outline with a part folded over" {
  set_time_limit(10m)
  var installer = Installer(each(Plan.all), each(0..2))
  installer.swap_names(installer.rng.below(installer.points.size))
  installer.scatter = 3
  _ = installer.follow_to_end(400)
  installer.expect_no_false_outline()
}

fn Installer.beside_a_step(step: Int, entered: Str, seed: Int) -> Installer {
  wall = [(4000, 1600), (2000, 1600), (2000, 1600 + step), (0, 1600 + step)]
  Installer.resuming([(0, 0), (4000, 0)] + wall, entered, seed)
}

test "names that are traded beside a step are doubted before a fourth mark, and at the end" {
  (step, swapped, entered) = each(
    (
      120,
      4,
      "AB 4000, BC 1600, CD 2000, DE 2004, EF 2000, AF 2638, AC 4308, BD 2561, DF 120, AD 2561, CE blocked, BF blocked",
    ),
    (60, 5, ""),
  )

  var installer = Installer.beside_a_step(step, entered, 0)
  installer.swap_names(swapped)
  while not doubts_the_order(installer.survey, assess(installer.survey)) {
    expect installer.follow() and installer.survey.site.marks.size <= 3
  }

  _ = installer.follow_to_end(400)
  ending = assess(installer.survey)
  expect ending.task != :send and doubts_the_order(installer.survey, ending)
}

test "a small step is confirmed if its names are in order" {
  var installer = Installer.beside_a_step(each(120, 30), "", each(0..3))
  _ = installer.finish()
  installer.expect_true_outline()
}

test "the order isn't doubted over the first two marks, which a narrow balcony needs anyway" {
  var installer = Installer(:narrow, each(0..3))
  while installer.chalked.size < 2 { expect installer.follow() }
  expect not installer.has_doubted_order
}

test "being told to clear a line comes with a doubt about the order, however many marks there are" {
  var survey = survey_with(4, measured(skewed(), "AB BC CD DA"))
  for mark in 0..each(4, site.max_marks) { survey.site.add_mark("M{mark}") }
  survey.site.blocked = site.all_lines(survey.site.point_count())
  ending = assess(survey)
  expect ending.task == :clear_a_line and doubts_the_order(survey, ending)
}

test "readings that also fit a crossed outline aren't ready, since names may be out of order" {
  // F and G traded names. Folding E, F and the mark J over the line from D to G uncrosses it.
  var installer = Installer(:column, 0)
  for mark in ["I", "J", "K"] { installer.survey.site.add_mark(mark) }
  installer.enter("AB 1343, BC 228, CD 422, DE 259, EF 2671, FG 1897, GH 4076, AH 1893, AC 1331")
  installer.enter("CH 2071, DH 2383, DG 1897, EG 1889, BH 2273, DF 2487, DI 802, AI 1799, GI 2351")
  installer.enter("CI 756, HI 1726, GJ 262, FJ 1712, EJ 1723, BK 1296, HK 1843, IK 1731")
  expect confirmed_outline(installer.survey) is none
  expect assess(installer.survey).task is :measure(lines) and lines.has(line("FH"))

  (entry, status) = each(("FH 3592", Status.crossed), ("FH 4837", Status.ready))
  installer.enter(entry)
  expect assess(installer.survey).status == status
}

fn with_every_line(corner_count: Size, points: [Position]) -> Survey {
  lengths =
    site.all_lines(points.size).map(it => Length { line: it, mm: max(true_mm(points, it), 1) })
  var survey = survey_with(corner_count, lengths)
  for mark in corner_count..points.size { survey.site.add_mark("M{mark}") }
  survey
}

test "corners that trade names along a straight front aren't confirmed" {
  // The front runs from A through C to B, so the outline as named goes back over itself.
  off_line = each(-2, 0, 2)
  points = at([(0, 0), (4000, 0), (2000, off_line), (4000, 1600), (0, 1600), (1500, 900)])
  survey = with_every_line(5, points)
  expect confirmed_outline(survey) is none and assess(survey).status == :crossed
}

test "a real corner of 12 degrees is confirmed, and one of 8 isn't" {
  (height, status) = each((1063, Status.ready), (703, Status.crossed))
  var installer = Installer.resuming([(0, 0), (5000, 0), (5000, height)], "", each(0..3))
  _ = installer.follow_to_end(100)
  ending = assess(installer.survey)
  expect ending.status == status
  expect if status is :ready { ending.task is :send } else { ending.task is :unsettled(_) }
}

test "a sharp corner is named whatever is asked next, even if its fold crosses itself" {
  var installer = Installer.resuming([(0, 0), (5000, 0), (5000, 703), (2500, 300)], "", each(0..3))
  installer.enter("AB 5000, BC 703, CD 2532, AD 2518, BD 2518")
  installer.enter(each("", "AC 5049"))
  loop {
    shown = progress_view.of(installer.survey, assess(installer.survey))
    expect shown.next.say.contains("too sharp at P0 (") == (shown.status is :crossed)
    if not installer.follow() { break }
  }

  expect assess(installer.survey).status == :crossed
}

test "a spike or a notch is confirmed just when it's 10 degrees wide, at any tolerance or wall" {
  var rng = random.new(each(0..4))
  (degrees, reach) = (F64(each(1..20)) + 0.5, each(3000.0, -3000.0))
  half_width = reach.abs() * (degrees / 2.0).to_radians().tan()
  var corners = at([(0, 0), (5000, 0), (5000, 4000)]) + [
    vec2(2500.0 + half_width, 4000.0),
    vec2(2500.0, 4000.0 + reach),
    vec2(2500.0 - half_width, 4000.0),
    vec2(0.0, 4000.0),
  ]

  first = rng.below(corners.size)
  corners = corners[first..] + corners[..first]
  var survey = with_every_line(7, corners + at([(-700, 400), (5600, 5500), (1900, 1800)]))
  survey.tolerance = rng.between(3, 25)
  survey.site.direction = if rng.chance(0.5) { :clockwise } else { :counterclockwise }
  survey.site.walls = survey.site.sides()[1..].filter(_ => rng.chance(0.7))
  expect assess(survey).status == if degrees < 10.0 { Status.crossed } else { Status.ready }
  expect (confirmed_outline(survey) is none) == (degrees < 10.0)
}

// Whether going round these pegs visits some spot twice. It's exact, since any two sides between
// pegs of a small board can only meet at a fraction whose parts are small.
fn visits_a_spot_twice(pegs: [(Int, Int)]) -> Bool {
  parts = 840  // which everything up to 8 divides
  var seen = Set<(Int, Int)>()
  for i, (x, y) in pegs {
    (next_x, next_y) = pegs[(i + 1) % pegs.size]
    for part in 0..parts {
      spot = (x * parts + (next_x - x) * part, y * parts + (next_y - y) * part)
      if seen.has(spot) { return true }
      seen.add(spot)
    }
  }

  false
}

test "an outline is confirmed just when its railing would never meet itself" {
  var rng = random.new(each(0..300)), pegs = List<(Int, Int)>()
  count = rng.between(3, 6)
  while pegs.size < count {
    peg = (rng.below(3), rng.below(3))
    if pegs.last() != peg and (pegs.size < count - 1 or pegs[0] != peg) { pegs.push(peg) }
  }

  // Each corner is a few millimeters from its peg, and the marks are enough to check any side.
  corners = pegs.map(((x, y)) => (1500 * x + rng.below(4), 1500 * y + rng.below(4)))
  survey = with_every_line(count, at(corners + [(-700, 400), (3600, -500), (1900, 3800)]))
  expect (confirmed_outline(survey) is none) == visits_a_spot_twice(pegs)
}

// Two long lines are likeliest to agree with each other where they start from one corner.
fn Installer.with_two_bent_lines(plan: Plan, scatter: Int, seed: Int) -> Installer {
  var installer = Installer(plan, seed)
  (installer.scatter, installer.blocks_bent, installer.roam) = (scatter, false, 1500)
  count = installer.points.size
  from = installer.rng.below(count)
  while installer.bent.size < 2 {
    step = installer.rng.choice([1, 2, count - 1, count - 2]) else panic("it has four")
    _ = installer.bent.push_unique(Line.between(from, (from + step) % count))
  }

  installer
}

// In each of these, right lines were once struck out until a side that was 60 mm out was confirmed.
const misled: List<(Plan, Int, Int)> = [
  (:column, 0, 7),
  (:bay, 3, 66),
  (:straight_corner, 3, 67),
  (:narrow, 1, 119),
  (:straight_corner, 2, 130),
  (:bay, 3, 174),
  (:bay, 3, 210),
  (:narrow, 3, 245),
  (:bay, 0, 255),
]

test "right readings aren't struck out to make two long lines agree" {
  set_time_limit(10m)
  (plan, scatter, seed) = each(misled)
  var installer = Installer.with_two_bent_lines(plan, scatter, seed)
  _ = installer.follow_to_end(400)
  installer.expect_no_false_outline()
}

test "on any balcony, two lines that always read long come to an end, and to no false outline" {
  set_time_limit(10m)
  var installer = Installer.with_two_bent_lines(each(Plan.all), scatter: 1, seed: each(0..2))
  _ = installer.follow_to_end(400)
  installer.expect_no_false_outline()
  expect installer.struck.all(it => installer.bent.has(it))
}

test "two lines that always read long are both left out" {
  set_time_limit(5m)
  var installer = Installer.with_two_bent_lines(:bay, scatter: 1, seed: each(2..6))
  _ = installer.finish()
  installer.expect_true_outline()
  expect installer.survey.notebook.current().all(it => not installer.bent.has(it.line))
}

// An installer with a true tape, who has already entered readings such as "AB 1671, BC 3349".
fn Installer.resuming(corners: [(Int, Int)], entered: Str, seed: Int) -> Installer {
  survey = blank_survey(corners.size)
  var installer = Installer { rng: random.new(seed), points: at(corners), survey, scatter: 0 }
  installer.enter(entered)
  installer
}

fn Installer.enter(edit self, entries: Str) {
  for entry in entries.split(',') {
    [name, value] = entry.words().list() else continue
    match value.to_int() {
      some(mm) => @survey.notebook.record(length(name, mm), Moment.epoch())
      none => @survey.site.set_blocked(line(name), true)
    }
  }
}

fn Installer.expect_ready_soon(edit self) {
  marks_before = @survey.site.marks.size
  _ = @finish(max_requests: 50)
  expect @survey.site.marks.size - marks_before <= 6
  @expect_true_outline(slack: 5)
}

test "a typo on a cut corner is found, though scatter puts the blame on another line" {
  var installer = Installer.resuming(
    [(0, 0), (20, -1670), (-3330, -1690), (-3350, 310), (-320, 310)],
    "AB 1671, BC 3349, CD 1961, DE 3032, AE 449, BE 2010, AD 3364, AC 3734, BD 3909",
    each(0..3),
  )
  installer.expect_ready_soon()
}

test "an L whose readings only scatter gets ready" {
  var installer = Installer.resuming(
    [(0, 0), (-50, -1590), (-6710, -1650), (-6700, 2950), (-5100, 2940), (-5110, -10)],
    "AB 1591, BC 6663, CD 4598, DE 1598, EF 2952, AF 5112, BF 5299, AE blocked, AC 6910, DF 3358, CE 4861, CF 2291",
    each(0..3),
  )
  installer.expect_ready_soon()
}

test "a typo at the end of a narrow balcony is found" {
  var installer = Installer.resuming(
    [(0, 0), (-20, 820), (-6040, 830), (-6050, -20)],
    "AB 888, BC 6018, CD 849, AD 6047, AC 6098, BD 6089",
    each(0..3),
  )
  installer.expect_ready_soon()
}

test "a bent tape that nobody notices is left out, and its readings stay listed" {
  var installer =
    Installer.resuming([(0, 0), (3200, 0), (3130, -1480), (40, -1530)], "", each(0..5))
  bent = line(each("AC", "AB"))
  (installer.bent, installer.blocks_bent) = ([bent], false)
  installer.expect_ready_soon()

  listed = installer.survey.notebook.readings.filter(it => it.length.line == bent)
  expect listed.size >= 2 and listed.all(it => it.standing is not :current)
}

test "readings that only scatter don't lead to mark after mark" {
  var installer = Installer.resuming(
    [(3486, 1189), (3114, 1565), (25, 1528), (-14, 6), (3511, 2)],
    "AB 528, BC 3088, CD 1523, DE 3524, AE 1185, BE 1614, AC 3509, BD 3497, CD 1520, DE 3525",
    each(0..3),
  )
  installer.enter("AB 526, BD 3493, AE 1187, BE 1616, BC 3090, AC 3477, AC 3478, AD 3693")
  installer.roam = each(700, 3000)
  installer.expect_ready_soon()
}

test "an L doesn't fill one arm with marks" {
  var installer = Installer.resuming(
    [(1253, 4576), (-23, 4576), (8, -11), (5707, -12), (5749, 1265), (1215, 1205)],
    "AB 1278, BC 4589, CD 5700, DE 1278, EF 4536, AF 3371, BF 3594, AC 4751, DF 4658, CE 5879, CF 1709",
    each(0..3),
  )
  installer.survey.site.add_mark("G")
  installer.points.push(vec2(820.0, 531.0))
  installer.enter("FG 783, CG 979, BG 4132, CF 1712, BG 4132, FG 783, CG 975, DG 4915, DG 4914")
  installer.enter("BD blocked")
  installer.expect_ready_soon()
}

test "a mark goes where it tells the suspects apart, so that three are enough" {
  var installer = Installer.troubled(each(:triangle, :narrow, :bay), :bent_line, each(0..10))
  (installer.scatter, installer.roam) = (0, 3000)
  _ = installer.finish()
  installer.expect_true_outline()
}

test "six readings that can't show a side to be 19 mm out are ready" {
  var installer = Installer(:quadrilateral, 0)
  installer.enter("AB 1247, BC 2648, CD 1229, AD 2629, AC 2909, BD 2918")
  expect assess(installer.survey).status == :ready
}

test "where the other readings are exact, a side that's 10 mm out never passes" {
  var installer = Installer(each(Plan.all), 0)
  installer.scatter = 0
  _ = installer.finish()
  for side in installer.survey.site.sides() {
    for error in [-10, 10] {
      var survey = copy installer.survey
      mm = true_mm(installer.points, side) + error
      survey.notebook.record(Length { line: side, mm }, Moment.epoch())
      expect confirmed_outline(survey) is none
    }
  }
}

test "a long gallery with one end blocked gets its marks at that end" {
  var installer = Installer.resuming(
    [(0, 0), (42_352, 0), (42_352, 1257), (0, 1257)],
    "AB 42352, BC 1256, CD 42351, AD blocked, AC 42371, BD 42370",
    each(0..3),
  )
  for spot in at([(621, 623), (1735, 385), (41_021, 647)]) { installer.add_mark(spot) }

  installer.enter("AE 879, DE 888, BE 41735, CE 41737, AF 1776, DF 1941, BF 40619, EF 1140")
  installer.enter("CF 40628, DG 41024, AG 41026, CG 1463, BG 1479, FG 39288")
  installer.expect_ready_soon()
}

test "however long a gallery is, a few marks make up for a blocked side" {
  set_time_limit(5m)
  var rng = random.new(each(0..24))
  (long, deep) = (rng.between(10_000, 90_000), rng.between(600, 2_000))
  var installer =
    Installer.resuming([(0, 0), (long, 0), (long, deep), (0, deep)], "", rng.below(99))
  installer.survey.site.set_blocked(line(each("BC", "DA")), true)
  _ = installer.finish()
  installer.expect_true_outline()
  expect installer.survey.site.marks.size <= 8
}

test "a curved front whose triangles all read flat gets a new line, and isn't called too sharp" {
  front = [(300, -121), (600, -208), (900, -260), (1200, -277), (1500, -260), (1800, -208)]
  var installer = Installer.resuming([(0, 0)] + front + [(2100, -121), (2400, 0)], "", 0)
  if each(false, true) {
    installer.enter("AB 323, BC 312, CD 304, DE 300, EF 300, FG 304, GH 312, HI 323, AI 2400")
    installer.enter("AC 635, BD 616, CE 604, DF 600, EG 604, FH 616")
    expect assess(installer.survey).task is :measure(_)
  }

  _ = installer.finish()
  outline = confirmed_outline(installer.survey) else panic("it's ready")
  for end in [0, 8] { expect 21.47 <= outline.corners[end].angle <= 22.47 }
}

// An evenly divided arc in front of a straight wall, which it meets at 13° to 30°.
fn shallow_curve(edit rng: Rng) -> List<(Int, Int)> {
  (parts, pitch) = (rng.between(5, 11), rng.between(200, 400))
  half_turn = (13.0 + 17.0 * rng.float()).to_radians() * F64(parts) / F64(parts - 1)
  half_width = F64(parts * pitch) / 2.0
  radius = half_width / half_turn.sin()
  List.filled_by(parts + 1, i => {
    across = F64(i * pitch) - half_width
    depth = (radius * radius - across * across).sqrt() - radius * half_turn.cos()
    (i * pitch, -(depth.round().to_int() else panic("it's finite")))
  })
}

test "true readings of a curve with no sharp corner lead to its outline, and are never doubted" {
  set_time_limit(5m)
  var rng = random.new(each(0..60))
  var installer = Installer.resuming(shallow_curve(edit rng), "", 0)
  loop {
    status = assess(installer.survey).status
    if status is :checking | :ready { break }
    expect status == :measuring and installer.follow()
  }
}

const step_in_wall = [(0, 0), (0, 2450), (1000, 2450), (1000, 2400), (3700, 2400), (3700, 0)]

test "a mark beside a step can see the points that its request names" {
  var installer = Installer.resuming(step_in_wall, "CE blocked, BE blocked, CF blocked", 0)
  installer.enter("AB 2450, BC 1000, CD 50, DE 2700, EF 2400, AF 3700, AC 2646, BD 1001, DF 3612")
  installer.enter("AD 2600, AE 4410, BF 4438")
  installer.survey.site.direction = :clockwise
  _ = installer.finish()
  expect installer.chalked.size <= 3
  for i, anchors in installer.chalked {
    for anchor in anchors {
      expect installer.is_clear(installer.points[6 + i], installer.points[anchor])
    }
  }
}

// The spots on the floor whose distances round to those in a request, every centimeter or so.
fn Installer.spots_for(self, anchors: [planner.Anchor]) -> List<Position> {
  (floor, about) = (@floor(), anchors.map(it => F64(it.about_mm else panic("it says where"))))
  var spots = List<Position>()
  for off in [0.0, -12.0, 12.0, -24.0, 24.0] {
    reach = about[0] + off
    var angle = 0.0
    while reach > 0.0 and angle < tau {
      spot = @points[anchors[0].point] + vec2(angle.cos(), angle.sin()).scale(reach)
      fits = every i, anchor in anchors {
        ((@points[anchor.point] - spot).length() - about[i]).abs() <= 25.0
      }

      if fits and polygon.contains(floor, spot) { spots.push(spot) }
      angle += 10.0 / reach
    }
  }

  spots
}

// A floor whose back wall has a step or a pier, from 30 mm deep to most of the way across.
fn jagged_floor(edit rng: Rng) -> List<(Int, Int)> {
  (long, deep) = (rng.between(2_500, 6_000), rng.between(1_800, 3_000))
  jut = deep - if rng.chance(0.7) { rng.between(30, 120) } else { rng.between(120, 900) }
  left = rng.between(500, long - 900)
  right = left + rng.between(50, 400)
  wall: List<(Int, Int)> = if rng.chance(0.5) {
    [(long, jut), (left, jut)]
  } else {
    [(long, deep), (right, deep), (right, jut), (left, jut)]
  }

  [(0, 0), (long, 0)] + wall + [(left, deep), (0, deep)]
}

test "once there's an outline, every spot that fits a request can see each point that it names" {
  set_time_limit(5m)
  var rng = random.new(each(0..40))
  var installer = Installer.resuming(jagged_floor(edit rng), "", rng.below(99))
  for _ in 0..400 {
    shown = assess(installer.survey)
    if shown.task is :add_mark(anchors) and not shown.corners.is_empty() {
      spots = installer.spots_for(anchors)
      expect not spots.is_empty()
      for spot in spots {
        expect anchors.all(anchor => installer.is_clear(spot, installer.points[anchor.point]))
      }
    }

    if not installer.follow() { break }
  }

  expect assess(installer.survey).task == :send
}

const shallow_bay = [(0, 0), (1667, -356), (3333, -356), (5000, 0)]

test "a shallow bay gets ready, though its marks are chalked up to 20 mm off" {
  set_time_limit(10m)
  (slip, seed) = each((0.0, 0), (20.0, 1), (20.0, 2))
  var installer = Installer.resuming(shallow_bay, "", seed)
  installer.slip = slip
  _ = installer.finish()
  installer.expect_true_outline(slack: 5)
}

// Where a mark is, and the earlier points that it's measured from.
type MeasuredMark = ((Int, Int), List<site.Point>)

fn Installer.add_measured_marks(edit self, marks: [MeasuredMark]) {
  for (spot, ties) in marks {
    @add_mark(at([spot])[0])
    for point in ties { @read(Line.between(point, @points.size - 1)) }
  }
}

const bay_marks: List<MeasuredMark> = [
  ((2902, -21), [0, 1, 2, 3]),
  ((2378, -19), [0, 1, 2, 3, 4]),
  ((1176, -236), [0, 1, 2, 3, 4, 5]),
  ((3766, -229), [0, 1, 2, 3, 4, 6]),
  ((1692, -5), [0, 1, 2, 3, 6, 7]),
  ((3517, -268), [1, 2, 3, 8]),
  ((1629, -263), [0, 1, 2, 3, 4, 8]),
  ((654, -63), [0, 1, 2, 3, 10]),
  ((741, -133), [0, 1, 2, 3, 9, 10]),
  ((3948, -137), [0, 1, 2, 3, 8, 10]),
  ((3403, -271), [1, 2, 3, 5, 8]),
  ((494, -95), [0, 1, 2, 3, 8, 10]),
  ((4548, -42), [0, 1, 2, 3, 10, 11, 13]),
  ((4365, -112), [2, 3, 14]),
  ((2676, -16), [0, 1, 2, 3, 8]),
  ((1827, -322), [8, 12, 18]),
  ((4044, -26), [2, 7, 17]),
  ((4201, -7), [3, 9, 16]),
  ((1131, -37), [1, 6, 8]),
  ((2508, -84), [1, 2, 8]),
  ((4700, -31), [3, 7, 16]),
  ((1037, -186), [1, 6, 15]),
  ((2270, -99), [1, 4, 18]),
  ((2455, -255), [1, 4, 26]),
]

test "a shallow bay that has used up its marks gets ready by its open lines" {
  var installer = Installer.resuming(shallow_bay, "AB 1705, BC 1666, CD 1705, AD 5000", 0)
  installer.enter("AC 3352, BD 3352")
  installer.add_measured_marks(bay_marks)
  expect installer.survey.notebook.readings.size == 113
  _ = installer.finish(max_requests: 10)
  installer.expect_true_outline(slack: 5)
}

test "a typo that only an open diagonal can show is found, with or without new marks" {
  var installer = Installer.resuming(
    [(-12, 3677), (1270, 3688), (1287, 1289), (6274, 1277), (6335, -17), (-27, 15)],
    "AB 1285, BC 2400, CD 4983, DE 1295, EF 6364, AF 3660, AC 2018, BF 3894, CE 5211",
    each(0..3),
  )
  installer.survey.site.direction = :clockwise
  for spot in at([(5591, 577), (5588, 395), (5970, 254), (5368, 528)]) { installer.add_mark(spot) }
  installer.enter("EG 952, DG 975, CG 4362, EH 850, GH 182, CH 4397, EI 456, GI 497, CI 4794")
  installer.enter("IJ 659, EJ 1109, DJ 1177")
  for name in "AD BD BE AE AG AH AI AJ BG BH BI BJ".words() { installer.enter("{name} blocked") }

  expect assess(installer.survey).task is :measure(lines) and lines.has(line("CF"))

  installer.blocks_marks = each(false, true)
  _ = installer.follow_to_end(400)
  expect not installer.survey.notebook.current().has(length("AC", 2018))
  if not installer.blocks_marks { installer.expect_true_outline(slack: 5) }
}

test "a floor that's too thin to confirm is called so, and nobody is sent to clear a line" {
  set_time_limit(10m)
  var installer = Installer.resuming([(0, 0), (3000, 0), (6000, 0), (6000, 100), (0, 100)], "", 0)
  installer.slip = 0.0

  // The same three corners rightly serve for marks all along the strip.
  installer.max_marks_per_anchors = site.max_marks
  installer.follow_without_repeats()
  expect installer.survey.notebook.readings.size <= 200
  next = progress_view.of(installer.survey, assess(installer.survey)).next
  expect next.action == :unsettled and next.say.contains("too thin")
  expect not next.say.lower_ascii().contains("clear")
}

// With a true tape and no more obstacles, but with no mark to be had.
fn Installer.enter_every_open_line(edit self) {
  (@scatter, @typo_rate, @obstacle_rate, @blocks_marks) = (0, 0.0, 0.0, false)
  for each_line in site.all_lines(@points.size) {
    if not @survey.site.blocked.has(each_line) and not network_of(@survey).has(each_line) {
      @try_to_read(each_line)
    }
  }

  (@blocks_marks, @chalked) = (true, [])
}

test "whoever is told that no open line would help can't finish by entering them all" {
  set_time_limit(10m)
  var installer = Installer(each(:quadrilateral, :narrow, :bay, :l_shape, :column), each(0..24))
  (installer.obstacle_rate, installer.typo_rate) = (0.2, 0.08)
  usable_marks = installer.rng.below(6)
  while installer.chalked.size < usable_marks or assess(installer.survey).task is not :add_mark(_) {
    if not installer.follow() { break }
  }

  (installer.blocks_marks, installer.chalked) = (true, [])
  _ = installer.follow_to_end(400)
  if assess(installer.survey).task is :clear_a_line {
    installer.enter_every_open_line()
    _ = installer.follow_to_end(400)
    expect assess(installer.survey).task != :send
  }
}

const walkway = [(0, 0), (10_000, 0), (10_000, 800), (800, 800), (800, 10_000), (0, 10_000)]

// The last was asked for at 950 from D, 1250 from the first and 1550 from A, which are in a line.
const walkway_marks: List<MeasuredMark> = [
  ((299, 314), [0, 1, 2, 3, 4, 5]),
  ((9590, 289), [0, 1, 2, 3]),
  ((227, 9523), [0, 3, 4, 5]),
  ((8884, 251), [0, 2, 3]),
  ((252, 8987), [0, 3, 4]),
  ((813, 317), [0, 6, 10]),
  ((221, 930), [3, 10, 11]),
  ((1542, 195), [0, 3, 6]),
]

// Follows the requests to the end, and expects none for a mark to be an earlier one over again.
fn Installer.follow_without_repeats(edit self, take requests: List<Task> = []) {
  for _ in 0..400 {
    task = assess(@survey).task
    if task is :add_mark(_) {
      expect not requests.has(task)
      requests.push(task)
    }

    if not @follow() { return }
  }

  panic("it never finished")
}

test "no mark is asked for twice on a walkway, where a request could fit either arm" {
  set_time_limit(10m)
  var installer = Installer.resuming(walkway, "", 0), requests = List<Task>()
  installer.slip = each(0.0, 20.0)
  if each(false, true) {
    installer.enter("AB 10000, BC 800, CD 9200, DE 9200, EF 800, AF 10000, AC 10032, BD 9235")
    installer.enter("DF 9235, AE 10032, AD 1131")
    installer.add_measured_marks(walkway_marks)
    done = [(3, 950), (6, 1250), (0, 1550)]
    requests.push(:add_mark(done.map(((point, mm)) => planner.Anchor { point, about_mm: mm })))
  }

  installer.follow_without_repeats(requests)
  expect assess(installer.survey).task == :send
  installer.expect_true_outline(slack: 5)
}

test "the marks that are to single out a bent line are each asked for in new words" {
  floor = [(0, 100), (100, 0), (3900, 0), (4000, 100), (4000, 1500), (0, 1500)]
  var installer = Installer.resuming(floor, "", each(0..3))
  (installer.bent, installer.blocks_bent) = ([line("BF")], false)
  installer.follow_without_repeats()
}

test "a line that doesn't tell two shapes apart is still asked for, since it may show up a typo" {
  var installer = Installer.resuming(
    [(0, 0), (5199, 0), (5199, 2570), (698, 2570), (698, 2520), (0, 2520)],
    "",
    0,
  )
  spots = at([(992, 385), (3583, 881), (345, 1918), (9, 453), (19, 452)])
    + at([(3624, 1229), (7, 2010), (199, 1234), (920, 88), (1181, 736)])
  for spot in spots { installer.add_mark(spot) }

  // J to M is truly 1557.
  installer.enter("BC 2570, DE 50, EF 698, BF 5778, CH 2337, BH 1841, EH 3318, CE 4501, DH 3343")
  installer.enter("AH 3690, BG 4224, GH 2638, AG 1064, DG 2205, FG 2355, CI 4898, BI 5219, GI 1664")
  installer.enter("HJ 3600, AK 452, GK 975, BL 1998, GL 2764, DL 3219, EM 858, IM 350, AM 2010")
  installer.enter("BM 5567, AN 1250, FN 1301, EN 1379, KN 802, GO 305, KO 972, AO 924, GP 399")
  installer.enter("NP 1101, CP 4417, JP 1205, JM 1530, LN 3425")
  open = "BN BO BP CN CO FL FO HM HO IL LO MN MO".words().map(name => line(name))
  installer.survey.site.blocked =
    site.all_lines(16).filter(it => not open.has(it) and not network_of(installer.survey).has(it))
  _ = installer.finish()
  expect installer.chalked.is_empty()
}

test "with no room for a mark, a line is only to be cleared if that could finish the survey" {
  var bay = Installer.resuming(shallow_bay, "AB 1705, BC 1666, CD 1705, AD 5000, AC 3352", 0)
  bay.enter("BD 3352")
  bay.add_measured_marks(bay_marks)
  bay.survey.site.blocked = site.all_lines(28).filter(it => not network_of(bay.survey).has(it))
  expect assess(bay.survey).task == :clear_a_line

  // Here it's the building that blocks them.
  var ledge =
    Installer.resuming([(0, 0), (8000, 0), (8000, 250), (250, 250), (250, 8000), (0, 8000)], "", 0)
  for i in 0..12 {
    (along, across) = (100 + 650 * i, 40 + 170 * (i % 2))
    for spot in at([(along + 50, across), (across, along)]) { ledge.add_mark(spot) }
  }

  ledge.enter_every_open_line()
  expect not ledge.survey.site.blocked.is_empty() and assess(ledge.survey).task == :too_thin
}
