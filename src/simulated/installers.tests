// A simulated installer, who does whatever the service asks on a balcony whose true shape is known.
// The tests in this folder follow him. Some use seeds that once showed a fault, so take care not
// to change the order in which he draws random numbers.
import math { tau }
import random { Rng }
import vectors { vec2 }
import /src/assessment { Assessment, Task, assess }
import /src/confirmation { confirmed_outline }
import /src/fit { Position }
import /src/notebook { Length }
import /src/polygon
import /src/progress_view
import /src/samples { at, is_near, length, line, survey_with, true_mm }
import /src/site { Line, Point }
import /src/survey { Survey }
import /src/worksheet { Anchor }
import ./balconies { Balcony, Plan, corners_of }

pub data Installer {
  rng: Rng,
  balcony: Balcony,
  survey: Survey,
  tape: Tape = Tape {},
  obstacles: Obstacles = Obstacles {},
  chalk: Chalk = Chalk {},
  diary: Diary = Diary {},
}

// A reading is off by up to `scatter`. `bent` has lines that always read 60 mm long, and
// `blocks_bent` is whether striking one out shows him why. By default, the tape is true.
pub data Tape {
  scatter: Int = 0,
  typo_rate: F64 = 0.0,
  bent: List<Line> = [],
  blocks_bent: Bool = true,
}

// What keeps him from measuring a line. `rate` is the chance that something is in its way.
pub data Obstacles { rate: F64 = 0.0, blocks_marks: Bool = false, blocks_nothing: Bool = false }

// `roam` is about how far off a mark is chalked when the request doesn't say. With a `slip`, a mark
// goes where its distances say, but up to that far off.
pub data Chalk { roam: Int = 700, slip: F64? = none }

// What he has been asked so far, which each new request is judged by.
pub data Diary {
  request_count: Int = 0,
  struck: List<Line> = [],
  chalked: List<Set<Point>> = [],  // each mark's anchors
  max_marks_per_anchors: Int = 4,
  last_anchors: List<Anchor> = [],
  has_doubted_order: Bool = false,
}

// Setting out.

// The corners are a little off the plan, and the tape scatters by a millimeter.
pub fn Installer.new(plan: Plan, seed: Int) -> Installer {
  var rng = random.new(seed), corners = corners_of(plan)
  for edit corner in corners { corner += vec2(rng.normal(), rng.normal()).scale(25.0) }
  survey = survey_with(corners.size, [])
  Installer { rng, balcony: Balcony(corners), survey, tape: Tape { scatter: 1 } }
}

// The corners are just these, and the tape is true.
pub fn Installer.exact(corners: [(Int, Int)], seed: Int = 0) -> Installer {
  survey = survey_with(corners.size, [])
  Installer { rng: random.new(seed), balcony: Balcony(at(corners)), survey }
}

pub type Trouble = typos | bent_line | bent_line_and_no_marks | wild_tape

pub fn Installer.troubled(plan: Plan, trouble: Trouble, seed: Int) -> Installer {
  var installer = Installer(plan, seed)
  (installer.tape, installer.chalk.roam) = (Tape { scatter: 3, blocks_bent: false }, 1500)
  count = installer.balcony.corner_count
  from = installer.rng.below(count)
  some_line = Line.between(from, (from + installer.rng.between(1, 2)) % count)
  match trouble {
    :typos => installer.tape.typo_rate = 0.08
    :bent_line => installer.tape.bent = [some_line]
    :bent_line_and_no_marks =>
      (installer.tape.bent, installer.obstacles.blocks_marks) = ([some_line], true)
    :wild_tape => installer.tape.scatter = 200
  }

  installer
}

// Measuring.

// Enters readings and blocks, such as "AB 1671, BC blocked".
pub fn Installer.enter(edit self, entries: Str) {
  for entry in entries.split(',') {
    [name, value] = entry.words().list() else continue
    match value.to_int() {
      some(mm) => @survey.notebook.record(length(name, mm), Moment.epoch())
      none => @survey.site.set_blocked(line(name), true)
    }
  }
}

pub fn Installer.read(edit self, asked: Line) {
  var mm = true_mm(@balcony.points, asked) + (@rng.between(0, 2 * @tape.scatter) - @tape.scatter)
  if @tape.bent.has(asked) { mm += 60 }
  if @rng.chance(@tape.typo_rate) {
    mm = @rng.choice([mm / 10, mm + 1000, mm + 90, mm - 27, mm * 3]) else panic("it has five")
  }

  @survey.notebook.record(Length { line: asked, mm: max(mm, 1) }, Moment.epoch())
}

fn Installer.try_to_read(edit self, asked: Line) {
  if @obstacles.blocks_nothing { return @read(asked) }

  (from, to) = (@balcony.points[asked.from], @balcony.points[asked.to])
  is_outside = not @survey.site.sides().has(asked) and not @balcony.is_clear(from, to)
  is_to_mark = asked.to >= @balcony.corner_count
  if is_outside or (@obstacles.blocks_marks and is_to_mark) or @rng.chance(@obstacles.rate) {
    @survey.site.set_blocked(asked, true)
  } else {
    @read(asked)
  }
}

pub fn Installer.unmeasured(self) -> List<Line> {
  measured = Set.of(@survey.notebook.current().map(it => it.line))
  site.all_lines(@survey.site.point_count()).filter(it => not measured.has(it))
}

// With a true tape and no more obstacles, but with no mark to be had.
pub fn Installer.read_every_open_line(edit self) {
  (@tape, @obstacles) = (Tape {}, Obstacles {})
  for open in @unmeasured().filter(it => not @survey.site.blocked.has(it)) { @try_to_read(open) }
  @set_marks_blocked(true)
}

pub fn Installer.strike_out(edit self, suspect: Line) {
  latest = @survey.notebook.readings.find_last_where(it => it.length.line == suspect)
  expect @survey.notebook.strike_out(latest else panic("it was measured"))
  @diary.struck.push(suspect)
  if @tape.blocks_bent and @tape.bent.has(suspect) { @survey.site.set_blocked(suspect, true) }
}

// Chalking marks.

fn Installer.add_mark(edit self, spot: Position) {
  @survey.site.add_mark("M{@balcony.points.size}")
  @balcony.points.push(spot)
}

pub fn Installer.add_marks(edit self, spots: [(Int, Int)]) {
  for spot in at(spots) { @add_mark(spot) }
}

// Where a mark is, and the earlier points that it's measured from.
pub type MeasuredMark = ((Int, Int), List<Point>)

pub fn Installer.add_measured_marks(edit self, marks: [MeasuredMark]) {
  for (spot, ties) in marks {
    @add_marks([spot])
    for point in ties { @read(Line.between(point, @balcony.points.size - 1)) }
  }
}

// After such a change, his earlier marks no longer count against a request for another.
pub fn Installer.set_marks_blocked(edit self, are_blocked: Bool) {
  (@obstacles.blocks_marks, @diary.chalked) = (are_blocked, [])
}

fn Installer.chalk_mark(edit self, anchors: [Anchor]) {
  @add_mark(@careful_spot(anchors) else @rough_spot(anchors))
  @diary.chalked.push(Set.of(anchors.map(anchor => anchor.point)))
  @diary.last_anchors = anchors
}

// Of the spots that fit a request, he takes the nearest to B.
fn Installer.careful_spot(edit self, anchors: [Anchor]) -> Position? {
  slip = try @chalk.slip
  if anchors[0].about_mm is none { return none }

  spot = try @balcony.spots_for(anchors).min_by(it => (it - @balcony.points[1]).length())
  angle = tau * @rng.float()
  moved = spot + vec2(angle.cos(), angle.sin()).scale(slip * @rng.float())
  if polygon.contains(@balcony.floor(), moved) { moved } else { spot }
}

// Roughly where a mark is asked for, by trying spots near the first anchor.
fn Installer.rough_spot(edit self, anchors: [Anchor]) -> Position {
  around = @balcony.points[anchors[0].point]
  reach = F64(anchors[0].about_mm else @chalk.roam)
  var spot = around, least_miss = F64.infinity()
  for _ in 0..200 {
    tried = around + vec2(@rng.normal(), @rng.normal()).scale(reach)
    miss = anchors.sum(anchor => {
      target = @balcony.points[anchor.point]
      match anchor.about_mm {
        some(mm) => ((target - tried).length() - F64(mm)).abs()
        none => if @balcony.is_clear(tried, target) { 0.0 } else { 1.0 }
      }
    })

    if miss < least_miss and polygon.contains(@balcony.floor(), tried) {
      (spot, least_miss) = (tried, miss)
    }
  }

  spot
}

// Following the requests.

// Does what's asked until `is_reached` holds of him and of the service's answer. Returns false if
// the service had nothing more to ask before that.
pub fn Installer.follow_until(
  edit self,
  is_reached: fn(Installer, Assessment) -> Bool,
  max_requests: Int = 400,
) -> Bool {
  for _ in 0..=max_requests {
    shown = assess(@survey)
    if is_reached(self, shown) { return true }

    expect (shown.status == :ready) == (confirmed_outline(@survey) is not none)
    @expect_fair(shown)
    @listen(shown)
    match shown.task {
      :measure(lines) => @try_to_read(lines[0])
      :measure_again(lines) => @read(lines[0])
      :add_mark(anchors) => @chalk_mark(anchors)
      :strike_out(suspect) => @strike_out(suspect)
      else => return false
    }

    @diary.request_count += 1
  }

  panic("it never finished")
}

pub fn Installer.follow_to_end(edit self, max_requests: Int = 400) {
  _ = @follow_until((_, _) => false, max_requests)
}

// The same, and `watch` sees each answer, including the last.
pub fn Installer.follow_watching(edit self, watch: fn(Installer, Assessment)) {
  _ = @follow_until((installer, shown) => {
    watch(installer, shown)
    false
  })
}

// The same, and no request for a mark may be an earlier one over again.
pub fn Installer.follow_without_repeats(edit self, take requests: List<Task> = []) {
  @follow_watching((_, shown) => if shown.task is :add_mark(_) {
    expect not requests.has(shown.task)
    requests.push(shown.task)
  })
}

// The same, and the survey has to end ready.
pub fn Installer.finish(edit self, max_requests: Int = 400) {
  @follow_to_end(max_requests)
  expect assess(@survey).task == :send
}

// What he expects of the service.

// No request may send the installer round in a circle, whatever he has entered.
fn Installer.expect_fair(self, shown: Assessment) {
  if shown.task is :measure(lines) {
    unmeasured = Set.of(@unmeasured())
    expect lines.all(asked => unmeasured.has(asked))
  }

  match shown.task {
    :measure(lines) | :measure_again(lines) =>
      expect lines.all(asked => not @survey.site.blocked.has(asked) and @diary.strikes(asked) < 2)
    :strike_out(asked) => expect @diary.strikes(asked) < 2
    :add_mark(anchors) => {
      named = Set.of(anchors.map(anchor => anchor.point))
      expect @diary.chalked.count(it => it == named) < @diary.max_marks_per_anchors
      if anchors == @diary.last_anchors {
        expect @survey.notebook.current().all(it => it.line.to != @balcony.points.size - 1)
      }

      for suspect in shown.suspects {
        doubtful = suspect.length.line
        expect @survey.site.blocked.has(doubtful)
          or @survey.notebook.readings.count(it => it.length.line == doubtful) > 1
      }
    }
    else => {}
  }
}

fn Diary.strikes(self, of: Line) -> Int { @struck.count(it => it == of) }

pub fn doubts_the_order(survey: Survey, shown: Assessment) -> Bool {
  progress_view.of(survey, shown).next.say.contains("the corners may be out of order")
}

// Whatever the balcony, he hears that the names may be at fault before he's asked for a fourth
// mark, and whenever he's told to clear a line.
fn Installer.listen(edit self, shown: Assessment) {
  is_doubted = doubts_the_order(@survey, shown)
  if shown.task is :add_mark(_) { expect @diary.chalked.size < 3 or @diary.has_doubted_order }
  if shown.task is :clear_a_line(_) { expect is_doubted }
  if is_doubted { @diary.has_doubted_order = true }
}

// Each side is within `slack` of the truth, and each angle within half a degree, or a centimeter at
// the end of a short side.
pub fn Installer.expect_true_outline(self, slack: Int = 10) {
  outline = confirmed_outline(@survey) else panic("it's ready")
  lengths = @survey.site.sides().map(side => true_mm(@balcony.points, side))
  for i, mm in lengths {
    expect (outline.sides[i].length_mm - mm).abs() <= slack
    arm = min(mm, lengths[(i + lengths.size - 1) % lengths.size])
    angle = F64(outline.corners[i].angle.units) / 100.0
    expect is_near(
      angle,
      polygon.interior_angle(@balcony.floor(), i),
      max(0.5, (10.0 / F64(arm)).to_degrees()),
    )
  }
}

// If the survey can be sent, then every two of its corners are about as far apart as they truly
// are.
pub fn Installer.expect_no_false_outline(self) {
  outline = confirmed_outline(@survey) else return
  found = at(outline.corners.map(corner => (corner.x_mm, corner.y_mm)))
  for each_line in site.all_lines(found.size) {
    expect (true_mm(found, each_line) - true_mm(@balcony.points, each_line)).abs() <= 25
  }
}

pub fn Installer.expect_ready_soon(edit self) {
  marks_before = @survey.site.marks.size
  @finish(max_requests: 50)
  expect @survey.site.marks.size - marks_before <= 6
  @expect_true_outline(slack: 5)
}
