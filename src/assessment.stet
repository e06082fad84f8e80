// Works out where a survey stands, and what the installer should do next. Nothing here is stored:
// it all follows from the survey.
import ./dispute { Dispute }
import ./effort
import ./inspection { Inspection }
import ./leftovers
import ./marks
import ./outline { Corner, Side }
import ./pairs { Pairs }
import ./planner
import ./shape { Shapes }
import ./site { Line, Point }
import ./survey { Survey }
import ./suspects { Suspect }
import ./worksheet { Anchor, Choice, Worksheet }

pub type Status = measuring | checking | disagreeing | crossed | ready

// A list of lines has the one that's asked for, and then its alternatives. But `unsettled` asks
// for nothing, and lists the lines that are in doubt.
pub type Task =
  | measure(List<Line>)
  | measure_again(List<Line>)
  | strike_out(Line)
  | add_mark(List<Anchor>)
  | clear_a_line
  | too_thin
  | unsettled(List<Line>)
  | send

// `corners` and `sides` are empty until the shape is fixed. `sharp` has the corners that are too
// sharp, if the status is `crossed`.
pub data Assessment {
  status: Status,
  task: Task,
  corners: List<Corner> = [],
  sides: List<Side> = [],
  suspects: List<Suspect> = [],
  sharp: List<Point> = [],
}

// A line that has no current reading, and is neither blocked nor given up.
spec fn is_new(survey: Survey, line: Line) -> Bool {
  survey.notebook.strike_count(line) < 2
    and not survey.site.blocked.has(line)
    and every reading in survey.notebook.readings {
      reading.standing is not :current or reading.length.line != line
    }
}

spec fn is_sheet_of(sheet: Worksheet, survey: Survey) -> Bool {
  every line in sheet.open { is_new(survey, line) }
}

fn sheet_for(survey: Survey) -> Worksheet {
  claim is_sheet_of(result, survey)

  Worksheet(survey.network(), survey.site.blocked, effort.given_up(survey))
}

// Whether a task is one that the installer can be asked to do. Going back to a line raises one of
// the counts that are limited here.
spec fn is_fair(survey: Survey, task: Task) -> Bool {
  match task {
    :strike_out(line) => survey.notebook.strike_count(line) < 2
    :measure(lines) => every line in lines { is_new(survey, line) }
    :measure_again(lines) => lines.all(
      line => not survey.site.blocked.has(line)
        and survey.notebook.strike_count(line) < 2
        and survey.notebook.reading_count(line) < 6
    )
    :clear_a_line => not survey.site.blocked.is_empty()
    else => true
  }
}

pub fn assess(survey: Survey) -> Assessment {
  claim is_fair(survey, result.task)

  found = assess_with_room(survey)
  needs_room = found.task is :measure(_) | :measure_again(_) | :add_mark(_)
  if not (needs_room and survey.notebook.is_full()) { return found }

  suspected = found.suspects.map(suspect => suspect.length.line)
  Assessment {
    ..found,
    task: :unsettled(if suspected.is_empty() { survey.site.sides() } else { suspected }),
  }
}

// As if the survey could hold any number of readings.
fn assess_with_room(survey: Survey) -> Assessment {
  claim is_fair(survey, result.task)

  network = survey.network()
  shapes = shape.reconstruct(network)
  sheet = sheet_for(survey)
  if shapes.verdict is :crossed {
    lines = planner.to_firm_up(sheet, shapes)
    if not lines.is_empty() {
      return Assessment {
        status: :measuring,
        task: measuring_task(survey, sheet, :lines(lines), shapes),
      }
    }
  }

  match shapes.verdict {
    :incomplete => Assessment {
      status: :measuring,
      task: measuring_task(survey, sheet, planner.to_complete(sheet), shapes),
    }
    :ambiguous => Assessment {
      status: :measuring,
      task: measuring_task(survey, sheet, planner.to_fix(sheet, shapes), shapes),
    }
    :conflict | :crossed => {
      ranked = suspects.rank(network, shapes)
      status = if shapes.verdict is :crossed { Status.crossed } else { Status.disagreeing }
      task = hunting_task(survey, sheet, shapes, ranked)
      sharp = if status is :crossed { shapes.sharp_corners() } else { [] }
      Assessment { status, task, suspects: ranked, sharp }
    }
    :fixed =>
      assess_fixed(survey, sheet, shapes, inspection.inspect(shapes, network, survey.tolerance))
  }
}

fn assess_fixed(
  survey: Survey,
  sheet: Worksheet,
  shapes: Shapes,
  checks: Inspection,
) -> Assessment {
  proved require is_sheet_of(sheet, survey)
  claim is_fair(survey, result.task)

  if checks.outline(survey.site.direction, survey.tolerance) is some(outline) {
    return Assessment {
      status: :ready,
      task: :send,
      corners: outline.corners,
      sides: outline.sides,
    }
  }

  Assessment {
    status: :checking,
    task: checking_task(survey, sheet, shapes, checks),
    corners: inspection.corners(shapes.best(), checks.sides.size, survey.site.direction),
    sides: checks.sides,
  }
}

fn checking_task(survey: Survey, sheet: Worksheet, shapes: Shapes, checks: Inspection) -> Task {
  proved require is_sheet_of(sheet, survey)
  claim is_fair(survey, result)

  var missed = List<Line>()
  for i, line in survey.site.sides() {
    side = checks.sides[i]
    if side.check_mm is not none and not side.is_confirmed(survey.tolerance) { missed.push(line) }
  }

  // A side that just misses its check is cheaper to measure again than to surround with new lines.
  measured = missed.filter(line => shapes.lengths.any(length => length.line == line))
  if again(effort.unrepeated(survey, measured)) is some(task) { return task }

  choice = planner.to_check(sheet, shapes, checks)
  if missed.is_empty() or choice is :lines(_) {
    return measuring_task(survey, sheet, choice, shapes, checks)
  }

  // So are the lines that its check comes from.
  dispute = Dispute(shapes, survey.tolerance)
  again(effort.unrepeated(survey, dispute.foremost))
    else again(effort.short_of_three(survey, dispute.foremost))
    else settling_task(survey, sheet, choice, missed)
    else last_task(survey, missed, dispute)
}

fn measuring_task(
  survey: Survey,
  sheet: Worksheet,
  choice: Choice,
  shapes: Shapes,
  checks: read Inspection? = none,
) -> Task {
  proved require is_sheet_of(sheet, survey) and sheet.allows(choice)
  claim is_fair(survey, result)

  if new_lines(survey, sheet, choice) is some(task) { return task }

  network = survey.network()
  lines = leftovers.worth_trying(network, sheet.open, shapes, checks)
  if not lines.is_empty() { return :measure(lines) }

  // The lines that were given up may be the very ones that it lacks.
  given_up = effort.given_up(survey)
  if not given_up.is_empty() { return :unsettled(given_up) }

  // With room for another mark, it was blocked lines that ruled one out.
  if survey.site.marks.size < site.max_marks { return :clear_a_line }

  blocked = survey.site.blocked.filter(line => not network.has(line))
  if leftovers.is_too_thin(sheet.open, blocked, shapes, checks) { :too_thin } else { :clear_a_line }
}

// The sides come before any diagonal. Returns none if it takes a mark that isn't worth asking for.
fn new_lines(survey: Survey, sheet: Worksheet, choice: Choice) -> Task? {
  proved require is_sheet_of(sheet, survey) and sheet.allows(choice)
  claim if result is some(task) { is_fair(survey, task) }
  claim if result is none and survey.site.marks.size < site.max_marks {
    not survey.site.blocked.is_empty()
  }

  sides = sheet.open_sides()
  if not sides.is_empty() { return Task.measure(sides) }
  match choice {
    :lines(lines) => Task.measure(lines)
    :mark(anchors) if marks.may_chalk(survey, anchors.map(it => it.point)) => Task.add_mark(anchors)
    :mark(_) => none
  }
}

// New lines that are meant to settle a doubt about these, unless marks have already failed to.
fn settling_task(survey: Survey, sheet: Worksheet, choice: Choice, suspected: [Line]) -> Task? {
  proved require is_sheet_of(sheet, survey) and sheet.allows(choice)
  claim if result is some(task) { is_fair(survey, task) }

  if choice is :mark(_) and marks.has_had_its_marks(survey, suspected) { return none }
  new_lines(survey, sheet, choice)
}

fn hunting_task(survey: Survey, sheet: Worksheet, disputed: Shapes, ranked: [Suspect]) -> Task {
  proved require is_sheet_of(sheet, survey)
  claim is_fair(survey, result)

  dispute = Dispute(disputed, survey.tolerance)
  lines = ranked.map(suspect => suspect.length.line)
  if again(effort.unrepeated(survey, lines)) is some(task) { return task }
  if again(effort.unrepeated(survey, dispute.foremost)) is some(task) { return task }

  // It may not be down to one reading at all.
  explanations = ranked.count(suspect => suspect.explains_all)
  if dispute.is_slight or explanations == 0 {
    if again(effort.short_of_three(survey, dispute.foremost)) is some(task) { return task }
  }

  // The blunder repeats itself, as when something bends the tape. Only new lines can single it out.
  if explanations > 1 {
    return settling_task(survey, sheet, planner.to_single_out(sheet, ranked), lines)
      else last_task(survey, lines, dispute)
  }

  // If the corners are out of order, every reading is right. Striking some out could leave only
  // those that also fit the outline with a part folded over, and that would then be confirmed.
  if dispute.is_crossed { return last_task(survey, lines, dispute) }

  // If two lines read wrong, striking out the right ones around them would get those two confirmed.
  // But a suspect that disagrees with itself isn't a right one.
  single = ranked.first_where(suspect => suspect.explains_all)
  blamed = if effort.is_erratic(survey, lines[0]) {
    Pairs {}
  } else {
    pairs.find(survey.network(), disputed, single?.length.line)
  }

  if blamed.could_be_to_blame() {
    return pairs_task(survey, sheet, lines, single, blamed)
      else last_task(survey, blamed.along_with(lines), dispute)
  }

  // A reading that doesn't explain everything is struck out only once, to see how the rest fit
  // without it. Giving up on its line would be a guess.
  strikes = if explanations == 1 { effort.max_strikes } else { 1 }
  if survey.notebook.strike_count(lines[0]) < strikes { return :strike_out(lines[0]) }

  last_task(survey, lines, dispute)
}

// A line is struck out only if every explanation needs that. Until then, it takes new lines.
fn pairs_task(
  survey: Survey,
  sheet: Worksheet,
  suspected: [Line],
  single: Suspect?,
  blamed: Pairs,
) -> Task? {
  proved require is_sheet_of(sheet, survey)
  claim if result is some(task) { is_fair(survey, task) }

  wrong = blamed.in_all()
  if single is not none or wrong.is_empty() {
    choice = planner.to_rule_out(sheet, single, blamed.found, blamed.along_with(suspected))
    return settling_task(survey, sheet, choice, suspected)
  }

  if again(effort.unrepeated(survey, wrong)) is some(task) { return task }
  Task.strike_out(
    try wrong.first_where(line => survey.notebook.strike_count(line) < effort.max_strikes)
  )
}

// For when nothing else would settle a dispute.
fn last_task(survey: Survey, suspected: [Line], dispute: Dispute) -> Task {
  claim is_fair(survey, result)

  if again(effort.last_round(survey, dispute)) is some(task) { return task }
  if not dispute.is_crossed and effort.worn_out(survey, dispute).first() is some(line) {
    return :strike_out(line)
  }

  :unsettled(suspected + dispute.foremost.filter(line => not suspected.has(line)))
}

fn again(take lines: List<Line>) -> Task? {
  if lines.is_empty() { none } else { Task.measure_again(lines) }
}
