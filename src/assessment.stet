// Works out where a survey stands, and what the installer should do next. Nothing here is stored:
// it all follows from the survey.
import ./dispute { Dispute }
import ./effort
import ./inspection { Inspection }
import ./leftovers
import ./marks { NoMark }
import ./outline { Corner, Side }
import ./pairs { Pairs }
import ./planner
import ./shape { Shapes }
import ./site { Line, Point }
import ./survey { Survey }
import ./suspects { Suspect }
import ./worksheet { Anchor, Choice, Worksheet }

pub type Status = measuring | checking | disagreeing | crossed | ready

// A list of lines has the one that's asked for, and then its alternatives. But `unsettled` asks
// for nothing, and lists the lines that are in doubt.
pub type Task =
  | measure(List<Line>)
  | measure_again(List<Line>)
  | strike_out(Line)
  | add_mark(List<Anchor>)
  | clear_a_line(NoMark)
  | too_thin
  | unsettled(List<Line>)
  | send

// `corners` and `sides` are empty until the shape is fixed. `sharp` has the corners that are too
// sharp, if the status is `crossed`.
pub data Assessment {
  status: Status,
  task: Task,
  corners: List<Corner> = [],
  sides: List<Side> = [],
  suspects: List<Suspect> = [],
  sharp: List<Point> = [],
}

// A line that has no current reading, and is neither blocked nor given up.
spec fn is_new(survey: Survey, line: Line) -> Bool {
  survey.notebook.strike_count(line) < 2
    and not survey.site.blocked.has(line)
    and every reading in survey.notebook.readings {
      reading.standing is not :current or reading.length.line != line
    }
}

spec fn is_sheet_of(sheet: Worksheet, survey: Survey) -> Bool {
  every line in sheet.open { is_new(survey, line) }
}

fn sheet_for(survey: Survey) -> Worksheet {
  claim is_sheet_of(result, survey)

  Worksheet(survey.network(), survey.site.blocked, effort.given_up(survey))
}

// Whether a task is one that the installer can be asked to do. Going back to a line raises one of
// the counts that are limited here.
spec fn is_fair(survey: Survey, task: Task) -> Bool {
  match task {
    :strike_out(line) => survey.notebook.strike_count(line) < 2
    :measure(lines) => every line in lines { is_new(survey, line) }
    :measure_again(lines) => lines.all(
      line => not survey.site.blocked.has(line)
        and survey.notebook.strike_count(line) < 2
        and survey.notebook.reading_count(line) < 6
    )
    :clear_a_line(_) => not survey.site.blocked.is_empty()
    else => true
  }
}

pub fn assess(survey: Survey) -> Assessment {
  claim is_fair(survey, result.task)

  found = assess_with_room(survey)
  needs_room = found.task is :measure(_) | :measure_again(_) | :add_mark(_)
  if not (needs_room and survey.notebook.is_full()) { return found }

  suspected = found.suspects.map(suspect => suspect.length.line)
  Assessment {
    ..found,
    task: :unsettled(if suspected.is_empty() { survey.site.sides() } else { suspected }),
  }
}

// As if the survey could hold any number of readings.
fn assess_with_room(survey: Survey) -> Assessment {
  claim is_fair(survey, result.task)

  sheet = sheet_for(survey)
  shapes = shape.reconstruct(sheet.network)
  match shapes.verdict {
    :incomplete => assess_unfixed(survey, sheet, shapes, planner.to_complete(sheet))
    :ambiguous => assess_unfixed(survey, sheet, shapes, planner.to_fix(sheet, shapes))
    :crossed => match planner.to_firm_up(sheet, shapes) {
      some(choice) => assess_unfixed(survey, sheet, shapes, choice)
      none => assess_disputed(survey, sheet, shapes)
    }
    :conflict => assess_disputed(survey, sheet, shapes)
    :fixed => assess_fixed(survey, sheet, shapes)
  }
}

// When the readings agree.

fn assess_unfixed(survey: Survey, sheet: Worksheet, shapes: Shapes, choice: Choice) -> Assessment {
  proved require is_sheet_of(sheet, survey) and sheet.allows(choice)
  claim is_fair(survey, result.task)

  task = ask_for(survey, sheet, choice) catch why {
    // With no one shape to go by, any blocked line might help.
    measure(leftovers.to_fix(sheet, shapes)) else dead_end(survey, sheet, why, _ => true)
  }

  Assessment { status: :measuring, task }
}

fn assess_fixed(survey: Survey, sheet: Worksheet, shapes: Shapes) -> Assessment {
  proved require is_sheet_of(sheet, survey)
  claim is_fair(survey, result.task)

  checks = inspection.inspect(shapes, sheet.network, survey.tolerance)
  if checks.outline(survey.site.direction, survey.tolerance) is some(outline) {
    return Assessment {
      status: :ready,
      task: :send,
      corners: outline.corners,
      sides: outline.sides,
    }
  }

  Assessment {
    status: :checking,
    task: task_for_unconfirmed_shape(survey, sheet, shapes, checks),
    corners: inspection.corners(shapes.best(), checks.sides.size, survey.site.direction),
    sides: checks.sides,
  }
}

// Either a side misses its check, or the checks aren't firm enough yet.
fn task_for_unconfirmed_shape(
  survey: Survey,
  sheet: Worksheet,
  shapes: Shapes,
  checks: Inspection,
) -> Task {
  proved require is_sheet_of(sheet, survey)
  claim is_fair(survey, result)

  var missed = List<Line>()
  for i, line in survey.site.sides() {
    side = checks.sides[i]
    if side.check_mm is not none and not side.is_confirmed(survey.tolerance) { missed.push(line) }
  }

  // A side that just misses its check is cheaper to measure again than to surround with new lines.
  measured = missed.filter(line => shapes.lengths.any(length => length.line == line))
  if again(effort.unrepeated(survey, measured)) is some(task) { return task }

  choice = planner.to_check(sheet, shapes, checks)
  if not missed.is_empty() and choice is :mark(_) {
    // So are the lines that its check comes from.
    dispute = Dispute(shapes, survey.tolerance)
    return again(effort.unrepeated(survey, dispute.foremost))
      else again(effort.short_of_three(survey, dispute.foremost))
      else ask_for_evidence(survey, sheet, choice, missed)
      else task_for_deadlock(survey, missed, dispute)
  }

  ask_for(survey, sheet, choice) catch why {
    measure(leftovers.to_check(sheet, shapes, checks)) else dead_end(
      survey,
      sheet,
      why,
      blocked => leftovers.may_clearing_help(sheet, blocked, shapes, checks),
    )
  }
}

// Says why a survey can't go on, when there can be no mark and no open line would help.
fn dead_end(
  survey: Survey,
  sheet: Worksheet,
  why: NoMark,
  may_clearing_help: fn([Line]) -> Bool,
) -> Task {
  proved require why is :no_room or not survey.site.blocked.is_empty()
  claim is_fair(survey, result)

  // The lines that were given up may be the very ones that it lacks.
  given_up = effort.given_up(survey)
  if not given_up.is_empty() { return :unsettled(given_up) }
  if why is :last_marks_blocked { return :clear_a_line(why) }

  blocked = survey.site.blocked.filter(line => not sheet.network.has(line))
  if not blocked.is_empty() and may_clearing_help(blocked) { :clear_a_line(why) } else { :too_thin }
}

// When the readings disagree, or agree only on an outline that's crossed.

fn assess_disputed(survey: Survey, sheet: Worksheet, disputed: Shapes) -> Assessment {
  proved require is_sheet_of(sheet, survey)
  claim is_fair(survey, result.task)

  ranked = suspects.rank(sheet.network, disputed)
  task = task_for_suspects(survey, sheet, disputed, ranked)
  if disputed.verdict is :crossed {
    Assessment { status: :crossed, task, suspects: ranked, sharp: disputed.sharp_corners() }
  } else {
    Assessment { status: :disagreeing, task, suspects: ranked }
  }
}

// The suspects are read again first. Then new lines tell them apart, and at last one is struck out.
fn task_for_suspects(
  survey: Survey,
  sheet: Worksheet,
  disputed: Shapes,
  ranked: [Suspect],
) -> Task {
  proved require is_sheet_of(sheet, survey)
  claim is_fair(survey, result)

  dispute = Dispute(disputed, survey.tolerance)
  lines = ranked.map(suspect => suspect.length.line)
  if again(effort.unrepeated(survey, lines)) is some(task) { return task }
  if again(effort.unrepeated(survey, dispute.foremost)) is some(task) { return task }

  // It may not be down to one reading at all.
  explanations = ranked.count(suspect => suspect.explains_all)
  if dispute.is_slight or explanations == 0 {
    if again(effort.short_of_three(survey, dispute.foremost)) is some(task) { return task }
  }

  // The blunder repeats itself, as when something bends the tape. Only new lines can single it out.
  if explanations > 1 {
    return ask_for_evidence(survey, sheet, planner.to_single_out(sheet, ranked), lines)
      else task_for_deadlock(survey, lines, dispute)
  }

  // If the corners are out of order, every reading is right. Striking some out could leave only
  // those that also fit the outline with a part folded over, and that would then be confirmed.
  if dispute.is_crossed { return task_for_deadlock(survey, lines, dispute) }

  // If two lines read wrong, striking out the right ones around them would get those two confirmed.
  // But a suspect that disagrees with itself isn't a right one.
  single = ranked.first_where(suspect => suspect.explains_all)
  blamed = if effort.is_erratic(survey, lines[0]) {
    Pairs {}
  } else {
    pairs.find(survey.network(), disputed, single?.length.line)
  }

  if blamed.could_be_to_blame() {
    return task_for_suspect_pairs(survey, sheet, lines, single, blamed)
      else task_for_deadlock(survey, blamed.along_with(lines), dispute)
  }

  // A reading that doesn't explain everything is struck out only once, to see how the rest fit
  // without it. Giving up on its line would be a guess.
  strikes = if explanations == 1 { effort.max_strikes } else { 1 }
  if survey.notebook.strike_count(lines[0]) < strikes { return :strike_out(lines[0]) }

  task_for_deadlock(survey, lines, dispute)
}

// A line is struck out only if every explanation needs that. Until then, it takes new lines.
fn task_for_suspect_pairs(
  survey: Survey,
  sheet: Worksheet,
  suspected: [Line],
  single: Suspect?,
  blamed: Pairs,
) -> Task? {
  proved require is_sheet_of(sheet, survey)
  claim if result is some(task) { is_fair(survey, task) }

  wrong = blamed.in_all()
  if single is not none or wrong.is_empty() {
    choice = planner.to_rule_out(sheet, single, blamed.found, blamed.along_with(suspected))
    return ask_for_evidence(survey, sheet, choice, suspected)
  }

  if again(effort.unrepeated(survey, wrong)) is some(task) { return task }
  Task.strike_out(
    try wrong.first_where(line => survey.notebook.strike_count(line) < effort.max_strikes)
  )
}

// When nothing else would settle a dispute, it gets a last round of readings and is left unsettled.
fn task_for_deadlock(survey: Survey, suspected: [Line], dispute: Dispute) -> Task {
  claim is_fair(survey, result)

  if again(effort.last_round(survey, dispute)) is some(task) { return task }
  if not dispute.is_crossed and effort.worn_out(survey, dispute).first() is some(line) {
    return :strike_out(line)
  }

  :unsettled(suspected + dispute.foremost.filter(line => not suspected.has(line)))
}

// Making a task of what was chosen.

// The sides come before any diagonal. Fails if it takes a mark that can't be asked for.
fn ask_for(survey: Survey, sheet: Worksheet, choice: Choice) -> Task {
  proved require is_sheet_of(sheet, survey) and sheet.allows(choice)
  claim if succeeds { is_fair(survey, result) }
  claim if fails :no_room { survey.site.marks.size >= site.max_marks }
  claim if fails :last_marks_blocked { not survey.site.blocked.is_empty() }

  if measure(sheet.open_sides()) is some(task) { return task }
  match choice {
    :lines(lines) => :measure(lines)
    :mark(anchors) => {
      if marks.refusal(survey, anchors.map(it => it.point)) is some(why) { fail why }
      :add_mark(anchors)
    }
  }
}

// The same for a choice that's meant to settle a doubt about these lines. Returns none if it takes
// a mark that can't be asked for, or if marks have already failed to settle it.
fn ask_for_evidence(survey: Survey, sheet: Worksheet, choice: Choice, suspected: [Line]) -> Task? {
  proved require is_sheet_of(sheet, survey) and sheet.allows(choice)
  claim if result is some(task) { is_fair(survey, task) }

  if choice is :mark(_) and marks.has_had_its_marks(survey, suspected) { return none }
  ask_for(survey, sheet, choice) catch _ { return none }
}

fn measure(take lines: List<Line>) -> Task? {
  if lines.is_empty() { none } else { Task.measure(lines) }
}

fn again(take lines: List<Line>) -> Task? {
  if lines.is_empty() { none } else { Task.measure_again(lines) }
}
