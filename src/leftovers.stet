// The planner passes over a line that does little, or that seems to leave the floor, when a mark
// would do more. Once there can be no more marks, these are the open lines that may still finish
// the survey. A line is left out only if there's reason to think that it can't.
import ./inspection { Inspection, least_gain }
import ./network { Network }
import ./notebook { Length }
import ./polygon
import ./shape { Shapes }
import ./site { Line }
import ./worksheet { Worksheet }

// With the shape itself in doubt, any line may show up the mistake that's behind that.
pub fn to_fix(sheet: Worksheet, shapes: Shapes) -> List<Line> {
  claim every line in result { sheet.open.has(line) }

  lines = reachable(sheet)
  within = lines.filter(line => shapes.has_placed(line))
  lines.filter(line => not shapes.has_placed(line)) + within.sorted_by(line => -shapes.spread(line))
}

// For a shape that's fixed, but not confirmed.
pub fn to_check(sheet: Worksheet, shapes: Shapes, checks: Inspection) -> List<Line> {
  claim every line in result { sheet.open.has(line) }

  if checks.rival is not none { return to_fix(sheet, shapes) }

  lines = reachable(sheet)
  if lines.is_empty() { return [] }

  within = lines.filter(line => shapes.has_placed(line))
  firming(within, shapes, checks, sheet.network.tolerance)
    + lines.filter(line => not shapes.has_placed(line))
}

// The open lines between points that could be placed. There are none if it wouldn't be enough to
// measure every open line.
fn reachable(sheet: Worksheet) -> List<Line> {
  claim every line in result { sheet.open.has(line) }

  lengths = sheet.network.lengths + supposed(sheet.open)
  fullest = Network { ..sheet.network, lengths }.without_idle_marks()
  (reach, ties) = (fullest.placing_order(), fullest.neighbors())

  // It takes three lines at a corner before any of them is checked.
  if any corner in 0..fullest.corner_count { not reach.has(corner) or ties[corner].size < 3 } {
    return []
  }

  sheet.open.filter(line => reach.has(line.from) and reach.has(line.to))
}

// Whether a fixed shape might be confirmed if these blocked lines were cleared.
pub fn may_clearing_help(
  sheet: Worksheet,
  blocked: [Line],
  shapes: Shapes,
  checks: Inspection,
) -> Bool {
  if not blocked.all(line => shapes.has_placed(line)) { return true }

  // Nobody can clear a line that goes through the building.
  fit = shapes.best()
  on_floor = (sheet.open + blocked).filter(
    line => shapes.has_placed(line) and shapes.stays_on_floor(fit, line)
  )
  checks.may_be_settled_by(supposed(on_floor))
}

// Readings of these lines, for work that doesn't look at how long they are.
fn supposed(lines: [Line]) -> List<Length> { lines.map(line => Length { line, mm: 1 }) }

// Lines that firm up what's in doubt. However little each does, they count if they may do it all
// between them.
fn firming(lines: [Line], shapes: Shapes, checks: Inspection, tolerance: F64) -> List<Line> {
  claim every line in result { lines.has(line) }

  // The floor is no surer than the worst doubt.
  slack = tolerance * (checks.doubts.first()?.variance else 0.0).sqrt()
  positions = checks.precision.fit.positions
  usable = lines.filter(line => {
    polygon.stays_on_floor(shapes.floor(), positions[line.from], positions[line.to], slack)
  })

  may_suffice = checks.may_be_settled_by(supposed(usable))
  usable
    .filter(line => may_suffice or checks.line_gain(line) >= least_gain)
    .sorted_by(line => -checks.line_gain(line))
}
