// The planner passes over a line that does little, or that seems to leave the floor, when a mark
// would do more. Once there can be no more marks, these are the open lines that may still finish
// the survey. A line is left out only if there's reason to think that it can't.
import ./inspection { Inspection, least_gain }
import ./network { Network }
import ./notebook { Length }
import ./polygon
import ./shape { Shapes }
import ./site { Line }

// `checks` is none unless the shape is fixed.
pub fn worth_trying(
  network: Network,
  open: [Line],
  shapes: Shapes,
  checks: read Inspection?,
) -> List<Line> {
  claim every line in result { open.has(line) }

  // It takes three lines at a corner before any of them is checked.
  fullest = Network { ..network, lengths: network.lengths + supposed(open) }.without_idle_marks()
  (reach, ties) = (fullest.placing_order(), fullest.neighbors())
  if any corner in 0..network.corner_count { not reach.has(corner) or ties[corner].size < 3 } {
    return []
  }

  reachable = open.filter(line => reach.has(line.from) and reach.has(line.to))
  within = reachable.filter(line => shapes.has_placed(line))
  beyond = reachable.filter(line => not shapes.has_placed(line))
  if checks is some(inspection) and inspection.rival is none {
    return firming(within, shapes, inspection, network.tolerance) + beyond
  }

  // With the shape itself in doubt, any line may show up the mistake that's behind that.
  beyond + within.sorted_by(line => -shapes.spread(line))
}

// For when no open line is worth trying. Returns whether it would be no use to clear blocked ones.
pub fn is_too_thin(
  open: [Line],
  blocked: [Line],
  shapes: Shapes,
  checks: read Inspection?,
) -> Bool {
  claim result or not blocked.is_empty()

  if blocked.is_empty() { return true }

  inspection = checks else return false
  if not blocked.all(line => shapes.has_placed(line)) { return false }

  // Nobody can clear a line that goes through the building.
  fit = shapes.best()
  on_floor =
    (open + blocked).filter(line => shapes.has_placed(line) and shapes.stays_on_floor(fit, line))
  not inspection.may_be_settled_by(supposed(on_floor))
}

// Readings of these lines, for work that doesn't look at how long they are.
fn supposed(lines: [Line]) -> List<Length> { lines.map(line => Length { line, mm: 1 }) }

// Lines that firm up what's in doubt. However little each does, they count if they may do it all
// between them.
fn firming(lines: [Line], shapes: Shapes, checks: Inspection, tolerance: F64) -> List<Line> {
  claim every line in result { lines.has(line) }

  // The floor is no surer than the worst doubt.
  slack = tolerance * (checks.doubts.first()?.variance else 0.0).sqrt()
  positions = checks.precision.fit.positions
  usable = lines.filter(line => {
    polygon.stays_on_floor(shapes.floor(), positions[line.from], positions[line.to], slack)
  })

  may_suffice = checks.may_be_settled_by(supposed(usable))
  usable
    .filter(line => may_suffice or checks.line_gain(line) >= least_gain)
    .sorted_by(line => -checks.line_gain(line))
}
