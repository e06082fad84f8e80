// Chooses which line to measure next. Each choice is a list of lines that are neither measured nor
// blocked, with the most useful first and its alternatives after it.
import ./inspection { Doubt, Inspection }
import ./network { Network }
import ./polygon
import ./precision { Precision, Quantity }
import ./shape { Shapes }
import ./site { Line, Point }

// If `lines` is empty, it takes a new mark from which the tape reaches both ends of `near`.
pub data Choice { lines: List<Line>, near: Line }

// `paths[a][b]` is the shortest way from a to b along measured lines. It stands in for a distance
// while the shape isn't known.
pub type Planner { network: Network, open: List<Line>, paths: List<List<F64>> }

pub fn Planner.new(network: Network, blocked: [Line]) -> Planner {
  closed = Set.of(blocked + network.lengths.map(length => length.line))
  open = site.all_lines(network.point_count).filter(line => not closed.has(line))
  Planner { network, open, paths: network.shortest_paths() }
}

fn Planner.path(self, line: Line) -> F64 { @paths[line.from][line.to] }

pub fn Planner.open_sides(self) -> List<Line> {
  site.sides(@network.corner_count).filter(side => @open.has(side))
}

// The open lines from a point to any of these others.
fn Planner.ties(self, point: Point, others: [Point]) -> List<Line> {
  others
    .filter(other => other != point)
    .map(other => Line.between(point, other))
    .filter(line => @open.has(line))
}

fn Planner.tie_count(self, point: Point, others: [Point]) -> Int {
  others.count(other => other != point and @network.has(Line.between(point, other)))
}

// Lines that tie another point to those that are placed. Short ones are the least often blocked.
pub fn Planner.to_complete(self) -> Choice {
  placed = @network.placing_order()
  sides = site.sides(@network.corner_count)
  near = sides.first_where(side => placed.has(side.from) != placed.has(side.to)) else sides[0]
  if placed.is_empty() { return Choice { lines: @open, near } }

  var ranked = List<((Int, Bool, F64), Line)>()
  for point in 0..@network.point_count {
    if placed.has(point) { continue }

    (needed, ties) = (2 - @tie_count(point, placed), @ties(point, placed))
    if ties.size < needed { continue }

    is_mark = point >= @network.corner_count
    for line in ties {
      reach = if is_mark { @path_to(line.other_end(point), near) } else { @path(line) }
      ranked.push(((needed, is_mark, reach), line))
    }
  }

  Choice { lines: ranked.sorted_by(((rank, _)) => rank).map(((_, line)) => line), near }
}

fn Planner.path_to(self, point: Point, line: Line) -> F64 {
  @paths[point][line.from] + @paths[point][line.to]
}

// Lines that bring a new mark into the shape. It was asked for at `near`, so they start there.
fn Planner.to_tie_mark(self, placed: [Point], near: Line) -> List<Line> {
  for mark in @network.corner_count..@network.point_count {
    ties = @ties(mark, placed)
    if placed.has(mark) or ties.is_empty() or @tie_count(mark, placed) + ties.size < 3 { continue }

    return ties.sorted_by(line => @path_to(line.other_end(mark), near))
  }

  []
}

// Lines whose length tells rival shapes apart.
pub fn Planner.to_decide(self, shapes: Shapes) -> Choice {
  gap = 4.0 * @network.tolerance
  telling = @open.filter(line => shapes.covers(line) and spread(shapes, line) > gap)
  lines = telling.sorted_by(line => (not @is_over_floor(shapes, line), @path(line)))

  covered = site.all_lines(@network.point_count).filter(line => shapes.covers(line))
  unsure = covered.filter(line => spread(shapes, line) > @network.tolerance)
  near = unsure.min_by(line => @path(line)) else covered[0]
  Choice { lines: if lines.is_empty() { @to_tie_mark(shapes.placed, near) } else { lines }, near }
}

// How far the rivals are from the best shape on a line's length.
fn spread(shapes: Shapes, line: Line) -> F64 {
  var widest = 0.0
  for fit in shapes.fits {
    widest = max(widest, (fit.distance(line) - shapes.fits[0].distance(line)).abs())
  }

  widest
}

// Whether a tape along this line would stay on the balcony. That's assumed until every corner has
// a place.
fn Planner.is_over_floor(self, shapes: Shapes, line: Line) -> Bool {
  count = @network.corner_count
  if shapes.placed.count(point => point < count) < count { return true }

  positions = shapes.fits[0].positions
  for step in 1..16 {
    spot = positions[line.from].mix(positions[line.to], F64(step) / 16.0)
    if not polygon.contains(positions[..count], spot) { return false }
  }

  true
}

// A line is worth asking for if it takes about a fifth off the variances that are in doubt.
const least_gain = 0.2

// Spare lines, ranked by how much they'd firm up the sides and angles that are in doubt.
pub fn Planner.to_check(self, shapes: Shapes, inspection: Inspection) -> Choice {
  precision = inspection.precision
  worst = inspection.doubts.max_by(
    doubt => precision.rows[doubt.row].variance_without(doubt.quantity) / doubt.goal
  )
  near = worst?.side else site.sides(@network.corner_count)[0]
  for_mark = @to_tie_mark(shapes.placed, near)
  if not for_mark.is_empty() { return Choice { lines: for_mark, near } }

  usable = @open.filter(line => shapes.covers(line) and @is_over_floor(shapes, line))
  gains = usable.map(line => (line, gain(precision, inspection.doubts, line)))
  useful = gains.filter(((_, amount)) => amount >= least_gain).sorted_by(((_, amount)) => -amount)
  Choice { lines: useful.map(((line, _)) => line), near }
}

// Adds up the logarithms of the factors by which measuring a line would shrink each doubt.
fn gain(precision: Precision, doubts: [Doubt], line: Line) -> F64 {
  added = precision.quantity(precision.fit.stretch(line))
  var total = 0.0
  for doubt in doubts {
    row = precision.rows[doubt.row]
    before = row.variance_without(doubt.quantity)
    shared = row.covariance_without(doubt.quantity, added)
    after = before - shared * shared / (1.0 + row.variance_without(added))
    total += (before / max(after, doubt.goal / 2.0)).ln()
  }

  total
}
