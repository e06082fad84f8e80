// Least squares: moves points until the distances between them best match the measured lengths.
import vectors { Vec2, vec2 }
import ./cholesky { Factor }
import ./notebook { Length }
import ./site { Line, Point }

// In millimeters.
pub type Position = Vec2<F64>

// How fast a quantity changes as each point moves. A point that isn't listed has no effect.
pub type Gradient = List<(Point, Position)>

// `positions` has an entry for every point, but those that no length reaches mean nothing. `cost`
// is the sum of the squared residuals, and `steps` is how many it took to refine.
pub data Fit { positions: List<Position>, cost: F64, steps: Int = 0 }

// Lengths can't stop a shape from sliding or turning. This slight pull on every coordinate makes
// the equations solvable anyway, and gives whatever the lengths don't fix a huge variance.
pub const least_damping = 1e-8

const max_steps = 100
const negligible_cost = 1e-7

pub fn Fit.new(take positions: List<Position>, lengths: [Length]) -> Fit {
  var fit = Fit { positions, cost: 0.0 }
  fit.cost = lengths.sum(length => fit.residual(length).powi(2))
  fit
}

// Where the corners are, which come before the marks.
pub fn Fit.floor(self, corner_count: Size) -> [Position] { @positions[..corner_count] }

pub fn Fit.distance(self, line: Line) -> F64 {
  (@positions[line.to] - @positions[line.from]).length()
}

// How much longer the line is in this fit than it was measured.
pub fn Fit.residual(self, length: Length) -> F64 { @distance(length.line) - F64(length.mm) }

// A unit vector. If a wrong length has put both ends on one spot, any direction will part them.
pub fn Fit.direction(self, line: Line) -> Position {
  (@positions[line.to] - @positions[line.from]).normalize() else vec2(1.0, 0.0)
}

// The gradient of a line's length.
pub fn Fit.stretch(self, line: Line) -> Gradient { opposed(line, @direction(line)) }

fn opposed(line: Line, push: Position) -> Gradient { [(line.from, -push), (line.to, push)] }

// Returns the best fit that can be reached from this one, by Levenberg and Marquardt's method. It
// won't fold a point over to the other side of a line, so the start decides which shape it finds.
pub fn Fit.refined(self, lengths: [Length]) -> Fit {
  var best = Fit(@positions, lengths), damping = 1e-6, steps = 0
  for _ in 0..max_steps {
    if best.cost < negligible_cost or damping > 1e6 { break }

    tried = best.stepped(lengths, damping)
    steps += 1
    gain = best.cost - tried.cost
    if gain.abs() < negligible_cost * (1.0 + best.cost) { break }

    if gain > 0.0 {
      best = tried
      damping = max(damping / 10.0, least_damping)
    } else {
      damping *= 30.0
    }
  }

  Fit { ..best, steps }
}

fn Fit.stepped(self, lengths: [Length], damping: F64) -> Fit {
  var matrix = @normal_matrix(lengths, damping), downhill = Gradient()
  for length in lengths {
    (line, residual) = (length.line, @residual(length))
    downhill.append(opposed(line, @direction(line).scale(-residual)))

    // A taut line also resists being bent. Without this, a flat triangle never settles.
    if residual > 0.0 {
      tension = (residual / @distance(line)).sqrt()
      add_square(edit matrix, opposed(line, @direction(line).perpendicular().scale(tension)))
    }
  }

  step = Factor(matrix).solve(@coordinates(downhill))
  moved = List.filled_by(@positions.size, i => @positions[i] + vec2(step[2 * i], step[2 * i + 1]))
  Fit(moved, lengths)
}

// The lower triangle of the normal equations' matrix, with a row for each point's x and y.
pub fn Fit.normal_matrix(self, lengths: [Length], damping: F64) -> List<List<F64>> {
  var matrix = List.filled_by(2 * @positions.size, i => List.filled(i + 1, 0.0))
  for i, edit row in matrix { row[i] = damping }
  for length in lengths { add_square(edit matrix, @stretch(length.line)) }
  matrix
}

fn add_square(edit matrix: List<List<F64>>, gradient: Gradient) {
  for (p, a) in gradient {
    for (q, b) in gradient {
      if q > p { continue }
      matrix[2 * p][2 * q] += a.x * b.x
      matrix[2 * p + 1][2 * q] += a.y * b.x
      matrix[2 * p + 1][2 * q + 1] += a.y * b.y
      if q < p { matrix[2 * p][2 * q + 1] += a.x * b.y }
    }
  }
}

// A gradient with an entry for each point's x and y.
pub fn Fit.coordinates(self, gradient: Gradient) -> List<F64> {
  var entries = List.filled(2 * @positions.size, 0.0)
  for (point, slope) in gradient {
    entries[2 * point] += slope.x
    entries[2 * point + 1] += slope.y
  }

  entries
}
