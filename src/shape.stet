// Finds every shape that fits a network's lengths. Two lengths put a point on either side of the
// line between their other ends, so this tries both sides for each point in turn, and drops the
// shapes that later lengths rule out.
import vectors { vec2 }
import ./fit { Fit, Position }
import ./network { Network }
import ./notebook { Length }
import ./polygon
import ./precision { Precision }
import ./site { Line, Point }

pub type Verdict =
  | incomplete  // Some corner isn't tied to the rest yet.
  | ambiguous   // More than one outline fits.
  | conflict    // The lengths disagree.
  // The lengths agree, but only on outlines that cross themselves or have a sharp corner.
  | crossed
  | fixed

// `fits` has the likeliest shape first, and then its rivals. They cover the points in `placed`, and
// were fitted to `lengths`, which are those between such points. `crossed` has the outlines that
// fit as well, but count as crossed. `work` is roughly in proportion to the time that the search
// took.
pub data Shapes {
  verdict: Verdict,
  corner_count: Size,
  placed: List<Point>,
  lengths: List<Length>,
  fits: List<Fit>,
  crossed: List<Fit> = [],
  work: F64 = 0.0,
}

pub fn Shapes.best(self) -> Fit { @fits[0] }

// The floor as one of the fits has it, and as the best one does.
pub fn Shapes.floor_of(self, fit: Fit) -> [Position] { fit.floor(@corner_count) }
pub fn Shapes.floor(self) -> [Position] { @floor_of(@fits[0]) }

pub fn Shapes.is_complete(self) -> Bool {
  every corner in 0..@corner_count { @placed.has(corner) }
}

pub fn Shapes.is_disputed(self) -> Bool { @verdict is :conflict | :crossed }

// Whether both ends of a line are placed.
pub fn Shapes.has_placed(self, line: Line) -> Bool {
  @placed.has(line.from) and @placed.has(line.to)
}

// None of its outlines has a sharp corner.
pub spec fn Shapes.is_blunt(self) -> Bool {
  every fit in @fits {
    @corner_count <= fit.positions.size
      and every i in 0..@corner_count { not polygon.is_sharp(fit.positions[..@corner_count], i) }
  }
}

// With more shapes than this, the search stops and calls the lengths ambiguous. It never drops a
// shape for lack of room, since that could be the true one.
const max_shapes = 64

// Idle marks are left out, since each would double the number of shapes.
pub fn reconstruct(network: Network) -> Shapes {
  // It makes up no length, and a fixed shape leaves out none between two corners.
  claim every length in result.lengths { network.lengths.has(length) }
  claim every length in network.lengths {
    if result.verdict is :fixed and length.line.to < network.corner_count {
      result.lengths.has(length)
    }
  }

  claim if result.verdict is :fixed {
    result.corner_count == network.corner_count and result.is_blunt()
  }

  search(network.without_idle_marks())
}

pub fn search(network: Network) -> Shapes {
  claim every length in result.lengths { network.lengths.has(length) }
  claim every length in network.lengths {
    if result.verdict is :fixed and length.line.to < network.corner_count {
      result.lengths.has(length)
    }
  }

  claim if result.verdict is :fixed {
    result.corner_count == network.corner_count and result.is_blunt()
  }

  (neighbors, tolerance) = (network.neighbors(), network.tolerance)
  start = Fit(List.filled(network.point_count, vec2(0.0, 0.0)), [])
  var shapes = Shapes {
    verdict: :incomplete,
    corner_count: network.corner_count,
    placed: [],
    lengths: [],
    fits: [start],
  }

  for point in network.placing_order() {
    invariant every length in shapes.lengths { network.lengths.has(length) }
    invariant every length in network.lengths {
      if shapes.has_placed(length.line) { shapes.lengths.has(length) }
    }

    ties = neighbors[point].filter(((other, _)) => shapes.placed.has(other))
    shapes.placed.push(point)
    shapes.lengths = network.lengths.filter(length => shapes.has_placed(length.line))

    tried = shapes.fits.flat_map(fit => extended(fit, point, ties, shapes.lengths))
    shapes.work += F64(tried.sum(fit => fit.steps)) * F64(network.point_count).powi(3)
    shapes.fits = distinct(tried.sorted_by(fit => fit.cost), shapes.placed, tolerance)
    close = shapes.fits.filter(
      fit => shapes.lengths.all(length => fit.residual(length).abs() <= tolerance)
    )
    if close.is_empty() { return Shapes { ..shapes, verdict: :conflict } }

    shapes.fits = close
    if shapes.fits.size > max_shapes { return Shapes { ..shapes, verdict: :ambiguous } }
  }

  judged(shapes, tolerance)
}

// Returns the ways to add a point to a fit. `ties` are its lengths to the points already there.
fn extended(fit: Fit, point: Point, ties: [(Point, F64)], lengths: [Length]) -> List<Fit> {
  spots(fit, ties).map(spot => {
    var positions = copy fit.positions
    positions[point] = spot
    rough = Fit(positions, lengths)
    if rough.cost <= fit.cost + 1e-6 { rough } else { rough.refined(lengths) }
  })
}

// Where two arcs cross. Of all the pairs of ties, this takes the one that crosses most squarely.
pub fn spots(fit: Fit, ties: [(Point, F64)]) -> List<Position> {
  if ties.size < 2 { return [vec2(ties.first()?.1 else 0.0, 0.0)] }

  var best = List<Position>(), best_sine = -1.0
  for i, (p, from_p) in ties {
    for (q, from_q) in ties[..i] {
      (line, origin) = (Line.between(p, q), fit.positions[p])
      toward_q = fit.direction(line).scale(if p < q { 1.0 } else { -1.0 })
      base = max(fit.distance(line), 1.0)
      along = (from_p * from_p - from_q * from_q + base * base) / (2.0 * base)

      // Arcs that don't meet give the nearest spot on the line, and the fit then shows the misfit.
      height = max(from_p * from_p - along * along, 0.0).sqrt()
      sine = height * base / (from_p * from_q)
      if sine > best_sine {
        foot = origin + toward_q.scale(along.clamp(-from_p, from_p))
        offset = toward_q.perpendicular().scale(height)
        (best, best_sine) = ([foot + offset, foot - offset], sine)
      }
    }
  }

  best
}

// Keeps the first of any fits that are the same, or are mirror images.
fn distinct(fits: [Fit], placed: [Point], tolerance: F64) -> List<Fit> {
  if placed.size < 2 { return copy fits }

  var kept = List<Fit>(), seen = List<List<Position>>()
  for fit in fits {
    (origin, axis) = (fit.positions[placed[0]], fit.direction(Line.between(placed[0], placed[1])))
    local = placed.map(point => {
      offset = fit.positions[point] - origin
      vec2(axis.dot(offset), axis.cross(offset))
    })

    if seen.any(other => is_alike(local, other, tolerance)) { continue }
    kept.push(fit)
    seen.push(local.map(spot => vec2(spot.x, -spot.y)))
    seen.push(local)
  }

  kept
}

fn is_alike(a: [Position], b: [Position], tolerance: F64) -> Bool {
  for i, spot in a {
    if (spot - b[i]).length() > tolerance { return false }
  }

  true
}

// Gives the verdict once every point that can be placed has been.
fn judged(take shapes: Shapes, tolerance: F64) -> Shapes {
  claim result.lengths == (old shapes).lengths
  claim if result.verdict is :fixed { (old shapes).verdict is :fixed or (old shapes).is_complete() }
  claim result.corner_count == (old shapes).corner_count
  claim if result.verdict is :fixed { (old shapes).verdict is :fixed or result.is_blunt() }

  (corner_count, is_complete) = (shapes.corner_count, shapes.is_complete())
  if is_complete {
    simple = shapes.fits.filter(fit => not polygon.counts_as_crossed(fit.floor(corner_count)))
    if simple.is_empty() { return Shapes { ..shapes, verdict: :crossed } }
    shapes.crossed = shapes.fits.filter(fit => polygon.counts_as_crossed(fit.floor(corner_count)))
    shapes.fits = simple
  }

  best = shapes.best()
  if Precision(best, shapes.lengths).has_conflict(tolerance) {
    return Shapes { ..shapes, verdict: :conflict }
  }

  max_cost = best.cost + tolerance * tolerance
  shapes.fits.retain(fit => fit.cost <= max_cost)
  shapes.crossed.retain(fit => fit.cost <= max_cost)
  if not is_complete { return shapes }

  if shapes.fits.all(fit => shapes.outline_gap(fit, best) <= tolerance) {
    return Shapes { ..shapes, verdict: :fixed }
  }

  // A corner that's folded inward takes away floor, and most corners aren't.
  shapes.fits.sort_by(fit => -polygon.signed_area(fit.floor(corner_count)).abs())
  Shapes { ..shapes, verdict: :ambiguous }
}

// For a crossed shape. An outline whose only fault is a sharp corner may be the true one, so it's
// preferred to any that crosses itself.
pub fn Shapes.sharp_corners(self) -> List<Point> {
  likeliest = @fits.first_where(fit => not polygon.crosses_itself(@floor_of(fit))) else @best()
  List
    .filled_by(@corner_count, corner => Point(corner))
    .filter(corner => polygon.is_sharp(@floor_of(likeliest), corner))
}

// The most that two fits differ on the distance between two corners.
pub fn Shapes.outline_gap(self, a: Fit, b: Fit) -> F64 {
  var widest = 0.0
  for line in site.all_lines(@corner_count) {
    widest = max(widest, (a.distance(line) - b.distance(line)).abs())
  }

  widest
}

// How far the rivals are from the best shape on a line's length.
pub fn Shapes.spread(self, line: Line) -> F64 {
  var widest = 0.0
  for fit in @fits {
    widest = max(widest, (fit.distance(line) - @fits[0].distance(line)).abs())
  }

  widest
}

// Whether a tape along this line would stay on the balcony. That's assumed until every corner has
// a place.
pub fn Shapes.stays_on_floor(self, fit: Fit, line: Line) -> Bool {
  if not @is_complete() { return true }
  polygon.stays_on_floor(@floor_of(fit), fit.positions[line.from], fit.positions[line.to])
}
