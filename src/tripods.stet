// Finds the spot on the floor where a new mark would do the most good. Two lines locate a mark, so
// a mark with three acts as one spare reading among their far ends.
import math { tau }
import vectors { vec2 }
import ./fit { Fit, Position }
import ./inspection { Inspection }
import ./outline { extent }
import ./polygon
import ./shape { Shapes }
import ./site { Line, Point }

// A spot for a mark, and three points to measure it from, the nearest first.
pub data Tripod { spot: Position, points: [Point; 3] }

// Only a spot's nearest points are tried, and only about this many spots.
const max_anchors = 7
const spot_count = 40.0

// Or else a crowd of marks would leave out the corners, whose lines are the ones that firm them up.
const max_mark_anchors = 4

// On a long floor, the grid can be too coarse to have a useful spot by a short line. So there's a
// finer one around the line that's in doubt, whose best spot wins if it's worth this many times
// more.
const fine_advantage = 3.0

// A tripod, and how much good it can be counted on to do.
pub data Offer { tripod: Tripod, worth: F64 }

// Returns none if the floor has no free spot from which three points are sure to be seen, short of
// the tripods that `is_done`.
pub fn best_offer(
  shapes: Shapes,
  near: Line,
  worth: fn(Tripod) -> F64,
  is_done: fn(Tripod) -> Bool,
) -> Offer? {
  if not shapes.is_complete() { return none }

  positions = shapes.best().positions
  floor = shapes.floor()
  coarse = best_on(shapes, grid(floor), worth, is_done)
  fine = best_on(
    shapes,
    grid_around(floor, positions[near.from], positions[near.to]),
    worth,
    is_done,
  ) else return coarse
  if coarse is some(it) and fine_advantage * it.worth >= fine.worth { coarse } else { fine }
}

fn best_on(
  shapes: Shapes,
  grid: Grid,
  worth: fn(Tripod) -> F64,
  is_done: fn(Tripod) -> Bool,
) -> Offer? {
  Grid { spots, pitch } = grid
  positions = shapes.best().positions

  // A mark that's already there may have an obstacle beside it, so a new one goes elsewhere.
  free = spots.filter(
    spot => shapes.placed.all(point => (positions[point] - spot).length() > pitch / 2.0)
  )
  hopes = free
    .flat_map(spot => at_spot(shapes, spot))
    .map(tripod => Offer { tripod, worth: worth(tripod) })
  var best: Offer? = none
  for hope in hopes.sorted_by(it => -it.worth) {
    to_beat = best?.worth else -F64.infinity()
    if hope.worth <= to_beat { break }
    if is_done(hope.tripod) { continue }
    if hope.as_worded(shapes, to_beat, worth) is some(offer) { best = offer }
  }

  best
}

// How far the spot is from a point, to the nearest 50 mm, so that nobody takes it for a length to
// enter.
pub fn Tripod.about_mm(self, fit: Fit, point: Point) -> Int {
  50 * extent((fit.positions[point] - @spot).length() / 50.0)
}

// A mark may be this far from each distance that's asked for: half for the rounding, and half for
// the chalk.
const leeway_mm = 50.0

// Whether a mark is about where a request for this tripod would lead.
pub fn Tripod.leads_to(self, mark: Point, fit: Fit) -> Bool {
  @points.all(point => {
    mm = (fit.positions[point] - fit.positions[mark]).length()
    (mm - F64(@about_mm(fit, point))).abs() <= leeway_mm
  })
}

// If the distances fit a spot that's further off than this, nothing says which is meant.
const max_stray_mm = 500.0

// Any spot is a little worse off to one side, so it only counts against a request if it's left with
// less than this share of its worth.
const kept_share = 0.5

// The installer has only the distances to go by, so a request is as good as the worst spot that
// they fit. Returns none if that's no better than `to_beat`, or if one of them is somewhere else
// or can't see all its points.
fn Offer.as_worded(self, shapes: Shapes, to_beat: F64, worth: fn(Tripod) -> F64) -> Offer? {
  fit = shapes.best()
  floor = shapes.floor()
  spots = @tripod.spots_alike(fit).filter(spot => polygon.contains(floor, spot))
  if spots.any(spot => (spot - @tripod.spot).length() > max_stray_mm) { return none }

  var least = @worth
  for spot in spots {
    least = min(least, worth(Tripod { ..@tripod, spot }) / kept_share)
    if least <= to_beat { return none }
  }

  is_clear = spots.all(
    spot => @tripod.points.all(point => stays_wholly_on_floor(floor, spot, fit.positions[point]))
  )
  if is_clear { Offer { ..self, worth: least } } else { none }
}

// The slack is only for the last bits of a float, so a line that shaves a corner isn't clear. A
// mark that's chalked at the very edge may be fitted just beyond it.
fn stays_wholly_on_floor(floor: [Position], spot: Position, target: Position) -> Bool {
  polygon.stays_on_floor(floor, spot, polygon.nearest_inside(floor, target), slack: 0.001)
}

// The spots that are within the leeway of all three distances, a few centimeters apart.
fn Tripod.spots_alike(self, fit: Fit) -> List<Position> {
  ties = @points.map(point => (fit.positions[point], F64(@about_mm(fit, point))))
  ((center, nearest), pitch) = (ties[0], leeway_mm / 2.0)
  var spots = List<Position>(), angle = 0.0
  while angle < tau {
    way = vec2(angle.cos(), angle.sin())
    for ring in -2..=2 {
      spot = center + way.scale(nearest + F64(ring) * pitch)
      if ties[1..].all(((end, mm)) => ((end - spot).length() - mm).abs() <= leeway_mm) {
        spots.push(spot)
      }
    }

    angle += pitch / (nearest + leeway_mm)
  }

  spots
}

// The ways to tie a mark at this spot.
pub fn at_spot(shapes: Shapes, spot: Position) -> List<Tripod> {
  positions = shapes.best().positions
  visible =
    shapes.placed.filter(point => stays_wholly_on_floor(shapes.floor(), spot, positions[point]))
  nearest = visible.sorted_by(point => (positions[point] - spot).length())
  marks = nearest.filter(point => point >= shapes.corner_count)
  near_marks = marks.first_items(max_mark_anchors)
  tried = nearest.filter(point => point < shapes.corner_count or near_marks.has(point))
  anchors = tried.first_items(max_anchors)
  var found = List<Tripod>()
  for i, c in anchors {
    for j, b in anchors[..i] {
      for a in anchors[..j] { found.push(Tripod { spot, points: [a, b, c] }) }
    }
  }

  found
}

// How much the mark would firm up the sides and angles that are in doubt.
pub fn Tripod.gain(self, inspection: Inspection) -> F64 {
  toward =
    @points.map(point => (inspection.precision.fit.positions[point] - @spot).normalize_or_zero())

  // One mix of the three lengths doesn't depend on where the mark is, unless they're all parallel.
  weights = [toward[1].cross(toward[2]), toward[2].cross(toward[0]), toward[0].cross(toward[1])]
  norm = weights.sum(weight => weight * weight).sqrt()
  if norm < 0.01 { return 0.0 }
  inspection.gain(List.filled_by(3, i => (@points[i], toward[i].scale(weights[i] / norm))))
}

// How well the mark would tell the other shapes from the first.
pub fn Tripod.telling(self, shapes: Shapes) -> F64 {
  shapes.fits[1..].sum(rival => @misfit(shapes.fits[0], rival))
}

// If `truth` is the true shape, how far the mark's lengths would be from fitting `rival`.
fn Tripod.misfit(self, truth: Fit, rival: Fit) -> F64 {
  ties = @points.map(point => (point, (truth.positions[point] - @spot).length()))
  misses = shape.spots(rival, ties)
    .map(spot => ties.sum(((point, mm)) => ((rival.positions[point] - spot).length() - mm).abs()))
  misses.min_by(miss => miss) else panic("two ties give a spot")
}

// Evenly spaced spots on the floor, and the distance between them.
data Grid { spots: List<Position>, pitch: F64 }

fn grid(floor: [Position]) -> Grid {
  var low = floor[0], high = floor[0]
  for corner in floor { (low, high) = (low.min(corner), high.max(corner)) }

  steps = 60
  by_area = (polygon.signed_area(floor).abs() / spot_count).sqrt()
  pitch = max(by_area, (high - low).max_abs_component() / F64(steps))
  var spots = List<Position>()
  for row in 0..steps {
    for column in 0..steps {
      spot = low + vec2(F64(column) + 0.5, F64(row) + 0.5).scale(pitch)
      if spot.x < high.x and spot.y < high.y and polygon.contains(floor, spot) { spots.push(spot) }
    }
  }

  Grid { spots, pitch }
}

// Three rows of three spots on each side of a line, less those that are off the floor.
fn grid_around(floor: [Position], from: Position, to: Position) -> Grid {
  step = (to - from).scale(0.25)
  var spots = List<Position>()
  for along in [1.0, 2.0, 3.0] {
    for out in [-2.5, -1.5, -0.5, 0.5, 1.5, 2.5] {
      spot = from + step.scale(along) + step.perpendicular().scale(out)
      if polygon.contains(floor, spot) { spots.push(spot) }
    }
  }

  Grid { spots, pitch: step.length() }
}
