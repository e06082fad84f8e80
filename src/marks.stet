// Finds the spot on the floor where a new mark would do the most good. Two lines locate a mark, so
// a mark with three acts as one spare reading among their far ends.
import vectors { vec2 }
import ./fit { Fit, Gradient, Position }
import ./inspection { Inspection }
import ./polygon
import ./shape { Shapes }
import ./site { Point }

// A spot for a mark, and three points to measure it from.
pub data Tripod { spot: Position, points: [Point; 3] }

// Only a spot's nearest points are tried, and only about this many spots.
const max_anchors = 7
const spot_count = 40.0

// Returns none if the floor has no free spot from which three points can be seen.
pub fn best_tripod(shapes: Shapes, worth: fn(Tripod) -> F64) -> Tripod? {
  if not shapes.is_complete() { return none }

  positions = shapes.best().positions
  (spots, pitch) = grid(positions[..shapes.corner_count])

  // A mark that's already there may have an obstacle beside it, so a new one goes elsewhere.
  free = spots.filter(
    spot => shapes.placed.all(point => (positions[point] - spot).length() > pitch / 2.0)
  )
  free.flat_map(spot => tripods(shapes, spot)).max_by(tripod => worth(tripod))
}

// The ways to tie a mark at this spot.
pub fn tripods(shapes: Shapes, spot: Position) -> List<Tripod> {
  positions = shapes.best().positions
  visible = shapes.placed.filter(
    point => polygon.holds_line(positions[..shapes.corner_count], spot, positions[point])
  )
  nearest = visible.sorted_by(point => (positions[point] - spot).length())
  anchors = nearest.first_items(max_anchors)
  var found = List<Tripod>()
  for i, c in anchors {
    for j, b in anchors[..i] {
      for a in anchors[..j] { found.push(Tripod { spot, points: [a, b, c] }) }
    }
  }

  found
}

// How much the mark would firm up the sides and angles that are in doubt.
pub fn Tripod.gain(self, inspection: Inspection) -> F64 {
  toward =
    @points.map(point => (inspection.precision.fit.positions[point] - @spot).normalize_or_zero())

  // One mix of the three lengths doesn't depend on where the mark is, unless they're all parallel.
  weights = [toward[1].cross(toward[2]), toward[2].cross(toward[0]), toward[0].cross(toward[1])]
  norm = weights.sum(weight => weight * weight).sqrt()
  if norm < 0.01 { return 0.0 }
  inspection.gain(List.filled_by(3, i => (@points[i], toward[i].scale(weights[i] / norm))))
}

// If `truth` is the true shape, how far the mark's lengths would be from fitting `rival`.
pub fn Tripod.misfit(self, truth: Fit, rival: Fit) -> F64 {
  ties = @points.map(point => (point, (truth.positions[point] - @spot).length()))
  misses = shape.spots(rival, ties)
    .map(spot => ties.sum(((point, mm)) => ((rival.positions[point] - spot).length() - mm).abs()))
  misses.min_by(miss => miss) else panic("two ties give a spot")
}

// Evenly spaced spots on the floor, and the distance between them.
fn grid(floor: [Position]) -> (List<Position>, F64) {
  var low = floor[0], high = floor[0]
  for corner in floor { (low, high) = (low.min(corner), high.max(corner)) }

  steps = 60
  by_area = (polygon.signed_area(floor).abs() / spot_count).sqrt()
  pitch = max(by_area, (high - low).max_abs_component() / F64(steps))
  var spots = List<Position>()
  for row in 0..steps {
    for column in 0..steps {
      spot = low + vec2(F64(column) + 0.5, F64(row) + 0.5).scale(pitch)
      if spot.x < high.x and spot.y < high.y and polygon.contains(floor, spot) { spots.push(spot) }
    }
  }

  (spots, pitch)
}
