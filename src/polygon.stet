// Plane geometry on an outline, which is its corners' positions in order.
import ./fit { Position }
import ./outline { Degrees }

fn next(corners: [Position], i: Size) -> Position { corners[(i + 1) % corners.size] }

fn are_split_by(a: Position, b: Position, from: Position, to: Position) -> Bool {
  (to - from).cross(a - from) * (to - from).cross(b - from) < 0.0
}

// Whether the line from a to b crosses the one from c to d.
fn do_cross(a: Position, b: Position, c: Position, d: Position) -> Bool {
  are_split_by(a, b, c, d) and are_split_by(c, d, a, b)
}

// Whether an outline is one that no railing can follow. Corners that are named out of order can
// give a needle of a corner as easily as a crossing, so the rest of the service calls both crossed.
pub fn counts_as_crossed(corners: [Position]) -> Bool {
  crosses_itself(corners) or any i in 0..corners.size { is_sharp(corners, i) }
}

pub fn is_sharp(corners: [Position], i: Size) -> Bool { not (10 <= shown_angle(corners, i) <= 350) }

// How far a corner is from where it starts or stops being sharp.
pub fn degrees_from_limit(corners: [Position], i: Size) -> F64 {
  angle = interior_angle(corners, i)
  (min(angle, 360.0 - angle) - 10.0).abs()
}

// Touching counts too, since ordinary scatter decides whether such an outline crosses.
pub fn crosses_itself(corners: [Position]) -> Bool {
  for i, a in corners {
    for j, c in corners[..i] {
      if do_cross(a, next(corners, i), c, next(corners, j)) { return true }
    }
  }

  any i in 0..corners.size { touches_another_side(corners, i) }
}

const touching_mm = 10.0

// Whether a corner is on a side that isn't one of its own two. At a small step in a wall, it's
// bound to be near the side beyond the step, so that one doesn't count.
fn touches_another_side(corners: [Position], i: Size) -> Bool {
  (count, corner) = (corners.size, corners[i])
  for ahead in 1..(count - 1) {
    (from, to) = (corners[(i + ahead) % count], next(corners, i + ahead))
    is_after_step = ahead == 1 and (from - corner).length() <= 2.0 * touching_mm
    is_before_step = ahead == count - 2 and (to - corner).length() <= 2.0 * touching_mm
    if is_after_step or is_before_step { continue }
    if distance_to_side(corner, from, to) <= touching_mm { return true }
  }

  false
}

fn distance_to_side(spot: Position, from: Position, to: Position) -> F64 {
  (spot - nearest_on_side(spot, from, to)).length()
}

fn nearest_on_side(spot: Position, from: Position, to: Position) -> Position {
  side = to - from
  along = (spot - from).dot(side) / max(side.length_squared(), 1.0)
  from.mix(to, along.clamp(0.0, 1.0))
}

// Positive if the corners go counterclockwise.
pub fn signed_area(corners: [Position]) -> F64 {
  var twice = 0.0
  for i, corner in corners { twice += corner.cross(next(corners, i)) }
  twice / 2.0
}

// The angle on the floor's side of a corner, in degrees. It's over 180 where the corner juts into
// the floor.
pub fn interior_angle(corners: [Position], i: Size) -> F64 {
  arriving = corners[i] - corners[(i + corners.size - 1) % corners.size]
  leaving = next(corners, i) - corners[i]
  left_turn = arriving.cross(leaving).atan2(arriving.dot(leaving)).to_degrees()
  if signed_area(corners) > 0.0 { 180.0 - left_turn } else { 180.0 + left_turn }
}

pub fn shown_angle(corners: [Position], i: Size) -> Degrees {
  Degrees.from_float(interior_angle(corners, i), :half_even) else panic("an angle is finite")
}

pub fn contains(corners: [Position], point: Position) -> Bool {
  var is_inside = false
  for i, a in corners {
    b = next(corners, i)
    if (a.y > point.y) != (b.y > point.y) and ((b - a).cross(point - a) > 0.0) == (b.y > a.y) {
      is_inside = not is_inside
    }
  }

  is_inside
}

// The spot itself if it's inside, and otherwise the nearest one on a side.
pub fn nearest_inside(corners: [Position], spot: Position) -> Position {
  if contains(corners, spot) { return spot }

  on_sides = List.filled_by(corners.size, i => nearest_on_side(spot, corners[i], next(corners, i)))
  on_sides.min_by(it => (it - spot).length_squared()) else panic("an outline has sides")
}

// How near the line between two spots comes to one of the sides.
pub fn clearance(corners: [Position], side: Size, from: Position, to: Position) -> F64 {
  (a, b) = (corners[side], next(corners, side))
  if do_cross(a, b, from, to) { return 0.0 }
  min(
    min(distance_to_side(from, a, b), distance_to_side(to, a, b)),
    min(distance_to_side(a, from, to), distance_to_side(b, from, to)),
  )
}

// A tape may run along a side, which a fit only has to within a millimeter or two.
const tape_slack_mm = 2.0

// Whether all of the line between two spots is inside, or at most `slack` outside.
pub fn stays_on_floor(
  corners: [Position],
  from: Position,
  to: Position,
  slack: F64 = tape_slack_mm,
) -> Bool {
  // Cut where it crosses a side or passes a corner, each piece is wholly inside or wholly outside.
  way = to - from
  var cuts: List<F64> = [0.0, 1.0]
  for i, a in corners {
    b = next(corners, i)
    cuts.push((a - from).dot(way) / way.length_squared())
    if do_cross(a, b, from, to) { cuts.push((a - from).cross(b - a) / way.cross(b - a)) }
  }

  spots = cuts.filter(cut => 0.0 <= cut <= 1.0).sorted_by(cut => cut).map(cut => from.mix(to, cut))
  every i in 1..spots.size {
    contains(corners, spots[i - 1].mix(spots[i], 0.5))
      or is_beside_a_side(corners, spots[i - 1], spots[i], slack)
  }
}

// If both ends of a line are this near to one side, then so is the rest of it.
fn is_beside_a_side(corners: [Position], from: Position, to: Position, slack: F64) -> Bool {
  any i, a in corners {
    b = next(corners, i)
    distance_to_side(from, a, b) <= slack and distance_to_side(to, a, b) <= slack
  }
}
