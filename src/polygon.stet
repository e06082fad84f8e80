// Plane geometry on an outline, which is its corners' positions in order.
import ./fit { Position }

fn next(corners: [Position], i: Size) -> Position { corners[(i + 1) % corners.size] }

fn are_split_by(a: Position, b: Position, from: Position, to: Position) -> Bool {
  (to - from).cross(a - from) * (to - from).cross(b - from) < 0.0
}

pub fn crosses_itself(corners: [Position]) -> Bool {
  for i, a in corners {
    for j, c in corners[..i] {
      (b, d) = (next(corners, i), next(corners, j))
      if are_split_by(a, b, c, d) and are_split_by(c, d, a, b) { return true }
    }
  }

  false
}

// Positive if the corners go counterclockwise.
pub fn signed_area(corners: [Position]) -> F64 {
  var twice = 0.0
  for i, corner in corners { twice += corner.cross(next(corners, i)) }
  twice / 2.0
}

// The angle on the floor's side of a corner, in degrees. It's over 180 where the corner juts into
// the floor.
pub fn interior_angle(corners: [Position], i: Size) -> F64 {
  arriving = corners[i] - corners[(i + corners.size - 1) % corners.size]
  leaving = next(corners, i) - corners[i]
  left_turn = arriving.cross(leaving).atan2(arriving.dot(leaving)).to_degrees()
  if signed_area(corners) > 0.0 { 180.0 - left_turn } else { 180.0 + left_turn }
}

pub fn contains(corners: [Position], point: Position) -> Bool {
  var is_inside = false
  for i, a in corners {
    b = next(corners, i)
    if (a.y > point.y) != (b.y > point.y) and ((b - a).cross(point - a) > 0.0) == (b.y > a.y) {
      is_inside = not is_inside
    }
  }

  is_inside
}

// Whether the line between two spots stays inside. It's only sampled, so it can miss a thin notch.
pub fn holds_line(corners: [Position], from: Position, to: Position) -> Bool {
  for step in 1..16 {
    if not contains(corners, from.mix(to, F64(step) / 16.0)) { return false }
  }

  true
}
