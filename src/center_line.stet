// A railing's center line, which runs parallel to its side of the slab, on the floor's side.
import vectors { vec2 }
import ./fit { Position }
import ./outline { Degrees, Outline, whole_mm }
import ./polygon
import ./site { Direction }

// How many millimeters a center line stands in from the slab's edge.
pub type Inset = Int where 0 <= it <= 500

// The ends are measured along the edge from the side's first corner, so either may be off the side.
pub data CenterLine { start_mm: Int, end_mm: Int }

// Returns none if the line misses a wall that it should end at. `is_wall` has an entry for each
// side.
pub fn along(outline: Outline, is_wall: [Bool], side: Size, inset: Inset) -> CenterLine? {
  require is_wall.size == outline.sides.size, side < is_wall.size
  claim if inset == 0 {
    result is some(line) and line.start_mm == 0 and line.end_mm == outline.sides[side].length_mm
  }

  next = (side + 1) % is_wall.size
  CenterLine {
    start_mm: try short_of(outline, side, wall_before(is_wall, side), inset),
    end_mm: outline.sides[side].length_mm
      - try short_of(outline, next, wall_after(is_wall, side), inset),
  }
}

// The side that comes before this one, if that's a wall.
pub fn wall_before(is_wall: [Bool], side: Size) -> Size? {
  require side < is_wall.size

  before = if side == 0 { is_wall.size - 1 } else { side - 1 }
  if is_wall[before] { before } else { none }
}

pub fn wall_after(is_wall: [Bool], side: Size) -> Size? {
  require side < is_wall.size

  after = if side == is_wall.size - 1 { 0 } else { side + 1 }
  if is_wall[after] { after } else { none }
}

// How far short of a corner the line stops, which is negative if it runs past. It stops at the wall
// there, if there is one, and otherwise at the next center line.
fn short_of(outline: Outline, corner: Size, wall: Size?, inset: Inset) -> Int? {
  if inset == 0 { return 0 }

  angle = outline.corners[corner].angle
  side = wall else return whole_mm(F64(inset) / (radians(angle) / 2.0).tan())
  wall_mm = outline.sides[side].length_mm
  if angle >= 180 or whole_mm(F64(inset) / radians(angle).sin()) > wall_mm { return none }
  whole_mm(F64(inset) / radians(angle).tan())
}

fn radians(angle: Degrees) -> F64 { (F64(angle.units) / 100.0).to_radians() }

pub type Clash = off_the_floor | near_another_edge

// What's allowed for rounding. It's a hair over 2 mm, so that the last bit of a float doesn't
// decide about a line that's exactly 2 mm out.
const slack_mm = 2.000_001

// What's wrong with where this side's center line runs, if anything.
pub fn CenterLine.clash(
  self,
  outline: Outline,
  direction: Direction,
  is_wall: [Bool],
  side: Size,
  inset: Inset,
) -> Clash? {
  require is_wall.size == outline.sides.size, side < is_wall.size
  claim if inset == 0 { result is none }

  if inset == 0 { return none }

  floor = outline.corners.map(corner => vec2(F64(corner.x_mm), F64(corner.y_mm)))
  ahead = heading(outline, floor, direction, side)
  inward = ahead.perpendicular().scale(F64(inset) * handedness(direction))

  // Each end is set out from its own corner, since the corners and the length are rounded apart.
  past_end = @end_mm - outline.sides[side].length_mm
  from = floor[side] + ahead.scale(F64(@start_mm)) + inward
  to = floor[(side + 1) % floor.size] + ahead.scale(F64(past_end)) + inward
  if not polygon.stays_on_floor(floor, from, to, slack_mm) { return :off_the_floor }

  for other, is_other_wall in is_wall {
    if other == side or is_other_wall { continue }
    if polygon.clearance(floor, other, from, to) < F64(inset) - slack_mm {
      return :near_another_edge
    }
  }

  none
}

// 1 if the floor is on the left of each side, and -1 if it's on the right.
fn handedness(direction: Direction) -> F64 {
  if direction is :counterclockwise { 1.0 } else { -1.0 }
}

// Rounding its corners swings a side this long about as much as rounding a few angles does.
const steady_mm = 3_000

// Which way a side points, as a unit vector. A short side's corners are too coarse for that, so
// it's turned from the side before. The first side runs along the x axis.
fn heading(outline: Outline, floor: [Position], direction: Direction, side: Size) -> Position {
  var ahead = vec2(1.0, 0.0)
  for i in 1..=side {
    ahead = if outline.sides[i].length_mm >= steady_mm {
      (floor[(i + 1) % floor.size] - floor[i]).normalize() else panic("a long side's ends differ")
    } else {
      left = radians(180 - outline.corners[i].angle) * handedness(direction)
      ahead.rotate(vec2(left.cos(), left.sin()))
    }
  }

  ahead
}
