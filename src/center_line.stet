// A railing's center line, which runs parallel to its side of the slab, on the floor's side.
import ./outline { Degrees, Outline }

// How many millimeters a center line stands in from the slab's edge.
pub type Inset = Int where 0 <= it <= 500

// The ends are measured along the edge from the side's first corner, so either may be off the side.
pub data CenterLine { start_mm: Int, end_mm: Int }

// Returns none if the line misses a wall that it should end at. `is_wall` has an entry for each
// side.
pub fn along(outline: Outline, is_wall: [Bool], side: Size, inset: Inset) -> CenterLine? {
  require is_wall.size == outline.sides.size, side < is_wall.size
  claim if inset == 0 {
    result is some(line) and line.start_mm == 0 and line.end_mm == outline.sides[side].length_mm
  }

  (before, after) = ((side + is_wall.size - 1) % is_wall.size, (side + 1) % is_wall.size)
  wall_before = if is_wall[before] { some(outline.sides[before].length_mm) } else { none }
  wall_after = if is_wall[after] { some(outline.sides[after].length_mm) } else { none }
  CenterLine {
    start_mm: try short_of(outline.corners[side].angle, wall_before, inset),
    end_mm: outline.sides[side].length_mm
      - try short_of(outline.corners[after].angle, wall_after, inset),
  }
}

// How far short of a corner the line stops, which is negative if it runs past. It stops at the wall
// there, if `wall_mm` gives the length of one, and otherwise at the next center line.
fn short_of(angle: Degrees, wall_mm: outline.Extent?, inset: Inset) -> Int? {
  if inset == 0 { return 0 }

  radians = (F64(angle.units) / 100.0).to_radians()
  wall = wall_mm else return whole(F64(inset) / (radians / 2.0).tan())
  if angle >= 180 or whole(F64(inset) / radians.sin()) > wall { return none }
  whole(F64(inset) / radians.tan())
}

fn whole(mm: F64) -> Int {
  mm.round().to_int() else panic("an outline with an inset has no needle of a corner")
}
