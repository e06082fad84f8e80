// Balconies as they really are, which the service never gets to see.
import math { tau }
import vectors { vec2 }
import /src/fit { Position }
import /src/polygon
import /src/samples { at, curved, l_shaped, skewed }
import /src/site { Point }
import /src/worksheet { Anchor }

pub type Plan =
  | triangle
  | quadrilateral
  | narrow
  | bay
  | straight_corner
  | l_shape
  | u_shape
  | column
  | curve

pub fn corners_of(plan: Plan) -> List<Position> {
  match plan {
    :triangle => at([(0, 0), (3000, 0), (400, 2200)])
    :quadrilateral => skewed()
    :narrow => at([(0, 0), (9000, 0), (9000, 1000), (0, 1000)])
    :bay => at([(0, 0), (4200, 0), (4200, 900), (3300, 1700), (900, 1700), (0, 900)])
    :straight_corner => at([(0, 0), (2000, 0), (4000, 0), (4000, 1600), (0, 1600)])
    :l_shape => l_shaped()
    :u_shape => at([
      (0, 0),
      (7000, 0),
      (7000, 4000),
      (5700, 4000),
      (5700, 1300),
      (1300, 1300),
      (1300, 4000),
      (0, 4000),
    ])
    :column => at([
      (0, 0),
      (4000, 0),
      (4000, 1800),
      (2300, 1800),
      (2300, 1500),
      (1900, 1500),
      (1900, 1800),
      (0, 1800),
    ])
    :curve => curved(10)
  }
}

// `points` has the corners and then the marks. `swapped` is a corner that traded names with the
// next one.
pub data Balcony { points: List<Position>, corner_count: Size, swapped: Point? = none }

pub fn Balcony.new(corners: [Position]) -> Balcony {
  Balcony { points: copy corners, corner_count: corners.size }
}

pub fn Balcony.swap_names(edit self, corner: Point) {
  @points.swap(corner, (corner + 1) % @corner_count)
  @swapped = corner
}

pub fn Balcony.floor(self) -> List<Position> {
  var floor = copy @points[..@corner_count]
  if @swapped is some(corner) { floor.swap(corner, (corner + 1) % floor.size) }
  floor
}

// No side cuts the line, however near its end, and so its middle tells whether it's on the floor.
pub fn Balcony.is_clear(self, from: Position, to: Position) -> Bool {
  (floor, way) = (@floor(), to - from)
  for i, corner in floor {
    side = floor[(i + 1) % floor.size] - corner
    along_line = (corner - from).cross(side) / way.cross(side)
    along_side = (corner - from).cross(way) / way.cross(side)
    if 1e-9 < along_line < 1.0 - 1e-9 and 0.0 <= along_side <= 1.0 { return false }
  }

  polygon.contains(floor, from.mix(to, 0.5))
}

// The spots on the floor whose distances round to those in a request, every centimeter or so.
pub fn Balcony.spots_for(self, anchors: [Anchor]) -> List<Position> {
  (floor, about) = (@floor(), anchors.map(it => F64(it.about_mm else panic("it says where"))))
  var spots = List<Position>()
  for off in [0.0, -12.0, 12.0, -24.0, 24.0] {
    reach = about[0] + off
    var angle = 0.0
    while reach > 0.0 and angle < tau {
      spot = @points[anchors[0].point] + vec2(angle.cos(), angle.sin()).scale(reach)
      fits = every i, anchor in anchors {
        ((@points[anchor.point] - spot).length() - about[i]).abs() <= 25.0
      }

      if fits and polygon.contains(floor, spot) { spots.push(spot) }
      angle += 10.0 / reach
    }
  }

  spots
}
