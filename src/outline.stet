// An outline whose every side is confirmed. It's the only kind that an order can hold.
import vectors { vec2 }
import server/store
import ./fit { Position }
import ./site { Direction }

pub type Degrees = Decimal(2)

// The first corner is at (0, 0), and the first side runs along the x axis. As seen from above, the
// y axis is a quarter turn counterclockwise from that.
pub data Corner { x_mm: Int, y_mm: Int, angle: Degrees }

// A fitted length. No chain of readings can reach the limit.
pub type Extent = Int where 0 <= it <= 100_000_000

pub fn whole_mm(mm: F64) -> Int {
  mm.round().to_int() else panic("a distance on a floor is finite")
}

pub fn extent(mm: F64) -> Extent {
  Extent.of(whole_mm(mm)) else panic("a fit stays near its lengths")
}

// `length_mm` is what all the readings give together, and `measured_mm` is the side's own reading.
// `check_mm` is what the readings give without that one. For a side that couldn't be measured, it's
// what they give without the one that moves it most. It's none if they can't say precisely.
pub data Side { length_mm: Extent, measured_mm: Extent?, check_mm: Extent? }

pub fn Side.is_confirmed(self, tolerance: Int) -> Bool {
  check = @check_mm else return false
  if @measured_mm is some(measured) and (measured - check).abs() > tolerance { return false }
  (@length_mm - check).abs() <= tolerance
}

// Side i goes from corner i to the next one.
pub type Outline {
  pub readonly corners: List<Corner>,
  pub readonly sides: List<Side>,
  pub readonly tolerance: Int,
}
  claim @sides.size == @corners.size
  claim every side in @sides {
    side.check_mm is some(check)
      and -@tolerance <= side.length_mm - check <= @tolerance
      and -@tolerance <= (side.measured_mm else check) - check <= @tolerance
  }

pub Outline is store.Row
pub Outline is Equal

pub fn Outline.if_confirmed(
  take corners: List<Corner>,
  take sides: List<Side>,
  tolerance: Int,
) -> Outline? {
  require sides.size == corners.size, tolerance >= 0
  claim (result is not none) == (old sides).all(side => side.is_confirmed(tolerance))
  claim if result is some(outline) {
    outline.corners == old corners and outline.sides == old sides and outline.tolerance == tolerance
  }

  if not sides.all(side => side.is_confirmed(tolerance)) { return none }
  Outline { corners, sides, tolerance }
}

// Rounding a side's ends and its length to whole millimeters can part them by just under this.
const rounding_mm = 2.0

// Whether the corners are as far apart as the sides are long, and turn by their angles, the way
// that they were named.
pub fn Outline.holds_together(self, direction: Direction) -> Bool {
  count = @corners.size
  every i, corner in @corners {
    (previous, next) = (@corners[(i + count - 1) % count], @corners[(i + 1) % count])
    (corner.way_to(next).length() - F64(@sides[i].length_mm)).abs() <= rounding_mm
      and corner.joins(previous.way_to(corner), corner.way_to(next), direction)
  }
}

fn Corner.way_to(self, other: Corner) -> Position {
  vec2(F64(other.x_mm) - F64(@x_mm), F64(other.y_mm) - F64(@y_mm))
}

// Whether turning the arriving side through this corner points it along the leaving one.
fn Corner.joins(self, arriving: Position, leaving: Position, direction: Direction) -> Bool {
  turn = (180.0 - F64(@angle.units) / 100.0).to_radians()
  left = if direction is :counterclockwise { turn } else { -turn }
  turned = arriving.scale(left.cos()) + arriving.perpendicular().scale(left.sin())

  // Rounding its ends swings a side by more the shorter it is, and the angle is rounded too.
  (a, b) = (arriving.length(), leaving.length())
  slack = 2.0 * rounding_mm * (a + b) + (0.01).to_radians() * a * b
  (turned.scale(b) - leaving.scale(a)).length() <= slack
}

expect Side { length_mm: 1001, measured_mm: 1000, check_mm: 1005 }.is_confirmed(5)
expect not Side { length_mm: 1001, measured_mm: 1000, check_mm: 1006 }.is_confirmed(5)
expect not Side { length_mm: 1000, measured_mm: 1000, check_mm: none }.is_confirmed(5)
expect not Side { length_mm: 1000, measured_mm: none, check_mm: 994 }.is_confirmed(5)
