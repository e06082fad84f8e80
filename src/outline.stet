// An outline whose every side is confirmed. It's the only kind that an order can hold.
import server/store

pub type Degrees = Decimal(2)

// The first corner is at (0, 0), and the first side runs along the x axis. As seen from above, the
// y axis is a quarter turn counterclockwise from that.
pub data Corner { x_mm: Int, y_mm: Int, angle: Degrees }

// A fitted length. No chain of readings can reach the limit.
pub type Extent = Int where 0 <= it <= 100_000_000

// `length_mm` is what all the readings give together, and `measured_mm` is the side's own reading.
// `check_mm` is what the readings give without that one. For a side that couldn't be measured, it's
// what they give without the one that moves it most. It's none if they can't say precisely.
pub data Side { length_mm: Extent, measured_mm: Extent?, check_mm: Extent? }

pub fn Side.is_confirmed(self, tolerance: Int) -> Bool {
  check = @check_mm else return false
  if @measured_mm is some(measured) and (measured - check).abs() > tolerance { return false }
  (@length_mm - check).abs() <= tolerance
}

// Side i goes from corner i to the next one.
pub type Outline {
  pub readonly corners: List<Corner>,
  pub readonly sides: List<Side>,
  pub readonly tolerance: Int,
}
  claim @sides.size == @corners.size
  claim every side in @sides {
    side.check_mm is some(check)
      and -@tolerance <= side.length_mm - check <= @tolerance
      and -@tolerance <= (side.measured_mm else check) - check <= @tolerance
  }

pub Outline is store.Row
pub Outline is Equal

pub fn Outline.if_confirmed(
  take corners: List<Corner>,
  take sides: List<Side>,
  tolerance: Int,
) -> Outline? {
  require sides.size == corners.size, tolerance >= 0
  claim (result is not none) == (old sides).all(side => side.is_confirmed(tolerance))
  claim if result is some(outline) {
    outline.corners == old corners and outline.sides == old sides and outline.tolerance == tolerance
  }

  if not sides.all(side => side.is_confirmed(tolerance)) { return none }
  Outline { corners, sides, tolerance }
}

expect Side { length_mm: 1001, measured_mm: 1000, check_mm: 1005 }.is_confirmed(5)
expect not Side { length_mm: 1001, measured_mm: 1000, check_mm: 1006 }.is_confirmed(5)
expect not Side { length_mm: 1000, measured_mm: 1000, check_mm: none }.is_confirmed(5)
expect not Side { length_mm: 1000, measured_mm: none, check_mm: 994 }.is_confirmed(5)
