// Checks each side and angle of a fixed shape against readings other than its own.
import ./fit { Fit, Gradient, Position }
import ./folds
import ./network { Network }
import ./notebook { Length }
import ./outline { Corner, Extent, Outline, Side, extent, whole_mm }
import ./polygon
import ./precision { Precision, Quantity }
import ./shape { Shapes }
import ./site { Direction, Line }

// A check counts if it's at most 8 times as uncertain as one reading. A looser one could agree with
// a wrong reading by luck.
const firm_variance = 64.0

// A side with no reading is cut to what the others give for it, so that has to be better still.
const derived_variance = 9.0

// A check this precise can only be out of tolerance if the readings conflict (see `has_conflict`).
const decisive_variance = 3.0

// An angle is judged by how far it swings the end of its shorter side, or a point this far out.
// Leaving out any one reading, that has to be at most 4 times as uncertain as a reading is.
const swing_variance = 16.0
const longest_arm = 2_000.0

// A side or an angle that leans too hard on one reading, which is `Precision.rows[row]`. Without
// that reading it has `variance`, which is over `goal`. `side` is where it is.
pub data Doubt {
  gradient: Gradient,
  quantity: Quantity,
  row: Size,
  variance: F64,
  goal: F64,
  side: Line,
}

// `doubts` has the worst first. Once there are none, `rival` is any outline that a single mistake
// could be hiding.
pub data Inspection { precision: Precision, sides: List<Side>, doubts: List<Doubt>, rival: Fit? }

// If the side has a reading among these lengths, then that's the one that it's held to, and its
// check comes from refitting all the others. If it has none, its check leaves out some other one.
pub spec fn is_independent(side: Side, line: Line, fit: Fit, lengths: List<Length>) -> Bool {
  opaque
  own = side.measured_mm
    else return (every length in lengths { length.line != line })
      and (side.check_mm is none or any length in lengths {
        side.check_mm == length_without(line, length.line, fit, lengths)
      })

  (any length in lengths { length.line == line and length.mm == own })
    and (side.check_mm is none or side.check_mm == length_without(line, line, fit, lengths))
}

pub fn inspect(shapes: Shapes, network: Network, tolerance: Int) -> Inspection {
  claim result.sides.size == network.corner_count and identical(result.precision.fit, shapes.best())
  claim every i, line in site.sides(network.corner_count) {
    is_independent(result.sides[i], line, shapes.best(), shapes.lengths)
  }

  precision = Precision(shapes.best(), shapes.lengths)
  fitted = Network { ..network, lengths: shapes.lengths }
  lines = site.sides(network.corner_count)
  var sides = List<Side>(), doubts = List<Doubt>()
  for i, line in lines {
    invariant sides.size == i
    invariant every j in 0..i {
      is_independent(sides[j], lines[j], precision.fit, shapes.lengths)
    }

    stretch = precision.fit.stretch(line)
    side = checked_side(precision, shapes.lengths, line, precision.quantity(stretch))
    is_missed = side.check_mm is not none and not side.is_confirmed(tolerance)
    goal = if is_missed { decisive_variance } else { variance_limit(side.measured_mm is not none) }
    sides.push(side)
    doubts.append(doubts_about(precision, stretch, goal, line))

    arriving = lines[(i + lines.size - 1) % lines.size]
    shorter = if precision.fit.distance(arriving) < precision.fit.distance(line) {
      arriving
    } else {
      line
    }

    arm = min(precision.fit.distance(shorter), longest_arm)
    swing = swing(shapes.floor(), i, arm)
    doubts.append(doubts_about(precision, swing, swing_variance, shorter))
  }

  doubts.sort_by(doubt => -doubt.variance / doubt.goal)
  rival = if doubts.is_empty() { folds.find_rival(shapes, fitted) } else { none }
  Inspection { precision, sides, doubts, rival }
}

// The worst doubts are enough to choose one line by.
const max_weighed = 24

// How much good a new reading with this gradient would do. It adds up the logarithms of the factors
// by which that would shrink each doubt.
pub fn Inspection.gain(self, gradient: Gradient) -> F64 {
  added = @precision.quantity(gradient)
  @doubts.first_items(max_weighed).sum(doubt => {
    row = @precision.rows[doubt.row]
    shared = row.covariance_without(doubt.quantity, added)
    after = doubt.variance - shared * shared / (1.0 + row.variance_without(added))
    (doubt.variance / max(after, doubt.goal / 2.0)).ln()
  })
}

pub fn Inspection.line_gain(self, line: Line) -> F64 { @gain(@precision.fit.stretch(line)) }

// A line is worth asking for by itself if it takes about a fifth off the variances that are in
// doubt.
pub const least_gain = 0.2

// New readings move the points a little, so they may do this much more good than they seem to.
const benefit_of_doubt = 1.25

// Whether all these readings together might leave no doubt. Only their lines matter.
pub fn Inspection.may_be_settled_by(self, added: [Length]) -> Bool {
  fuller = Precision(@precision.fit, @precision.rows.map(row => row.length) + added)
  @doubts.all(doubt => {
    after = fuller.rows[doubt.row].variance_without(fuller.quantity(doubt.gradient))
    benefit_of_doubt * (doubt.variance - after) >= doubt.variance - doubt.goal
  })
}

// Whether the readings give this line's length as firmly as a check has to, with any one left out.
pub fn is_checked(precision: Precision, line: Line) -> Bool {
  quantity = precision.quantity(precision.fit.stretch(line))
  precision.rows.all(row => row.variance_without(quantity) <= firm_variance)
}

fn variance_limit(is_measured: Bool) -> F64 {
  if is_measured { firm_variance } else { derived_variance }
}

fn checked_side(
  precision: Precision,
  lengths: List<Length>,
  line: Line,
  quantity: Quantity,
) -> Side {
  proved require precision.is_of(lengths)
  claim is_independent(result, line, precision.fit, lengths)

  own = precision.rows.first_where(row => row.length.line == line)
  left_out = own
    else precision.rows.max_by(row => row.shift_without(quantity).abs())
    else panic("a fixed shape has readings")

  is_firm =
    precision.rows.all(row => row.variance_without(quantity) <= variance_limit(own is not none))
  Side {
    length_mm: extent(precision.fit.distance(line)),
    measured_mm: own.map(row => Extent(row.length.mm)),
    check_mm: if is_firm {
      length_without(line, left_out.length.line, precision.fit, lengths)
    } else {
      none
    },
  }
}

// How long a line comes out when `fit` is refined to all of `readings` but one.
fn length_without(line: Line, left_out: Line, fit: Fit, readings: List<Length>) -> Extent? {
  claim before Fit.refined(_, lengths) {
    (every length in lengths { length.line != left_out })
      and every length in readings { length.line == left_out or lengths.has(length) }
  }

  // `fit` itself has seen that reading, so the answer has to come from the refit.
  claim any Fit.refined(_, _) returned refit { result == extent(refit.distance(line)) }

  extent(fit.refined(readings.filter(length => length.line != left_out)).distance(line))
}

fn doubts_about(precision: Precision, gradient: Gradient, goal: F64, side: Line) -> List<Doubt> {
  quantity = precision.quantity(gradient)
  var doubts = List<Doubt>()
  for row, reading in precision.rows {
    variance = reading.variance_without(quantity)
    if variance > goal {
      doubts.push(Doubt { gradient, quantity, row, variance, goal, side })
    }
  }

  doubts
}

// The gradient of a corner's angle, scaled to millimeters at the end of an arm.
pub fn swing(corners: [Position], i: Size, arm: F64) -> Gradient {
  (before, after) = ((i + corners.size - 1) % corners.size, (i + 1) % corners.size)
  (back, ahead) = (corners[before] - corners[i], corners[after] - corners[i])
  at_before = back.perpendicular().scale(-arm / max(back.length_squared(), 1.0))
  at_after = ahead.perpendicular().scale(arm / max(ahead.length_squared(), 1.0))
  [(before, at_before), (after, at_after), (i, -(at_before + at_after))]
}

// Returns none unless every side is confirmed, and no side, angle or fold rests on a single
// reading.
pub fn Inspection.outline(self, direction: Direction, tolerance: Int) -> Outline? {
  claim if result is some(outline) { outline.sides == @sides and outline.tolerance == tolerance }
  claim if result is some(outline) { outline.holds_together(direction) }
  claim if result is some(outline) {
    outline.corners == corners(@precision.fit, @sides.size, direction)
  }

  if not @doubts.is_empty() or @rival is not none { return none }

  made =
    try Outline.if_confirmed(corners(@precision.fit, @sides.size, direction), @sides, tolerance)
  if not made.holds_together(direction) { panic("the sides, corners and angles come from one fit") }
  made
}

pub fn corners(fit: Fit, corner_count: Size, direction: Direction) -> List<Corner> {
  claim result.size == corner_count
  claim every i, corner in result {
    corner.angle == polygon.shown_angle(fit.positions[..corner_count], i)
  }

  positions = fit.floor(corner_count)
  axis = fit.direction(Line.between(0, 1))
  is_mirrored = (polygon.signed_area(positions) > 0.0) != (direction is :counterclockwise)
  List.filled_by(corner_count, i => {
    offset = positions[i] - positions[0]
    y = if is_mirrored { -axis.cross(offset) } else { axis.cross(offset) }
    angle = polygon.shown_angle(positions, i)
    Corner { x_mm: whole_mm(axis.dot(offset)), y_mm: whole_mm(y), angle }
  })
}
