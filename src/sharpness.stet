// A triangle that's nearly flat fixes its angles so loosely that rounding alone can straighten a
// curve, and leave a needle of a corner at its end. So this asks how sure a crossed outline is.
import ./cholesky { dot }
import ./fit { Fit }
import ./inspection
import ./polygon
import ./precision { Precision, Quantity }
import ./shape { Shapes }
import ./site { Line }

// The angles of one fit that may truly be on either side of the limit for a sharp corner.
pub type LooseAngles { precision: Precision, angles: List<Quantity> }

// Returns none if none of the outlines owes its fault to loose angles.
pub fn loose_angles(crossed: Shapes, tolerance: F64) -> LooseAngles? {
  for fit in crossed.fits {
    if loose_in(crossed, fit, tolerance) is some(loose) { return loose }
  }

  none
}

fn loose_in(crossed: Shapes, fit: Fit, tolerance: F64) -> LooseAngles? {
  (precision, corners) = (Precision(fit, crossed.lengths), crossed.floor_of(fit))
  var angles = List<Quantity>()
  for i in 0..corners.size {
    angle = precision.quantity(inspection.swing(corners, i, arm: 1.0))
    play = (tolerance * dot(angle, angle).sqrt()).to_degrees()
    if play > polygon.degrees_from_limit(corners, i) {
      angles.push(angle)
    } else if polygon.is_sharp(corners, i) {
      return none
    }
  }

  if angles.is_empty() { none } else { LooseAngles { precision, angles } }
}

// How much good a reading of this line would do, on the scale of `Inspection.gain`.
pub fn LooseAngles.gain(self, line: Line) -> F64 {
  added = @precision.quantity(@precision.fit.stretch(line))
  @angles.sum(angle => {
    (variance, shared) = (dot(angle, angle), dot(angle, added))
    -(1.0 - shared * shared / (variance * (1.0 + dot(added, added)))).ln()
  })
}
