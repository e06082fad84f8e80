// How well a fit's lengths check one another. A variance here is a multiple of one reading's, so a
// quantity whose variance is 9 is three times as uncertain as a length that's measured directly.
import ./cholesky { Factor, dot }
import ./fit { Fit, Gradient, least_damping }
import ./notebook { Length }

// A quantity in a form where the dot product of two is their covariance.
pub type Quantity = List<F64>

// A redundancy is the share of a reading's error that shows in its residual. It's near 0 for a
// reading that nothing checks.
pub data Row { length: Length, quantity: Quantity, residual: F64, redundancy: F64 }

pub type Precision { pub readonly fit: Fit, pub readonly rows: List<Row>, factor: Factor }

// The damping keeps a redundancy above this, and so does `max` when rounding wouldn't.
const least_redundancy = 1e-12

pub spec fn Precision.is_of(self, lengths: [Length]) -> Bool {
  @rows.size == lengths.size and every i, length in lengths { @rows[i].length == length }
}

pub fn Precision.new(fit: Fit, lengths: [Length]) -> Precision {
  claim result.is_of(lengths) and identical(result.fit, fit)

  factor = Factor(fit.normal_matrix(lengths, least_damping))
  rows = lengths.map(length => {
    quantity = factor.half_solve(fit.coordinates(fit.stretch(length.line)))
    redundancy = max(1.0 - dot(quantity, quantity), least_redundancy)
    Row { length, quantity, residual: fit.residual(length), redundancy }
  })

  Precision { fit, rows, factor }
}

pub fn Precision.quantity(self, gradient: Gradient) -> Quantity {
  @factor.half_solve(@fit.coordinates(gradient))
}

// The covariance that two quantities would have if this reading were left out.
pub fn Row.covariance_without(self, a: Quantity, b: Quantity) -> F64 {
  dot(a, b) + dot(a, @quantity) * dot(b, @quantity) / @redundancy
}

pub fn Row.variance_without(self, quantity: Quantity) -> F64 {
  @covariance_without(quantity, quantity)
}

// How far a quantity would move if this reading were left out.
pub fn Row.shift_without(self, quantity: Quantity) -> F64 {
  dot(quantity, @quantity) * @residual / @redundancy
}

// A reading's residual, scaled so that honest readings all scatter as widely as a tape does. It
// can't exceed the whole fit's misfit, which matters where it would be a ratio of two tiny numbers.
pub fn Precision.surprise(self, row: Row) -> F64 {
  min(row.residual.abs() / row.redundancy.sqrt(), @fit.cost.sqrt())
}

pub fn Precision.worst_first(self) -> List<Row> { @rows.sorted_by(row => -@surprise(row)) }

// Whether some reading is out of tolerance with what the others give for it, and by more than the
// ordinary scatter of those others could explain.
pub fn Precision.has_conflict(self, tolerance: F64) -> Bool {
  @rows.any(row => {
    surprise = @surprise(row)
    surprise > tolerance / 2.0 and surprise / row.redundancy.sqrt() > tolerance
  })
}
