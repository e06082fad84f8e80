// Solves linear systems whose matrix is symmetric and positive definite.

// The lower triangle L for which L times its transpose is the matrix.
pub type Factor { rows: List<List<F64>> }

// `rows` is the matrix's lower triangle, so row i has i + 1 entries.
pub fn Factor.new(take rows: List<List<F64>>) -> Factor {
  for i in 0..rows.size {
    // The zeros that a row starts with stay zeros, and add nothing to a product.
    first = rows[i][..i].find_where(entry => entry != 0.0) else i
    for j in first..i {
      rows[i][j] = (rows[i][j] - dot(rows[i][first..j], rows[j][first..j])) / rows[j][j]
    }

    pivot = rows[i][i] - dot(rows[i][..i], rows[i][..i])
    if not (pivot > 0.0) { panic("the matrix isn't positive definite") }
    rows[i][i] = pivot.sqrt()
  }

  Factor { rows }
}

// Solves L x = b. The dot product of two such results is a' M⁻¹ b, where M is the matrix.
pub fn Factor.half_solve(self, take b: List<F64>) -> List<F64> {
  for i, row in @rows { b[i] = (b[i] - dot(row[..i], b[..i])) / row[i] }
  b
}

// Solves M x = b.
pub fn Factor.solve(self, take b: List<F64>) -> List<F64> {
  var x = @half_solve(b)
  for i, row in reverse @rows {
    x[i] /= row[i]
    for j in 0..i { x[j] -= row[j] * x[i] }
  }

  x
}

pub fn dot(a: [F64], b: [F64]) -> F64 {
  require a.size == b.size

  var total = 0.0
  for i, x in a { total += x * b[i] }
  total
}

expect Factor([[4.0], [2.0, 10.0]]).solve([8.0, 22.0]) == [1.0, 2.0]
expect Factor([[4.0], [2.0, 10.0], [0.0, 3.0, 5.0]]).solve([8.0, 31.0, 21.0]) == [1.0, 2.0, 3.0]
