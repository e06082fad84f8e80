import ./fit { Position }
import ./samples { at, is_near, length, line, measured, skewed }

fn precision_of(points: [Position], lengths: [Length]) -> Precision {
  Precision(Fit(copy points, lengths).refined(lengths), lengths)
}

test "a square's one spare length is shared among its sides and diagonals" {
  square = at([(0, 0), (2000, 0), (2000, 2000), (0, 2000)])
  for i, row in precision_of(square, measured(square, "AB BC CD DA AC BD")).rows {
    expect is_near(row.redundancy, if i < 4 { 0.125 } else { 0.25 }, 1e-3)
  }
}

test "with no spare length, nothing is checked and nothing conflicts" {
  precision = precision_of(skewed(), measured(skewed(), "AB BC CD DA") + [length("AC", 3400)])
  expect precision.rows.all(row => row.variance_without(row.quantity) > 1e6)
  expect not precision.has_conflict(1.0)
}

test "a large error in any reading is a conflict, and a millimeter isn't" {
  (wrong, error) = (each(0..6), each(-30, -1, 0, 1, 30))
  var lengths = measured(skewed(), "AB BC CD DA AC BD")
  lengths[wrong].mm += error
  expect precision_of(skewed(), lengths).has_conflict(5.0) == (error.abs() == 30)
}

test "leaving a reading out is predicted as refitting finds it" {
  var lengths = measured(skewed(), "AB BC CD DA AC BD")
  lengths[4].mm += 4
  (all, rest) = (precision_of(skewed(), lengths), precision_of(skewed(), lengths[1..]))
  (before, after) =
    (all.quantity(all.fit.stretch(line("BD"))), rest.quantity(rest.fit.stretch(line("BD"))))
  moved = rest.fit.distance(line("BD")) - all.fit.distance(line("BD"))
  expect is_near(all.rows[0].shift_without(before), moved, 0.02)
  expect is_near(all.rows[0].variance_without(before), dot(after, after), 0.02)
}
