import ./samples { at, is_near, length, line, measured, skewed, true_mm }

type Nudge = Int where -300 <= it <= 300

test "a rough sketch is pulled to the measured shape" (nudges: [(Nudge, Nudge); 4]) {
  truth = skewed()
  sketch = List.filled_by(4, i => truth[i] + vec2(F64(nudges[i].0), F64(nudges[i].1)))
  lengths = measured(truth, "AB BC CD DA AC")
  fit = Fit(sketch, lengths).refined(lengths)
  expect fit.cost < 1e-6
  expect is_near(fit.distance(line("BD")), F64(true_mm(truth, line("BD"))), 2.0)
}

test "three lengths that can't make a triangle share the difference" {
  lengths = [length("AB", 1000), length("BC", 1000), length("AC", 2030)]
  fit = Fit(at([(0, 0), (1000, 300), (2000, 0)]), lengths).refined(lengths)
  expect is_near(fit.distance(line("AB")), 1010.0, 0.01)
  expect is_near(fit.distance(line("AC")), 2020.0, 0.01)
}

test "points that start on one spot are parted" {
  lengths = [length("AB", 500)]
  expect is_near(
    Fit(at([(0, 0), (0, 0)]), lengths).refined(lengths).distance(line("AB")),
    500.0,
    0.01,
  )
}
