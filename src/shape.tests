import ./samples { at, curved, is_near, l_shaped, length, line, measured, network, skewed, true_mm }

fn is_true_to(shapes: Shapes, truth: [Position]) -> Bool {
  site.all_lines(truth.size)
    .all(it => is_near(shapes.best().distance(it), F64(true_mm(truth, it)), 3.0))
}

test "sides alone don't fix a shape" {
  for names in ["", "AB", "AB BC CD DA", "AB BC AC CD"] {
    expect reconstruct(network(4, measured(skewed(), names))).verdict == :incomplete
  }
}

test "a corner that could be folded inward takes another diagonal" {
  kite = at([(0, 0), (1000, -600), (2000, 0), (1000, 3000)])
  dart = at([(0, 0), (1000, 600), (2000, 0), (1000, 3000)])
  expect reconstruct(network(4, measured(dart, "AB BC CD DA AC"))).verdict == :ambiguous
  for truth in [kite, dart] {
    shapes = reconstruct(network(4, measured(truth, "AB BC CD DA AC BD")))
    expect shapes.verdict == :fixed and is_true_to(shapes, truth)
  }
}

test "an L is rebuilt whichever reading comes first" {
  all = measured(l_shaped(), "AB BC CD DE EF FA AD BD AC DF AE BF")
  first = each(0..12)
  shapes = reconstruct(network(6, all[first..] + all[..first]))
  expect shapes.verdict == :fixed and is_true_to(shapes, l_shaped())
}

test "a mark stands in for both diagonals" {
  points = skewed() + at([(1200, 600)])
  shapes = reconstruct(network(4, measured(points, "AB BC CD DA AE BE CE DE"), mark_count: 1))
  expect shapes.verdict == :fixed and is_true_to(shapes, skewed())
}

test "a mark with only two readings changes nothing" {
  lengths = measured(skewed(), "AB BC CD DA AC BD") + [length("AE", 10), length("BE", 10)]
  expect reconstruct(network(4, lengths, mark_count: 1)).verdict == :fixed
}

test "a corner in a straight line is placed, though its lengths miss by a millimeter" {
  points = at([(0, 0), (1500, 0), (3000, 0), (1400, 1800)])
  shapes = reconstruct(network(4, [length("AC", 3001)] + measured(points, "AB BC CD DA BD")))
  expect shapes.verdict == :fixed and is_true_to(shapes, points)
}

test "lengths that make no triangle conflict, even before the shape is complete" {
  lengths = [length("AB", 320), length("BC", 1482), length("AC", 3462)]
  expect reconstruct(network(4, lengths)).verdict == :conflict
}

test "corners that were named out of order give a crossed outline" {
  points = at([(0, 0), (3200, 0), (40, 1530), (3130, 1480)])
  expect reconstruct(network(4, measured(points, "AB BC CD DA AC BD"))).verdict == :crossed
}

test "a fan of diagonals leaves too many shapes to choose from" {
  lines = site.all_lines(24).filter(it => it.from == 0 or it.to == it.from + 1)
  lengths = lines.map(it => Length { line: it, mm: true_mm(curved(24), it) })
  expect reconstruct(network(24, lengths)).verdict == :ambiguous
}
