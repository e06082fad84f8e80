import ./notebook { Length }
import ./samples { at, l_shaped, line, measured, network, true_mm }

// A to B and A to C read 60 mm long, which looks just as if A were that much further from them.
fn pairs_among(names: Str, single: Line?, max_work: F64 = work_limit) -> Pairs {
  points = at([(0, 0), (4000, 0), (4000, 1500), (0, 1500), (1200, 900), (700, 200), (2000, 400)])
  var lengths = measured(points, "AB AC BC CD DA BD BE CE DE BF CF DF EF BG CG DG EG FG {names}")
  for edit length in lengths[..2] { length.mm += 60 }
  whole = network(4, lengths, mark_count: 3)
  find(whole, shape.reconstruct(whole), single, max_work)
}

test "two long lines are found, where one right reading would explain the disagreement" {
  found = pairs_among("AG", single: line("AG")).found
  expect found.any(pair => Set.of(pair.lines) == Set.of([line("AB"), line("AC")]))
}

test "nothing is sure to be wrong until the right readings outnumber the long ones" {
  expect pairs_among("AG AF", single: none).in_all().is_empty()
  expect Set.of(pairs_among("AG AF AE", single: none).in_all()) == Set.of([line("AB"), line("AC")])
}

test "a search that stops early rules no pair out, and is sure of no line" {
  (names, max_work) = (each("AG", "AG AF AE"), each(0.0, 1e5, 1e6, 1e7))
  limited = pairs_among(names, none, max_work)
  if limited.is_all {
    expect max_work > 0.0 and limited == pairs_among(names, none)
  } else {
    expect limited.could_be_to_blame() and limited.in_all().is_empty()
  }
}

test "where every line is measured, any two long ones are found" {
  lines = site.all_lines(6)
  second = each(1..lines.size)
  long = [lines[each(0..second)], lines[second]]
  lengths = lines.map(it => Length {
    line: it,
    mm: true_mm(l_shaped(), it) + if long.has(it) { 60 } else { 0 },
  })

  whole = network(6, lengths)
  expect find(whole, shape.reconstruct(whole), none).found
    .any(pair => Set.of(pair.lines) == Set.of(long))
}
