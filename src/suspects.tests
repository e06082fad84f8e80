import ./samples { at, l_shaped, length, line, measured, network, skewed }

fn suspects_in(corner_count: Size, lengths: List<Length>) -> List<Suspect> {
  whole = network(corner_count, lengths)
  shapes = shape.reconstruct(whole)
  expect shapes.verdict is :conflict | :crossed
  rank(whole, shapes)
}

// Swaps the hundreds and the tens.
fn swapped(mm: Int) -> Int { mm + 90 * (mm / 10 % 10 - mm / 100 % 10) }

test "with one spare length, swapped digits give the blunder away" {
  var lengths = measured(at([(0, 0), (3270, 0), (3130, 1480), (40, 1530)]), "AB BC CD DA AC BD")
  wrong = each(0..6)
  truth = lengths[wrong].mm
  lengths[wrong].mm = swapped(truth)

  first = suspects_in(4, lengths)[0]
  expect first.length == lengths[wrong] and first.slip == :swapped_digits
  expect first.expected_mm is some(expected) and (expected - truth).abs() <= 3
}

test "with many spare lengths, the geometry alone finds an error of any size" {
  var lengths = measured(l_shaped(), "AB BC CD DE EF FA AD BD AC DF AE BF CE BE CF")
  (wrong, error) = (each(0..15), each(-1237, 43, 31_111))
  lengths[wrong].mm += error
  expect suspects_in(6, lengths)[0].length == lengths[wrong]
}

test "a length in centimeters is picked out of a triangle that doesn't close" {
  suspects = suspects_in(4, measured(skewed(), "BC CD DA AC") + [length("AB", 320)])
  expect suspects[0] == Suspect { length: length("AB", 320), explains_all: true }
  expect Set.of(suspects.map(it => it.length.line)) == Set.of([line("AB"), line("BC"), line("AC")])
}

test "two blunders still give suspects, and one of them is right" {
  var lengths = measured(l_shaped(), "AB BC CD DE EF FA AD BD AC DF AE BF CE BE CF")
  lengths[1].mm += 200
  lengths[4].mm -= 300
  expect [lengths[1], lengths[4]].has(suspects_in(6, lengths)[0].length)
}
