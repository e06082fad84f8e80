import ./samples { at, l_shaped, line, measured, network, skewed }

fn lines(names: Str) -> List<Line> { names.words().map(name => line(name)) }

fn spare_lines(whole: Network, blocked: Str = "") -> Choice {
  shapes = shape.reconstruct(whole)
  Planner(whole, lines(blocked)).to_check(shapes, inspection.inspect(shapes, whole, 5))
}

test "blocked sides aren't asked for" {
  expect Planner(network(4, measured(skewed(), "AB")), lines("CD")).open_sides() == lines("BC DA")
}

test "the other diagonal stands in for a blocked one, and a mark for both" {
  sides = network(4, measured(skewed(), "AB BC CD DA"))
  expect Set.of(Planner(sides, []).to_complete().lines) == Set.of(lines("AC BD"))
  expect Planner(sides, lines("BD")).to_complete().lines == lines("AC")
  expect Planner(sides, lines("AC BD")).to_complete().lines.is_empty()
  expect Planner(Network { ..sides, point_count: 5 }, lines("AC BD")).to_complete().lines[0].to == 4
}

test "a corner that may be folded is settled by the line across the fold" {
  dart = network(4, measured(at([(0, 0), (1000, 600), (2000, 0), (1000, 3000)]), "AB BC CD DA AC"))
  expect Planner(dart, []).to_decide(shape.reconstruct(dart)).lines == lines("BD")
  expect Planner(dart, lines("BD")).to_decide(shape.reconstruct(dart))
    == Choice { lines: [], near: line("BD") }
}

test "a spare line is never asked for across the building" {
  whole = network(6, measured(l_shaped(), "AB BC CD DE EF FA AD BD AC DF AE BF"))
  expect not spare_lines(whole).lines.has(line("CE"))
}

test "a narrow balcony needs a mark at its end, and then that mark's lines" {
  lengths = measured(at([(0, 0), (8000, 0), (8000, 900), (0, 800)]), "AB BC CD DA AC BD")
  choice = spare_lines(network(4, lengths))
  expect choice.lines.is_empty() and lines("BC DA").has(choice.near)

  first_two = spare_lines(network(4, lengths, mark_count: 1)).lines[..2]
  expect Set.of(first_two.map(it => it.from)) == Set.of([choice.near.from, choice.near.to])
}
