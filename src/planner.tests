import ./samples { at, l_shaped, line, measured, network, skewed }

fn lines(names: Str) -> List<Line> { names.words().map(name => line(name)) }

fn spare_lines(whole: Network, blocked: Str = "") -> Choice {
  shapes = shape.reconstruct(whole)
  Planner(whole, lines(blocked)).to_check(shapes, inspection.inspect(shapes, whole, 5))
}

test "blocked sides aren't asked for" {
  expect Planner(network(4, measured(skewed(), "AB")), lines("CD")).open_sides() == lines("BC DA")
}

fn asked(choice: Choice) -> List<Line> {
  if choice is :lines(found) { found } else { [] }
}

test "the other diagonal stands in for a blocked one, and a mark for both" {
  sides = network(4, measured(skewed(), "AB BC CD DA"))
  expect Set.of(asked(Planner(sides, []).to_complete())) == Set.of(lines("AC BD"))
  expect Planner(sides, lines("BD")).to_complete() == :lines(lines("AC"))
  expect Planner(sides, lines("AC BD")).to_complete() is :mark(_)
  expect asked(Planner(Network { ..sides, point_count: 5 }, lines("AC BD")).to_complete())[0].to
    == 4
}

test "a corner that may be folded is settled by the line across the fold" {
  dart = network(4, measured(at([(0, 0), (1000, 600), (2000, 0), (1000, 3000)]), "AB BC CD DA AC"))
  shapes = shape.reconstruct(dart)
  expect Planner(dart, []).to_decide(shapes) == :lines(lines("BD"))
  :mark(anchors) = Planner(dart, lines("BD")).to_decide(shapes) else panic("no line is left")
  expect [1, 3].all(point => anchors.any(anchor => anchor.point == point))
}

test "a spare line is never asked for across the building" {
  whole = network(6, measured(l_shaped(), "AB BC CD DE EF FA AD BD AC DF AE BF"))
  expect not asked(spare_lines(whole)).has(line("CE"))
}

test "a narrow balcony needs a mark near one end, and then that mark's lines" {
  lengths = measured(at([(0, 0), (8000, 0), (8000, 900), (0, 800)]), "AB BC CD DA AC BD")
  :mark(anchors) = spare_lines(network(4, lengths)) else panic("no line is left")
  expect lines("BC DA").has(Line.between(anchors[0].point, anchors[1].point))
  expect anchors[1].about_mm is some(mm) and mm < 2000

  first_three = asked(spare_lines(network(4, lengths, mark_count: 1)))[..3]
  expect first_three == anchors.map(anchor => Line.between(anchor.point, 4))
}
