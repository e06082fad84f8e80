import ./samples { at, l_shaped, line, measured, network, skewed }

fn lines(names: Str) -> List<Line> { names.words().map(name => line(name)) }

fn spare_lines(sheet: Worksheet) -> Choice {
  shapes = shape.reconstruct(sheet.network)
  to_check(sheet, shapes, inspection.inspect(shapes, sheet.network, 5))
}

test "blocked sides aren't asked for" {
  expect Worksheet(network(4, measured(skewed(), "AB")), lines("CD")).open_sides() == lines("BC DA")
}

fn asked(choice: Choice) -> List<Line> {
  if choice is :lines(found) { found } else { [] }
}

test "the other diagonal stands in for a blocked one, and a mark for both" {
  sides = network(4, measured(skewed(), "AB BC CD DA"))
  expect Set.of(asked(to_complete(Worksheet(sides, [])))) == Set.of(lines("AC BD"))
  expect to_complete(Worksheet(sides, lines("BD"))) == :lines(lines("AC"))
  expect to_complete(Worksheet(sides, lines("AC BD"))) is :mark(_)

  marked = network(4, sides.lengths, mark_count: 1)
  expect asked(to_complete(Worksheet(marked, lines("AC BD"))))[0].to == 4
}

test "a corner that may be folded is settled by the line across the fold" {
  dart = network(4, measured(at([(0, 0), (1000, 600), (2000, 0), (1000, 3000)]), "AB BC CD DA AC"))
  shapes = shape.reconstruct(dart)
  expect to_decide(Worksheet(dart, []), shapes) == :lines(lines("BD"))
  :mark(anchors) = to_decide(Worksheet(dart, lines("BD")), shapes) else panic("no line is left")
  expect [1, 3].all(point => anchors.any(anchor => anchor.point == point))
}

test "a spare line is never asked for across the building" {
  whole = network(6, measured(l_shaped(), "AB BC CD DE EF FA AD BD AC DF AE BF"))
  expect not asked(spare_lines(Worksheet(whole, []))).has(line("CE"))
}

test "a narrow balcony needs a mark near one end, and then that mark's lines" {
  lengths = measured(at([(0, 0), (8000, 0), (8000, 900), (0, 800)]), "AB BC CD DA AC BD")
  :mark(anchors) = spare_lines(Worksheet(network(4, lengths), [])) else panic("no line is left")
  expect lines("BC DA").has(Line.between(anchors[0].point, anchors[1].point))
  expect anchors[1].about_mm is some(mm) and mm < 2000

  first_three = asked(spare_lines(Worksheet(network(4, lengths, mark_count: 1), [])))[..3]
  expect first_three == anchors.map(anchor => Line.between(anchor.point, 4))
}
