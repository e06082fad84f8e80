fn ends(from: Str, to: Str) -> Ends { Ends { from, to } }

test "a line is the same from either end, however its names are capitalized" {
  site = Site(["Door", "B", "C"], :clockwise, [])
  expect site.line(ends("door ", "c")) == site.line(ends("C", "Door"))
  expect site.line(ends("Door", "X")) fails :unknown_point
  expect site.line(ends("Door", "door")) fails :same_point
}

test "corners have different names" {
  expect Site(["A", "B", "a"], :clockwise, []) fails :name_taken
}

test "walls are sides, and leave at least one side for the railing" {
  expect Site(["A", "B", "C", "D"], :clockwise, [ends("D", "A"), ends("A", "D")]).walls.size == 1
  expect Site(["A", "B", "C", "D"], :clockwise, [ends("A", "C")]) fails :not_a_side

  all_walls = [ends("A", "B"), ends("B", "C"), ends("C", "A")]
  expect Site(["A", "B", "C"], :clockwise, all_walls) fails :no_railing
}

test "marks are numbered after the corners, up to a limit" {
  var site = Site(["A", "B", "C"], :clockwise, [])
  expect site.add_mark("a") fails :name_taken
  for i in 0..24 { site.add_mark("M{i}") }
  expect site.line(ends("M1", "B")) == Line { from: 1, to: 4 } and site.name(4) == "M1"
  expect site.add_mark("X") fails :too_many_marks
}
