import ./samples { at, outline_of, skewed, stepped, wall_list }
import ./fit

fn ends(floor: [fit.Position], walls: Str, side: Size, inset: Inset) -> (Int, Int)? {
  line = try along(outline_of(floor), wall_list(floor.size, walls), side, inset)
  (line.start_mm, line.end_mm)
}

test "with no inset, a center line is its side, even at a wall that turns away" {
  expect ends(stepped(), each("", "BC", "DE"), 2, inset: 0) == (0, 2500)
}

test "center lines meet short of an outer corner, and past an inner one" {
  expect List.filled_by(4, i => ends(stepped(), "FA AB", i + 1, inset: 100))
    == [(0, 1400), (100, 2600), (-100, 1900), (100, 1500)]
}

test "center lines meet square in from a straight corner" {
  floor = at([(0, 0), (1000, 0), (3000, 0), (3000, 2000), (0, 2000)])
  expect ends(floor, "", 0, inset: 500) == (500, 1000)
  expect ends(floor, "", 1, inset: 500) == (0, 1500)
}

test "a center line ends where it meets a slanted wall" {
  floor = at([(0, 0), (3000, 0), (3500, 2000), (500, 2000)])
  expect ends(floor, "BC CD DA", 0, inset: 80) == (20, 3020)
}

test "a center line misses a wall at 180° or more" {
  expect ends(stepped(), "DE", 2, inset: 1) is none and ends(stepped(), "CD", 3, inset: 1) is none

  straight = at([(0, 0), (1000, 0), (3000, 0), (3000, 2000), (0, 2000)])
  expect ends(straight, "BC", 0, inset: 1) is none
}

test "a center line can meet a wall as far as the wall's other corner" {
  // The wall is 100 mm long, and is square or leans by 1 mm.
  floor = at([(0, 0), (3000, 0), (3000 + each(0, 1), 100), (4000, 2000), (0, 2000)])
  expect ends(floor, "BC", 0, inset: 100) is not none and ends(floor, "BC", 0, inset: 101) is none
}
