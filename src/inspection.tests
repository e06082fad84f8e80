import ./notebook { Length }
import ./samples { at, l_shaped, length, line, measured, network, skewed }

fn inspected(corner_count: Size, lengths: List<Length>, mark_count: Size = 0) -> Inspection {
  whole = network(corner_count, lengths, mark_count)
  shapes = shape.reconstruct(whole)
  expect shapes.verdict == :fixed
  inspect(shapes, whole, 5)
}

fn is_ready(inspection: Inspection) -> Bool { inspection.outline(:clockwise, 5) is not none }

test "one diagonal checks nothing, and the second confirms every side" {
  unchecked = inspected(4, measured(skewed(), "AB BC CD DA AC"))
  expect unchecked.sides.all(side => side.check_mm is none) and not is_ready(unchecked)
  expect is_ready(inspected(4, measured(skewed(), "AB BC CD DA AC BD")))
}

test "a side's check doesn't follow the side's own reading" {
  rectangle = at([(0, 0), (4000, 0), (4000, 3000), (0, 3000)])
  error = each(-6..=6)
  inspection = inspected(4, measured(rectangle, "AB CD DA AC BD") + [length("BC", 3000 + error)])
  expect inspection.sides[1].check_mm == 3000
  expect is_ready(inspection) == (error.abs() <= 5)
}

test "diagonals can't check the ends of a narrow balcony, but marks can" {
  points = at([(0, 0), (8000, 0), (8000, 900), (0, 900), (700, 450), (7300, 450)])
  plain = measured(points, "AB BC CD DA AC BD")
  expect inspected(4, plain).sides.map(side => side.check_mm is none) == [false, true, false, true]
  expect is_ready(inspected(4, plain + measured(points, "AE DE BE BF CF DF"), mark_count: 2))
}

test "a side that can't be measured needs two ways of working it out" {
  points = skewed() + at([(2500, 750), (2900, 1200)])
  expect not is_ready(inspected(4, measured(points, "AB CD DA AC BD AE BE DE"), mark_count: 1))

  lengths = measured(points, "AB CD DA AC BD AE BE CE DE AF BF CF DF EF")
  inspection = inspected(4, lengths, mark_count: 2)
  expect is_ready(inspection) and inspection.sides[1].measured_mm is none
  expect (inspection.sides[1].length_mm - 1482).abs() <= 1
}

test "a side that can't be measured is checked without the reading that moves it most" {
  points = skewed() + at([(2500, 750), (2900, 1200)])
  var lengths = measured(points, "AB CD DA AC BD AE BE CE DE AF BF CF DF EF")
  lengths[each(0..14)].mm += 3
  fit = Fit(points, lengths).refined(lengths)
  refits = lengths.map(out => fit.refined(lengths.filter(it => it != out)).distance(line("BC")))
  furthest = refits.max_by(mm => (mm - fit.distance(line("BC"))).abs()) else panic("it has 14")
  expect inspected(4, lengths, mark_count: 2).sides[1].check_mm == extent(furthest)
}

test "a mark that's almost on a diagonal is no second way" {
  points = skewed() + at([(1900, 500)])
  expect not is_ready(inspected(4, measured(points, "AB CD DA AC BD AE BE CE DE"), mark_count: 1))
}

test "the outline turns the way that the corners were named" {
  inspection = inspected(6, measured(l_shaped(), "AB BC CD DE EF FA AD BD AC DF AE BF CE"))
  for (direction, y) in [(Direction.counterclockwise, 1400), (Direction.clockwise, -1400)] {
    outline = inspection.outline(direction, 5) else panic("it's confirmed")
    inward = outline.corners[3]
    expect (inward.x_mm - 1500).abs() <= 1 and (inward.y_mm - y).abs() <= 1
    expect 269.95 <= inward.angle <= 270.05
  }
}

test "one wrong reading can't pass for a fold" {
  // The side BC is blocked, and AF reads 83 mm too long. That fits a triangle with C folded over.
  points =
    at([(-54, 56), (2992, -16), (411, 2249), (654, 65), (433, 1791), (2694, 57), (2298, 419)])
  var lengths = measured(points, "AF AC AD AE CE DE CD CF AB EG CG AG BE BF")
  lengths[0].mm += 83
  inspection = inspected(3, lengths, mark_count: 4)
  expect inspection.rival is not none and not is_ready(inspection)
}

test "a side that can't be measured isn't taken from lines that barely fix it" {
  points = at([(-18, -16), (3203, 8), (3163, 1488), (7, 1543), (2968, 648), (206, 1500)])
  inspection =
    inspected(4, measured(points, "BC CD BD BE CE AC AE DE DF AF BF CF EF"), mark_count: 2)
  expect inspection.sides[3].check_mm is none and not is_ready(inspection)
}
