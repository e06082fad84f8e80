import random
import ./samples { at, every_line, l_shaped, skewed, survey_with }

test "an outline holds together at any size, and whichever way it was named" {
  scale = each(0.0005, 0.002, 0.02, 1.0, 15.0)
  points = each(skewed(), l_shaped()).map(point => point.scale(scale))
  var survey = survey_with(points.size, every_line(points))
  survey.site.direction = each(Direction.all)
  match confirmed_outline(survey) {
    some(outline) => expect outline.holds_together(survey.site.direction)
    none => expect scale < 1.0
  }
}

// Whether going round these pegs visits some spot twice. It's exact, since any two sides between
// pegs of a small board can only meet at a fraction whose parts are small.
fn visits_a_spot_twice(pegs: [(Int, Int)]) -> Bool {
  parts = 840  // which everything up to 8 divides
  var seen = Set<(Int, Int)>()
  for i, (x, y) in pegs {
    (next_x, next_y) = pegs[(i + 1) % pegs.size]
    for part in 0..parts {
      spot = (x * parts + (next_x - x) * part, y * parts + (next_y - y) * part)
      if seen.has(spot) { return true }
      seen.add(spot)
    }
  }

  false
}

test "an outline is confirmed just when its railing would never meet itself" {
  var rng = random.new(each(0..300)), pegs = List<(Int, Int)>()
  count = rng.between(3, 6)
  while pegs.size < count {
    peg = (rng.below(3), rng.below(3))
    if pegs.last() != peg and (pegs.size < count - 1 or pegs[0] != peg) { pegs.push(peg) }
  }

  // Each corner is a few millimeters from its peg, and the marks are enough to check any side.
  corners = pegs.map(((x, y)) => (1500 * x + rng.below(4), 1500 * y + rng.below(4)))
  points = at(corners + [(-700, 400), (3600, -500), (1900, 3800)])
  survey = survey_with(count, every_line(points), mark_count: 3)
  expect (confirmed_outline(survey) is none) == visits_a_spot_twice(pegs)
}
