import vectors { vec2 }
import ./samples { at, is_near, l_shaped }

test "an L has one inward corner, whichever way it's walked" {
  corners = if each(true, false) { l_shaped() } else { l_shaped().map(p => vec2(-p.x, p.y)) }
  for i in 0..6 {
    expect is_near(interior_angle(corners, i), if i == 3 { 270.0 } else { 90.0 }, 1e-9)
  }

  expect not crosses_itself(corners)
}

expect crosses_itself(at([(0, 0), (10, 0), (0, 10), (10, 10)]))

test "a corner within 10 mm of another side touches it" {
  gap = each(0, 10, 11)
  expect crosses_itself(at([(0, 0), (4000, 0), (4000, 900), (2000, gap), (0, 900)])) == (gap <= 10)
}

test "a step in a wall is no touch, however small" {
  step = each(-30..=30)
  wall = [(4000, 1500), (2000, 1500), (2000, 1500 + step), (0, 1500 + step)]
  expect not crosses_itself(at([(0, 0), (4000, 0)] + wall))
}

test "a corner is sharp by its angle as that's shown" {
  (degrees, is_refused) = each((9.994, true), (9.996, false))
  half_width = 3000.0 * (degrees / 2.0).to_radians().tan()
  tip = vec2(0.0, each(3000.0, -3000.0))
  corners = [vec2(half_width, 0.0), tip, vec2(-half_width, 0.0)]
    + at([(-2000, 0), (-2000, -4000), (2000, -4000), (2000, 0)])
  expect is_sharp(corners, 1) == is_refused and counts_as_crossed(corners) == is_refused
}

expect contains(l_shaped(), vec2(500.0, 3000.0))
expect not contains(l_shaped(), vec2(3000.0, 3000.0))
expect not contains(l_shaped(), vec2(-10.0, 500.0))

test "a tape can run along a wall, but not through a step at the very end of its line" {
  floor = at([(0, 0), (3700, 0), (3700, 2400), (1000, 2400), (1000, 2450), (0, 2450)])
  expect stays_on_floor(floor, floor[2], floor[3]) and stays_on_floor(floor, floor[0], floor[4])
  expect not stays_on_floor(floor, floor[1], floor[4])
}

expect nearest_inside(l_shaped(), vec2(-10.0, 500.0)) == vec2(0.0, 500.0)
expect nearest_inside(l_shaped(), vec2(10.0, 500.0)) == vec2(10.0, 500.0)
