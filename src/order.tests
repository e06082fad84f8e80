import math { tau }
import random { Rng }
import vectors { vec2 }
import ./fit { Position }
import ./polygon
import ./samples { forge, order_for, outline_of, usual }
import ./site { Site }

test "a railing between two walls has its end posts against them" {
  order = order_for([1000, 2400, 1000, 2400], walls: "DA")
  expect order.railed_sides() == [0, 1, 2]
  expect order.run(0)?.posts_mm == [20, 1000] and order.run(2)?.posts_mm == [0, 980]
  expect order.cutting_list() == [
    Cut { part: :post, length_mm: 1100, count: 5 },
    Cut { part: :rail, length_mm: 1160, count: 4 },
    Cut { part: :rail, length_mm: 940, count: 4 },
    Cut { part: :bar, length_mm: 950, count: 36 },
  ]
}

test "posts are counted once, however the walls break up the railing" {
  for (walls, posts) in [("", 4), ("AB", 4), ("AB CD", 4), ("AB BC", 3), ("AB BC CD", 2)] {
    expect order_for([1000, 1000, 1000, 1000], walls).cutting_list()[0].count == posts
  }
}

test "a side that's too short for its posts is refused, unless it's a wall" {
  expect order_for([1000, 40, 1000], walls: "") fails :does_not_fit(1, :no_layout)
  expect order_for([1000, 40, 1000], walls: "BC").railed_sides() == [0, 2]
}

test "a workshop refuses a looser tolerance than its own" {
  expect order_for([900, 900, 900], walls: "", tolerance: 6) fails :tolerance_too_loose
}

// A floor as it really is. Its methods are a slow model of the inset's rules, which intersects
// lines and walks along them, where the service works from the rounded angles and lengths.
type Floor { corners: List<Position>, direction: Direction, is_wall: List<Bool>, inset: Inset }

// The corners go round a middle, some with a short side after them.
fn Floor.random(edit rng: Rng) -> Floor {
  (count, size) = (rng.between(3, 9), F64(rng.between(800, 5_000)))
  var spots = List<Position>()
  for i in 0..count {
    angle = tau * (F64(i) + 0.8 * rng.float()) / F64(count)
    spots.push(vec2(angle.cos(), angle.sin()).scale(size * (0.3 + rng.float())))
    if rng.below(6) == 0 {
      spots.push(spots[spots.size - 1] + vec2(rng.float() - 0.5, rng.float() - 0.5).scale(500.0))
    }
  }

  axis = (spots[1] - spots[0]).normalize_or_zero()
  flip = if rng.below(2) == 0 { 1.0 } else { -1.0 }
  corners = spots.map(it => vec2(axis.dot(it - spots[0]), flip * axis.cross(it - spots[0])))
  Floor {
    corners,
    direction: if polygon.signed_area(corners) > 0.0 { :counterclockwise } else { :clockwise },
    is_wall: List.filled_by(corners.size, side => side > 0 and rng.below(3) == 0),
    inset: Inset(rng.between(1, 500)),
  }
}

fn Floor.order(self) -> Order {
  sides = site.sides(@corners.size)
  plan = Site {
    corners: List.filled_by(sides.size, i => site.PointName("P{i}")),
    direction: @direction,
    walls: sides.filter(side => sides.find(side) is some(i) and @is_wall[i]),
  }

  Order(
    Survey { name: "Floor", site: plan, tolerance: 5, inset: @inset },
    "ann",
    outline_of(@corners),
    forge,
  )
}

fn Floor.corner(self, i: Int) -> Position { @corners[i.floor_mod(@corners.size)] }
fn Floor.length(self, side: Int) -> F64 { (@corner(side + 1) - @corner(side)).length() }

fn Floor.ahead(self, side: Int) -> Position {
  (@corner(side + 1) - @corner(side)).normalize_or_zero()
}

fn Floor.has_wall(self, side: Int) -> Bool { @is_wall[side.floor_mod(@corners.size)] }

// Measures along a side from its first corner, and squares in by the inset unless it's a wall.
fn Floor.spot(self, side: Int, mm: F64) -> Position {
  inset = if @has_wall(side) { 0.0 } else { F64(@inset) }
  left = if @direction is :counterclockwise { inset } else { -inset }
  @corner(side) + @ahead(side).scale(mm) + @ahead(side).perpendicular().scale(left)
}

// How far along one side's line, or wall, it meets the other's.
fn Floor.meeting(self, side: Int, other: Int) -> F64 {
  (@spot(other, 0.0) - @spot(side, 0.0)).cross(@ahead(other)) / @ahead(side).cross(@ahead(other))
}

fn Floor.distance(self, spot: Position, side: Int) -> F64 {
  along = (spot - @corner(side)).dot(@ahead(side)).clamp(0.0, @length(side))
  (spot - @corner(side) - @ahead(side).scale(along)).length()
}

// How far a spot is off the floor, or too near to a railed side.
fn Floor.trespass(self, spot: Position) -> F64 {
  var nearest = F64.infinity(), worst = 0.0
  for side, is_wall in @is_wall {
    distance = @distance(spot, side)
    nearest = min(nearest, distance)
    if not is_wall { worst = max(worst, F64(@inset) - distance) }
  }

  if polygon.contains(@corners, spot) { worst } else { max(worst, nearest) }
}

// The most that any millimeter of a center line trespasses.
fn Floor.worst_trespass(self, side: Int) -> F64 {
  (first, last) = (@meeting(side, side - 1), @meeting(side, side + 1))
  var worst = @trespass(@spot(side, last)), mm = first
  while mm < last {
    worst = max(worst, @trespass(@spot(side, mm)))
    mm += 1.0
  }

  worst
}

// How far beyond a wall's own corners the center line meets it. It's negative between them.
fn Floor.miss(self, side: Int) -> F64 {
  var worst = -F64.infinity()
  for wall in [side - 1, side + 1] {
    if @has_wall(wall) {
      worst = max(worst, max(-@meeting(wall, side), @meeting(wall, side) - @length(wall)))
    }
  }

  worst
}

// How far beyond the side's own corners its center line ends at a wall.
fn Floor.overrun(self, side: Int) -> F64 {
  var worst = 0.0
  for wall in [side - 1, side + 1] {
    if @has_wall(wall) {
      worst = max(worst, max(-@meeting(side, wall), @meeting(side, wall) - @length(side)))
    }
  }

  worst
}

// What's left between the end posts.
fn Floor.room(self, side: Int) -> F64 {
  walls = [side - 1, side + 1].count(other => @has_wall(other))
  @meeting(side, side + 1) - @meeting(side, side - 1) - F64(40 + 20 * walls)
}

// The limits have room for the 2 mm that's allowed, and for the rounding of the outline.
fn Floor.expect_to_fit(self, side: Int) {
  expect @miss(side) < 2.0 and @room(side) > -2.0 and @worst_trespass(side) < 4.0
  expect @overrun(side) < 502.0
}

// An end is out by the rounding of itself, of the side's length and of the corner's angle.
fn Floor.expect_end(self, side: Int, other: Int, mm: Int) {
  exact = @meeting(side, other)
  arm = (@spot(side, exact) - @corner(max(side, other))).length()
  expect (F64(mm) - exact).abs() <= 1.0 + (0.005).to_radians() * arm * arm / F64(@inset)
}

test "on random floors, posts stand where they should, and a side is refused only with cause" {
  var rng = random.new(each(0..4)), outcomes = Set<Text>()
  for _ in 0..600 {
    floor = Floor.random(edit rng)
    if polygon.counts_as_crossed(floor.corners) { continue }

    order = floor.order() catch e {
      :does_not_fit(refused, why) = e else panic("the workshop takes the survey")
      expect match why {
        :misses_wall => floor.miss(refused) > 0.0
        :overruns => floor.overrun(refused) > 498.0
        :no_layout => floor.room(refused) < 2.0
        :clash(_) => floor.worst_trespass(refused) > 1.0
      }

      for side in 0..refused {
        if not floor.is_wall[side] { floor.expect_to_fit(side) }
      }

      outcomes.add("{why}")
      continue
    }

    for side in order.railed_sides() {
      (some(line), some(run)) = (order.center_line(side), order.run(side)) else panic("it fits")
      floor.expect_to_fit(side)
      floor.expect_end(side, side - 1, line.start_mm)
      floor.expect_end(side, side + 1, line.end_mm)
      for mm in run.posts_mm { expect floor.trespass(floor.spot(side, F64(mm))) <= 2.0 }
    }

    outcomes.add("fits")
  }

  // Some floors fit, and some are refused for each of the five causes.
  expect outcomes.size == 6
}
