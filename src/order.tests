import ./samples { order_for, usual }

test "a railing between two walls has its end posts against them" {
  order = order_for([1000, 2400, 1000, 2400], walls: "DA")
  expect order.railed_sides() == [0, 1, 2]
  expect order.run(0)?.posts_mm == [20, 1000] and order.run(2)?.posts_mm == [0, 980]
  expect order.cutting_list() == [
    Cut { part: :post, length_mm: 1100, count: 5 },
    Cut { part: :rail, length_mm: 1160, count: 4 },
    Cut { part: :rail, length_mm: 940, count: 4 },
    Cut { part: :bar, length_mm: 950, count: 36 },
  ]
}

test "posts are counted once, however the walls break up the railing" {
  for (walls, posts) in [("", 4), ("AB", 4), ("AB CD", 4), ("AB BC", 3), ("AB BC CD", 2)] {
    expect order_for([1000, 1000, 1000, 1000], walls).cutting_list()[0].count == posts
  }
}

test "a side that's too short for its posts is refused, unless it's a wall" {
  expect order_for([1000, 40, 1000], walls: "") fails :does_not_fit(1, :no_layout)
  expect order_for([1000, 40, 1000], walls: "BC").railed_sides() == [0, 2]
}

test "a workshop refuses a looser tolerance than its own" {
  expect order_for([900, 900, 900], walls: "", tolerance: 6) fails :tolerance_too_loose
}
