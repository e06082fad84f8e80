import bytes
import codec
import server/private_rows { Private }
import ./order { Part }
import ./outline
import ./samples { at, forge, order_for, outline_of, usual }
import ./site { Site }
import ./survey { Survey }

// What the workshop sees once this order has been sent to it.
fn as_shown(order: Order) -> Contents {
  delivery = Delivery { installer: "ann", sent_at: Moment.epoch(), order: Private("bo", order) }
  of("id", delivery, order).contents.value
}

fn stored_order(base64: Str) -> Order {
  row = codec.from_base64(base64) else panic("it's base64")
  bytes.read_row<Order>(row) else panic("an old order still opens")
}

type SideLength = Int where 100 <= it <= 6_000

test "the cutting list has just the pieces that the railings show" (
  sides: [(SideLength, Bool); 5],
) {
  var walls = ""
  for i, name in ["AB", "BC", "CD", "DE", "EA"] {
    if sides[i].1 { walls.add("{name} ") }
  }

  order = order_for(sides.map(((mm, _)) => outline.Extent(mm)), walls)
  shown = as_shown(order)
  expect shown.railings.size == sides.count(((_, is_wall)) => not is_wall)

  // A post is named for where it stands, so one that two sides share is counted once.
  var posts = Set<Text>(), needed = Map<(Part, Int), Int>()
  for railing in shown.railings {
    for mm in railing.posts_mm {
      posts.add(if mm == railing.length_mm { "{railing.to} 0" } else { "{railing.from} {mm}" })
    }

    for panel in railing.panels {
      needed.get_or_insert((:rail, panel.length_mm), 0) += 2
      for _ in panel.gaps_mm[1..] { needed.increment((:bar, usual.bar_length_mm)) }
    }
  }

  needed[(:post, usual.post_length_mm)] = posts.size
  expect shown.cutting_list.size == needed.size
  for cut in shown.cutting_list { expect needed.get((cut.part, cut.length_mm)) == cut.count }
}

test "an order that was sent before sharp corners were refused is shown as it was" {
  wedge = outline_of(at([(0, 0), (5000, 0), (5000, 703)]))
  plan = Site { corners: ["A", "B", "C"], direction: :counterclockwise }
  order = Order(Survey { name: "Wedge", site: plan, tolerance: 5 }, "ann", wedge, forge)
  shown = as_shown(order)
  expect shown.corners[0].angle == 8
  expect shown.railings.map(railing => railing.length_mm) == [5000, 703, 5049]
}

// An order for a porch of 1052 by 1131, as it was stored before panels had one spacer.
const old_row = "iAcY3zBBX6tpjXDluqfuaPjAjVpFUG9yY2iGLjeFXqqEI6qLs57tGbAEGbYDGUwEDBhjGChkQlAwQlAxQlAyQlAzRAAAAAFDYW5ugzpeq2m1xwWkA86QktNM6QAAGSgjAAAZKCMAABkoIwAAGSgjpAOrQoSPl/MZHAQZHAQZHAQZawQZawQZawQZHAQZHAQZHAQZawQZawQZawQA"

test "an order that was sent before panels had one spacer keeps its gaps" {
  shown = as_shown(stored_order(old_row))
  expect shown.railings.map(railing => railing.posts_mm) == [[20, 1052], [0, 1131], [0, 1032]]
  expect shown.railings.flat_map(railing => railing.panels).map(panel => panel.gaps_mm) == [
    [89, 89, 89, 89, 88, 88, 88, 88, 88, 88],
    [99, 99, 99, 98, 98, 98, 98, 98, 98, 98],
    [89, 89, 89, 89, 88, 88, 88, 88, 88, 88],
  ]
}

// An order for a side of 2000 with an inset of 80, beside a wall that's nearly in line with it.
const overrun_row = "iQcY3zAKQEFfq2mNcOW6p+5o+MCGXEVTbGFudMBPbYYuN4VeqoQjqouznu0ZsAQZtgMZTAQMGGMYKGVBQUFCQUNBREFFRQABAQEBQ2FuboM6XqtptccFpQPOkJLTTOkAABkoIxnQBwAZkEUZiBMYZBnoIxmIExncBRkoIwAZ3AUZKCOlA6tChI+X8xnQBxnQBxnQBxm6Cxm6Cxm6Cxl4BRl4BRl4BRmIExmIExmIExncBRncBRncBRhQ"

test "an order that was sent before overruns were refused keeps its railing" {
  [railing] = as_shown(stored_order(overrun_row)).railings else panic("one side is railed")
  expect (railing.start_mm, railing.end_mm) == (0, 4386)
  expect railing.posts_mm == [20, 1107, 2194, 3280, 4366]
}
