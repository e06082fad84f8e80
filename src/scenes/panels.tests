// The bars and gaps in an order's panels.
import json
import server/scenarios { Reply, TestClient }
import /src/railing { Limits, Panel }
import /src/samples { at, usual }
import ./steps {
  cuts, finished_survey, inset_balcony, inset_cuts, inset_railings, open_workshop, own_order,
  preview, railings, restart, send, sign_up, survey_floor, with_server,
}

with scenarios

fn panels(order: Reply, side: Int) -> List<Panel> {
  json.decode<List<Panel>>(order.json_at("railings.{side}.panels"))
}

// A panel whose gaps are `first`, then `count` of `spacer`, and then `last`.
fn spaced(length_mm: Int, first: Int, count: Size, spacer: Int, last: Int) -> Panel {
  Panel { length_mm, bars: count + 1, gaps_mm: [first] + List.filled(count, spacer) + [last] }
}

fn expect_spaced_flat(order: Reply) {
  expect railings(order) == inset_railings and cuts(order) == inset_cuts
  expect panels(order, 0)
    == [spaced(992, 90, 8, 88, 90)] + List.filled(2, spaced(991, 90, 8, 88, 89))
  expect panels(order, 1) == [spaced(622, 95, 4, 93, 95), spaced(621, 95, 4, 93, 94)]
  expect panels(order, 2)
    == List.filled(2, spaced(959, 99, 7, 95, 99)) + [spaced(958, 99, 7, 95, 98)]
}

// Orders a railing for one side of a rectangle, and returns its only panel.
fn opening(installer: TestClient, width: Int, height: Int, limits: Limits = usual) -> Panel {
  floor = at([(0, 0), (width, 0), (width, height), (0, height)])
  order = own_order(installer, survey_floor(installer, floor, "BC CD DA", inset: 0), limits)
  [panel] = panels(order, 0) else panic("it has one panel")
  panel
}

test "one spacer sets each panel, in the preview and both copies, and after a restart" {
  with_server(() => {
    (ann, bo) = (sign_up("ann"), sign_up("bo"))
    (survey, code) = (finished_survey(ann, inset_balcony), open_workshop(bo).text_at("code"))
    expect_spaced_flat(preview(ann, survey, code))

    order = "/orders/{send(ann, survey, code).text_at("order")}"
    if each(false, true) { restart() }

    expect_spaced_flat(bo.get(order))
    expect_spaced_flat(ann.get("{survey}/order"))
  })
}

test "closer posts make shorter panels, each with its own spacer" {
  with_server(() => {
    ann = sign_up("ann")
    close = Limits { ..usual, max_post_spacing_mm: 800 }
    order = own_order(ann, finished_survey(ann, inset_balcony), close)
    expect order.json_at("railings.0.posts_mm") == "[22,796,1570,2343,3116]"
    expect panels(order, 0)
      == List.filled(2, spaced(734, 96, 5, 94, 96)) + List.filled(2, spaced(733, 96, 5, 94, 95))
    expect panels(order, 2) == List.filled(4, spaced(709, 91, 5, 91, 91))
  })
}

test "spare millimeters go to the end gaps, and an odd one to the first" {
  with_server(() => {
    ann = sign_up("ann")
    expect opening(ann, 1087, 1000) == spaced(1007, 94, 8, 89, 93)
    expect opening(ann, 1088, 1000) == spaced(1008, 90, 8, 90, 90)
    expect opening(ann, 1089, 1000) == spaced(1009, 91, 8, 90, 90)

    boards = Limits { ..usual, bar_width_mm: 140, max_gap_mm: 40 }
    expect opening(ann, 1084, 1000, boards) == spaced(1004, 25, 5, 23, 24)
  })
}

test "a panel may have no bars, one or two" {
  with_server(() => {
    ann = sign_up("ann")
    expect opening(ann, 160, 200) == Panel { length_mm: 80, bars: 0, gaps_mm: [80] }
    expect opening(ann, 241, 300) == Panel { length_mm: 161, bars: 1, gaps_mm: [75, 74] }
    expect opening(ann, 340, 300) == Panel { length_mm: 260, bars: 2, gaps_mm: [79, 78, 79] }
  })
}

test "no end gap is wider than the workshop allows, and no opening is refused for that" {
  with_server(() => {
    ann = sign_up("ann")

    // A spacer of 98 would leave end gaps of 100 and 99.
    expect opening(ann, 1171, 1000) == spaced(1091, 96, 8, 99, 95)

    slats = Limits { ..usual, bar_width_mm: 20, max_gap_mm: 10 }
    expect opening(ann, 701, 700, slats).gaps_mm == [10, 10, 10] + List.filled(19, 9)
  })
}
