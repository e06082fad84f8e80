// Where an inset puts the railings, and when they don't fit.
import server/scenarios { TestClient }
import /src/samples { at, small_l }
import ./steps {
  add_measured_mark, cuts, expect_refusal, finished_survey, inset_balcony, inset_cuts,
  inset_railings, measure, open_workshop, own_order, preview, progress, railings, readings, send,
  set_inset, sign_up, start_survey, survey_floor, with_server, withdraw,
}

with scenarios

test "an inset is a whole number from 0 to 500, and changes no request or check" {
  with_server(() => {
    ann = sign_up("ann")
    (plain, inset) = (start_survey(ann), start_survey(ann, inset_balcony))
    expect ann.get(plain).int_at("inset_mm") == 0 and ann.get(inset).int_at("inset_mm") == 80
    for (from, to, mm) in readings {
      for survey in [plain, inset] { _ = measure(ann, survey, from, to, mm) }
      expect progress(ann, inset).body == progress(ann, plain).body
    }

    for wrong in ["-1", "501", "80.5"] {
      expect ann.put("{inset}/inset", "\{\"inset_mm\":{wrong}}").status() == 400
      expect ann.post("/surveys", inset_balcony.replace("80", wrong)).status() == 400
    }

    expect set_inset(sign_up("bo"), inset, 90).status() == 404
    expect ann.get(inset).int_at("inset_mm") == 80
    expect set_inset(ann, inset, 500).status() == 204 and ann.get(inset).int_at("inset_mm") == 500
  })
}

test "an inset moves the railings and changes the cutting list, but not the sides" {
  with_server(() => {
    ann = sign_up("ann")
    survey = finished_survey(ann, inset_balcony)
    order = own_order(ann, survey)
    expect order.int_at("inset_mm") == 80 and railings(order) == inset_railings

    expect cuts(order) == inset_cuts
    expect List.filled_by(4, i => order.int_at("sides.{i}.length_mm")) == [3200, 1482, 3090, 1531]

    expect_refusal(set_inset(ann, survey, 90), 409, "sent")

    plain = own_order(ann, finished_survey(ann))
    expect plain.int_at("inset_mm") == 0
      and railings(plain)[0] == "AB 0 to 3200 [20,1080,2140,3200]"
    for field in ["corners", "sides"] { expect plain.json_at(field) == order.json_at(field) }
  })
}

// The refusal names a side and the trouble with it, and leaves no order and no lock.
fn expect_misfit(installer: TestClient, survey: Str, side: Str, trouble: Str) {
  orders = installer.get("/orders").body
  refusal = send(installer, survey, open_workshop(installer).text_at("code"))
  expect_refusal(refusal, 409, "does_not_fit")

  message = refusal.text_at("message")
  expect message.starts_with("the side from {side} ") and message.contains(trouble)
  expect message.ends_with("a smaller inset may help")
  expect installer.get("/orders").body == orders
  expect_refusal(withdraw(installer, survey), 409, "not_sent")
}

test "a railing runs past an inner corner, unless a wall starts there" {
  with_server(() => {
    ann = sign_up("ann")
    order = own_order(ann, survey_floor(ann, small_l(), "FA AB", inset: 100))
    expect railings(order) == [
      "BC 0 to 1400 [20,710,1400]",
      "CD 100 to 2600 [100,934,1767,2600]",
      "DE -100 to 1900 [-100,900,1900]",
      "EF 100 to 1500 [100,790,1480]",
    ]
    expect order.int_at("cutting_list.0.count") == 10

    walled = survey_floor(ann, small_l(), "FA AB DE EF", inset: 100)
    expect_misfit(ann, walled, "C to D", "misses the wall")
    expect set_inset(ann, walled, 0).status() == 204
    expect own_order(ann, walled).text_at("status") == "sent"
  })
}

test "a railing reaches from one slanted wall to the other" {
  with_server(() => {
    ann = sign_up("ann")
    floor = at([(0, 0), (3000, 0), (3500, 2000), (500, 2000)])
    expect railings(own_order(ann, survey_floor(ann, floor, "BC CD DA", inset: 80)))
      == ["AB 20 to 3020 [40,1027,2014,3000]"]
  })
}

test "a railing doesn't run on in front of a wall that's nearly in line with its side" {
  with_server(() => {
    ann = sign_up("ann")
    floor = at([(0, 0), (2000, 0), (5000, 100), (5000, 1500), (0, 1500)])
    survey = survey_floor(ann, floor, "BC CD DE EA", inset: 80)
    add_measured_mark(ann, survey, "M", "BM 1536, AM 2012, CM 3814")
    code = open_workshop(ann).text_at("code")
    expect_refusal(preview(ann, survey, code), 409, "does_not_fit")
    expect preview(ann, survey, code).body == send(ann, survey, code).body
    expect_misfit(ann, survey, "A to B", "over 500 mm past its corner")

    expect set_inset(ann, survey, 0).status() == 204
    expect railings(own_order(ann, survey)) == ["AB 0 to 2000 [20,1000,1980]"]
  })
}

test "a railing may end at a wall up to 500 mm past its corner, at either end" {
  with_server(() => {
    ann = sign_up("ann")
    code = open_workshop(ann).text_at("code")
    floor = at([(0, 0), (2000, 0), (5000, 1000), (5000, 1500), (0, 1500)])
    late = survey_floor(ann, floor, "BC CD DE EA", inset: 80)
    add_measured_mark(ann, late, "M", "AM 1312, BM 2230, DM 4817")
    expect railings(preview(ann, late, code)) == ["AB 0 to 2240 [20,1120,2220]"]
    _ = set_inset(ann, late, 168)
    expect_misfit(ann, late, "A to B", "over 500 mm past its corner")
    _ = set_inset(ann, late, 166)
    expect railings(own_order(ann, late)) == ["AB 0 to 2498 [20,840,1659,2478]"]

    leaning = at([(0, 0), (2000, 0), (2000, 1500), (-3000, 1500)])
    early = survey_floor(ann, leaning, "BC CD DA", inset: 251)
    add_measured_mark(ann, early, "M", "BM 1748, AM 1802, DM 4048")
    expect_misfit(ann, early, "A to B", "over 500 mm past its corner")
    _ = set_inset(ann, early, 250)
    expect railings(own_order(ann, early)) == ["AB -500 to 2000 [-480,340,1160,1980]"]
  })
}

test "rails don't run through a pier, though every post is on the floor" {
  with_server(() => {
    ann = sign_up("ann")
    pier = [(1800, 1500), (1800, 300), (1200, 300), (1200, 1500)]
    floor = at([(0, 0), (3000, 0), (3000, 1500)] + pier + [(0, 1500)])
    survey = survey_floor(ann, floor, "BC CD DE EF FG GH HA", inset: 350)
    expect_misfit(ann, survey, "A to B", "leaves the floor")
    _ = set_inset(ann, survey, 250)
    expect railings(own_order(ann, survey)) == ["AB 0 to 3000 [20,1007,1994,2980]"]
  })
}

test "an inset that leaves too little room is refused" {
  with_server(() => {
    ann = sign_up("ann")
    strip = survey_floor(ann, at([(0, 0), (2000, 0), (2000, 900), (0, 900)]), "BC DA", inset: 500)
    expect_misfit(ann, strip, "A to B", "another railed side")
    _ = set_inset(ann, strip, 400)
    expect own_order(ann, strip).text_at("status") == "sent"

    ledge = survey_floor(ann, at([(0, 0), (1200, 0), (1200, 500), (0, 500)]), "CD", inset: 450)
    expect_misfit(ann, ledge, "B to C", "too short")
    _ = set_inset(ann, ledge, 400)
    expect railings(own_order(ann, ledge))[1] == "BC 400 to 500 [400,480]"
  })
}

test "two railings may stand on one line, or pass it by the 2 mm for rounding" {
  with_server(() => {
    ann = sign_up("ann")
    strip = survey_floor(ann, at([(0, 0), (2000, 0), (2000, 900), (0, 900)]), "BC DA", inset: 452)
    expect_misfit(ann, strip, "A to B", "another railed side")
    _ = set_inset(ann, strip, each(450, 451))
    expect own_order(ann, strip).int_at("railings.size") == 2
  })
}
