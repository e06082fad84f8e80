// These tests run the real server on a simulated network, disk and clock.
import json
import tasks
import server/access_test { Customer }
import server/request_search
import server/scenarios {
  Reply, TestClient, anonymous, as_user, day, kill, start, stored_rows, wait,
}
import server/two_worlds
import ./railing { Panel }
import ./samples { at, stepped, true_mm, usual }
import ./site { Ends }
import ./scenes/steps {
  add_mark, add_measured_mark, balcony, cuts, enter, expect_refusal, finished_survey, inset_balcony,
  inset_cuts, inset_railings, log_in, measure, open_workshop, own_order, preview, progress,
  railings, readings, restart, send, set_blocked, set_inset, sign_up, slabs, start_survey,
  strike_out, survey_floor, with_server, withdraw,
}

with scenarios

test "a survey needs three corners, a direction and walls that are sides" {
  with_server(() => {
    ann = sign_up("ann")
    expect ann.post("/surveys", balcony).status() == 201
    expect anonymous().post("/surveys", balcony).status() == 401
    expect ann.post("/surveys", balcony.replace(`"B","C",`, "")).text_at("field") == "corners"
    expect ann.post("/surveys", balcony.replace(`"direction":"clockwise",`, "")).status() == 400

    diagonal_wall = balcony.replace(`"from":"D"`, `"from":"C"`)
    expect_refusal(ann.post("/surveys", diagonal_wall), 400, "not_a_side")
  })
}

test "surveys are listed newest first, and can be changed and deleted" {
  with_server(() => {
    ann = sign_up("ann")
    survey = start_survey(ann)
    _ = start_survey(ann, balcony.replace("Flat 4", "Flat 5"))
    first_page = ann.get("/surveys?limit=1")
    expect first_page.text_at("surveys.0.name") == "Flat 5"
    expect ann.get("/surveys?from={first_page.text_at("next")}").text_at("surveys.0.name")
      == "Flat 4"

    expect ann.get(survey).int_at("tolerance_mm") == 5
    expect ann.put("{survey}/tolerance", `{"tolerance_mm":3}`).status() == 204
    expect ann.put("{survey}/tolerance", `{"tolerance_mm":26}`).status() == 400
    expect ann.get(survey).int_at("tolerance_mm") == 3

    expect sign_up("bo").get(survey).status() == 404
    expect ann.delete(survey).status() == 204
    expect ann.get(survey).status() == 404
  })
}

test "replaced and struck-out readings stay visible, even after a crash" {
  with_server(() => {
    ann = sign_up("ann")
    survey = start_survey(ann)
    expect measure(ann, survey, "A", "B", 4230).int_at("number") == 1
    expect measure(ann, survey, "B", "A", 4320).int_at("number") == 2
    expect measure(ann, survey, "B", "C", 1500).int_at("number") == 3
    expect strike_out(ann, survey, 3).text_at("status") == "struck_out"
    expect_refusal(strike_out(ann, survey, 1), 409, "not_current")
    for number in [0, 4] { expect strike_out(ann, survey, number).status() == 404 }

    restart()
    shown = ann.get(survey)
    for i, (mm, status) in [(4230, "replaced"), (4320, "current"), (1500, "struck_out")] {
      expect shown.int_at("readings.{i}.mm") == mm
        and shown.text_at("readings.{i}.status") == status
    }
  })
}

test "a reading is a whole number of millimeters between two of the survey's points" {
  with_server(() => {
    ann = sign_up("ann")
    survey = start_survey(ann)
    for mm in [-1, 0, 100_001] {
      expect measure(ann, survey, "A", "B", mm).text_at("field") == "mm"
    }

    expect ann.post("{survey}/readings", `{"from":"A","to":"B","mm":4.32}`).status() == 400
    expect_refusal(measure(ann, survey, "A", "X", 900), 400, "unknown_point")
    expect_refusal(measure(ann, survey, "A", "A", 900), 400, "same_point")
    expect ann.get(survey).int_at("readings.size") == 0
  })
}

test "a line is blocked until it's cleared or measured" {
  with_server(() => {
    ann = sign_up("ann")
    survey = start_survey(ann)
    expect add_mark(ann, survey, "M").status() == 201
    expect_refusal(add_mark(ann, survey, "m"), 400, "name_taken")
    for to in ["C", "C", "D", "M"] {
      expect set_blocked(ann, survey, "A", to, true).status() == 204
    }

    expect ann.get(survey).int_at("blocked.size") == 3

    expect set_blocked(ann, survey, "D", "A", false).status() == 204
    expect measure(ann, survey, "M", "A", 900).status() == 201
    expect ann.get(survey).json_at("blocked") == `[{"from":"A","to":"C"}]`
  })
}

test "the service asks for each length, and tracks down a typo" {
  with_server(() => {
    ann = sign_up("ann")
    survey = start_survey(ann)
    for i, (from, to, mm) in readings {
      asked = progress(ann, survey)
      expect asked.text_at("status") == if i < 5 { "measuring" } else { "checking" }
      expect asked.text_at("next.say") == "Measure from {from} to {to}."
      _ = measure(ann, survey, from, to, if mm == 1482 { 1842 } else { mm })
    }

    clash = progress(ann, survey)
    expect clash.text_at("status") == "disagreeing" and clash.int_at("sides.size") == 0
    expect clash.text_at("next.say") == "Measure from B to C again."
    expect clash.int_at("suspects.0.reading") == 2
      and clash.text_at("suspects.0.slip") == "swapped_digits"

    _ = measure(ann, survey, "B", "C", 1482)
    done = progress(ann, survey)
    expect done.text_at("status") == "ready" and done.int_at("sides.1.length_mm") == 1482
    expect done.json_at("corners.1.angle").to_float() is some(angle) and 87.26 < angle < 87.32
  })
}

test "a blocked diagonal gives way to the other, and then to a mark" {
  with_server(() => {
    ann = sign_up("ann")
    survey = start_survey(ann)
    for (from, to, mm) in readings[..4] { _ = measure(ann, survey, from, to, mm) }
    expect progress(ann, survey).json_at("next.alternatives") == `[{"from":"A","to":"C"}]`

    _ = set_blocked(ann, survey, "B", "D", true)
    expect progress(ann, survey).text_at("next.say") == "Measure from A to C."

    _ = measure(ann, survey, "A", "C", 3462)
    asked = progress(ann, survey)
    expect asked.text_at("next.action") == "add_mark" and asked.int_at("next.anchors.size") == 3

    _ = add_mark(ann, survey, "M")
    expect progress(ann, survey).text_at("next.to") == "M"
  })
}

fn measure_once(installer: TestClient, survey: Str, i: Int) -> Reply {
  measure(installer.with_header("idempotency-key", "key-{i}"), survey, "A", "B", 4000 + i)
}

test "whatever fails, readings sent at once are each kept once, and one is current" {
  with_server(() => {
    ann = sign_up("ann")
    survey = start_survey(ann)
    replies = simulate(() => tasks.map_index(3, i => measure_once(ann, survey, i)))
    saved = ann.get(survey)
    for i, reply in replies {
      if reply.end is :status(201) {
        expect saved.int_at("readings.{reply.int_at("number") - 1}.mm") == 4000 + i
      }
    }

    // A client that got no reply can't tell if its reading was saved, so it tries again.
    expect tasks.map_index(3, i => measure_once(ann, survey, i)).all(reply => reply.status() == 201)
    shown = ann.get(survey)
    expect shown.int_at("readings.size") == 3
    for i, status in ["replaced", "replaced", "current"] {
      expect shown.text_at("readings.{i}.status") == status
    }
  })
}

test "a workshop keeps its code when its limits change" {
  with_server(() => {
    bo = sign_up("bo")
    expect bo.get("/workshop").status() == 404
    first = open_workshop(bo)
    _ = open_workshop(bo, limits: railing.Limits { ..usual, max_gap_mm: 80 })
    expect bo.get("/workshop").text_at("code") == first.text_at("code")
    expect bo.get("/workshop").int_at("limits.max_gap_mm") == 80

    crowded = json.encode(usual).replace(":1200", ":100").replace(":40", ":50")
    expect bo.put("/workshop", `{"name":"Forge","limits":` + crowded + "}").text_at("field")
      == "limits"
  })
}

test "nothing reaches the workshop until every side is confirmed" {
  with_server(() => {
    (ann, bo) = (sign_up("ann"), sign_up("bo"))
    (survey, code) = (start_survey(ann), open_workshop(bo, max_tolerance_mm: 5).text_at("code"))
    for (from, to, mm) in readings {
      expect_refusal(send(ann, survey, code), 409, "not_confirmed")
      _ = measure(ann, survey, from, to, if mm == 3090 { 3099 } else { mm })
    }

    expect_refusal(send(ann, survey, code), 409, "not_confirmed")

    // A looser tolerance confirms the survey, but not for this workshop.
    _ = ann.put("{survey}/tolerance", `{"tolerance_mm":25}`)
    expect_refusal(send(ann, survey, code), 409, "tolerance_too_loose")
    expect bo.get("/orders").int_at("orders.size") == 0

    _ = ann.put("{survey}/tolerance", `{"tolerance_mm":5}`)
    _ = measure(ann, survey, "C", "D", 3090)
    expect_refusal(send(ann, survey, "guess"), 400, "unknown_workshop")
    expect send(ann, survey, code).status() == 201
    expect bo.get("/orders").text_at("orders.0.name") == "Flat 4"
  })
}

test "a needle of a corner is named, and isn't sent" {
  with_server(() => {
    ann = sign_up("ann")
    survey = start_survey(
      ann,
      `{"name":"Bow","corners":["A","B","C","D","E"],"direction":"counterclockwise"}`,
    )

    // B and C traded names, on a front that's bowed by 20 mm.
    _ = add_mark(ann, survey, "M")
    enter(ann, survey, "AB 4000, AC 2000, AD 4308, AE 1600, AM 1749, BC 2000, BD 1600, BE 4308")
    enter(ann, survey, "BM 2657, CD 2549, CE 2549, CM 1012, DE 4000, DM 2596, EM 1655")
    shown = progress(ann, survey)
    expect shown.text_at("status") == "crossed"
    expect shown.text_at("next.say").contains("too sharp at B (")
    expect shown.text_at("next.say").contains("the corners may be out of order")

    expect_refusal(send(ann, survey, open_workshop(ann).text_at("code")), 409, "not_confirmed")
  })
}

// Does what's asked, except that A to C always reads 60 mm long and every line to a mark is
// blocked. Returns the first answer that isn't a request.
fn follow_with_bent_tape(installer: TestClient, survey: Str) -> Reply {
  for step in 0..=50 {
    asked = progress(installer, survey)
    match asked.text_at("next.action") {
      "add_mark" => _ = add_mark(installer, survey, "M{step}")
      "strike_out" => _ = strike_out(installer, survey, asked.int_at("next.reading"))
      "measure" | "measure_again" => {
        (from, to) = (asked.text_at("next.from"), asked.text_at("next.to"))
        _ = match readings.first_where(((a, b, _)) => a == from and b == to) {
          some((_, _, mm)) =>
            measure(installer, survey, from, to, if mm == 3462 { 3522 } else { mm })
          none => set_blocked(installer, survey, from, to, true)
        }
      }
      else => return asked
    }
  }

  panic("the requests never ended")
}

test "a disagreement that nothing can settle is left unsettled, until the readings change" {
  with_server(() => {
    ann = sign_up("ann")
    (survey, code) = (start_survey(ann), open_workshop(ann).text_at("code"))
    stopped = follow_with_bent_tape(ann, survey)
    expect stopped.text_at("next.action") == "unsettled"
    expect readings.all(((from, to, _)) => stopped.text_at("next.say").contains("{from} to {to}"))

    expect_refusal(send(ann, survey, code), 409, "not_confirmed")

    for (from, to, mm) in readings { _ = measure(ann, survey, from, to, mm) }
    expect progress(ann, survey).text_at("status") == "ready"
    expect send(ann, survey, code).status() == 201
  })
}

test "only the chosen workshop gets the order, made to the limits that it had then" {
  with_server(() => {
    (ann, bo, cy) = (sign_up("ann"), sign_up("bo"), sign_up("cy"))
    _ = open_workshop(cy)
    survey = finished_survey(ann)
    path = "/orders/{send(ann, survey, open_workshop(bo).text_at("code")).text_at("order")}"
    expect ann.get(path).status() == 404 and cy.get(path).status() == 404

    order = bo.get(path)
    expect order.json_at("corners") == progress(ann, survey).json_at("corners")
    expect order.text_at("installer") == "ann"
    expect order.int_at("railings.size") == 3
    expect order.json_at("railings.0.posts_mm") == "[20,1080,2140,3200]"
    expect order.json_at("railings.0.panels.0")
      == `{"length_mm":1020,"bars":9,"gaps_mm":[92,91,91,91,91,91,91,91,91,92]}`
    expect order.json_at("cutting_list.0") == `{"part":"post","length_mm":1100,"count":9}`

    _ = open_workshop(bo, limits: railing.Limits { ..usual, max_gap_mm: 80 })
    expect_refusal(measure(ann, survey, "A", "B", 3201), 409, "sent")
    expect ann.delete("{survey}?keep_order=true").status() == 204
    expect bo.get(path).body == order.body
  })
}

test "a long side that wide boards can't fill isn't just called too short" {
  with_server(() => {
    ann = sign_up("ann")
    boards = railing.Limits { ..usual, bar_width_mm: 160, max_gap_mm: 10 }
    refusal = send(ann, finished_survey(ann), open_workshop(ann, limits: boards).text_at("code"))
    expect_refusal(refusal, 409, "does_not_fit")
    expect refusal.text_at("message").ends_with("no whole number of bars fills its panels")
  })
}

test "the first side that doesn't fit is named by its corners" {
  with_server(() => {
    ann = sign_up("ann")
    boards = railing.Limits { ..usual, bar_width_mm: 140, max_gap_mm: 10 }
    refusal = send(ann, finished_survey(ann), open_workshop(ann, limits: boards).text_at("code"))
    expect_refusal(refusal, 409, "does_not_fit")
    expect refusal.text_at("message").starts_with("the side from B to C is ")
  })
}

test "whichever side doesn't fit, its corners are named just as the installer wrote them" {
  with_server(() => {
    ann = sign_up("ann")
    names: List<Text> = [`"door"`, `{to}`, `Süd\`, `{from} 100%`]
    ends = List.filled_by(4, i => Ends { from: names[i], to: names[(i + 1) % 4] })

    // Slabs fill no side, so it's the first one that isn't a wall.
    side = each(0..4)
    plan = json.object().put("name", "Flat").put("corners", names).put("direction", "clockwise")
    survey = start_survey(ann, plan.put("walls", copy ends[..side]).finish())
    for (from, to, mm) in readings {
      _ = measure(ann, survey, names[Int(from[0] - 'A')], names[Int(to[0] - 'A')], mm)
    }

    refusal = send(ann, survey, open_workshop(ann, limits: slabs).text_at("code"))
    expect_refusal(refusal, 409, "does_not_fit")
    expect refusal.text_at("message")
      .starts_with("the side from {ends[side].from} to {ends[side].to} is ")
  })
}

test "a withdrawn order stays on the workshop's list, and its survey reopens" {
  with_server(() => {
    (ann, bo) = (sign_up("ann"), sign_up("bo"))
    (survey, code) = (finished_survey(ann), open_workshop(bo).text_at("code"))
    expect_refusal(withdraw(ann, survey), 409, "not_sent")
    _ = send(ann, survey, code)
    expect withdraw(ann, survey).status() == 204
    expect measure(ann, survey, "A", "B", 3201).status() == 201

    second = "/orders/{send(ann, survey, code).text_at("order")}"
    orders = bo.get("/orders")
    expect orders.text_at("orders.0.status") == "sent"
      and orders.text_at("orders.1.status") == "withdrawn"

    expect ann.delete(second).status() == 404 and bo.delete(second).status() == 204
    expect withdraw(ann, survey).status() == 204
    expect bo.get("/orders").int_at("orders.size") == 1
  })
}

test "a sent survey is deleted only once it's withdrawn, or if its order is to be kept" {
  with_server(() => {
    (ann, bo) = (sign_up("ann"), sign_up("bo"))
    (survey, code) = (finished_survey(ann), open_workshop(bo).text_at("code"))
    order = "/orders/{send(ann, survey, code).text_at("order")}"
    as_sent = (ann.get(survey).body, bo.get(order).body)
    for query in ["", "?keep_order=false"] {
      refusal = ann.delete("{survey}{query}")
      expect_refusal(refusal, 409, "sent")
      expect refusal.text_at("message").contains("withdraw")
      expect refusal.text_at("message").contains("DELETE /surveys/:id?keep_order=true")
    }

    expect ann.delete("{survey}?keep_order=maybe").status() == 400
    for query in ["", "?keep_order=true"] { expect bo.delete("{survey}{query}").status() == 404 }
    expect (ann.get(survey).body, bo.get(order).body) == as_sent

    _ = withdraw(ann, survey)
    expect ann.delete("{survey}{each("", "?keep_order=true")}").status() == 204
    expect bo.get(order).text_at("status") == "withdrawn"

    finished = finished_survey(ann)
    kept = "/orders/{send(ann, finished, code).text_at("order")}"
    expect ann.delete("{finished}?keep_order=true").status() == 204
    expect ann.get(finished).status() == 404 and bo.get(kept).text_at("status") == "sent"
  })
}

type Move = send | withdraw | delete | delete_and_keep

test "whatever is done at once, a live order can be withdrawn unless it was kept on purpose" (
  rounds: [[Move; 2]; 3],
) {
  with_server(() => {
    (ann, bo) = (sign_up("ann"), sign_up("bo"))
    (survey, code) = (finished_survey(ann), open_workshop(bo).text_at("code"))
    replies = simulate(only: [], () => rounds.flat_map(moves => tasks.map_index(2, i => {
      reply = match moves[i] {
        :send => send(ann, survey, code)
        :withdraw => withdraw(ann, survey)
        :delete => ann.delete(survey)
        :delete_and_keep => ann.delete("{survey}?keep_order=true")
      }

      (moves[i], reply.status())
    })))

    _ = withdraw(ann, survey)
    orders = bo.get("/orders")
    for i in 0..orders.int_at("orders.size") {
      expect orders.text_at("orders.{i}.status") == "withdrawn"
        or replies.has((:delete_and_keep, 204))
    }
  })
}

test "an account can be deleted while a survey is sent, and its order stands" {
  with_server(() => {
    (ann, bo) = (sign_up("ann"), sign_up("bo"))
    _ = send(ann, finished_survey(ann), open_workshop(bo).text_at("code"))
    expect ann.delete("/me").status() == 204
    wait(1m)
    expect bo.get("/orders").text_at("orders.0.status") == "sent"
  })
}

test "a workshop whose account was deleted gets no order, even before its rows are gone" {
  with_server(() => {
    (ann, bo) = (sign_up("ann"), sign_up("bo"))
    (survey, code) = (finished_survey(ann), open_workshop(bo).text_at("code"))
    refusal = simulate(only: [], () => {
      expect bo.delete("/me").status() == 204
      send(ann, survey, code)
    })

    expect_refusal(refusal, 400, "unknown_workshop")
    expect measure(ann, survey, "A", "B", 3201).status() == 201
  })
}

test "a workshop's new code replaces the old one, and its orders stay" {
  with_server(() => {
    (ann, bo) = (sign_up("ann"), sign_up("bo"))
    (first, second, opened) = (finished_survey(ann), finished_survey(ann), open_workshop(bo))
    leaked = opened.text_at("code")
    order = "/orders/{send(ann, first, leaked).text_at("order")}"
    as_sent = bo.get(order).body

    renewed = bo.post("/workshop/code", "")
    expect renewed.status() == 200 and renewed.body == bo.get("/workshop").body
    code = renewed.text_at("code")
    expect code != leaked and renewed.body == opened.body.replace(leaked, code)
    expect open_workshop(bo).text_at("code") == code
    expect ann.post("/workshop/code", "").status() == 404 and ann.get("/workshop").status() == 404

    if each(false, true) { restart() }

    expect_refusal(send(ann, second, leaked), 400, "unknown_workshop")
    expect send(ann, second, code).status() == 201

    expect bo.get(order).body == as_sent
    expect withdraw(ann, first).status() == 204
    expect bo.get(order).text_at("status") == "withdrawn"
  })
}

fn renew_or_edit(owner: TestClient, i: Int) -> Reply {
  once = owner.with_header("idempotency-key", "key-{i}")
  if i == 1 { open_workshop(once, "New forge") } else { once.post("/workshop/code", "") }
}

test "whatever fails or is done at once, only a workshop's latest code takes an order" {
  with_server(() => {
    (ann, bo) = (sign_up("ann"), sign_up("bo"))
    (survey, leaked) = (finished_survey(ann), open_workshop(bo).text_at("code"))
    replies = simulate(() => tasks.map_index(3, i => renew_or_edit(bo, i)))

    // A workshop that got no reply tries again.
    retried = tasks.map_index(3, i => renew_or_edit(bo, i))
    expect retried.all(reply => reply.status() == 200)

    latest = bo.get("/workshop").text_at("code")
    given = (replies + retried).filter(it => it.end is :status(200)).map(it => it.text_at("code"))
    expect latest != leaked and given.has(latest)
    for code in [leaked] + given.filter(it => it != latest) {
      expect_refusal(send(ann, survey, code), 400, "unknown_workshop")
    }

    expect send(ann, survey, latest).status() == 201
  })
}

test "of two sends and a wrong reading at once, at most one gets through" {
  with_server(() => {
    ann = sign_up("ann")
    (survey, code) = (finished_survey(ann), open_workshop(ann).text_at("code"))
    statuses = simulate(only: [], () => tasks.map_index(3, i => {
      (if i == 1 { measure(ann, survey, "A", "B", 2300) } else { send(ann, survey, code) }).status()
    }))

    expect statuses.sorted() == [201, 409, 409]
    expect ann.get("/orders").int_at("orders.size") == if statuses[1] == 201 { 0 } else { 1 }
  })
}

test "whatever fails, a send that's retried makes one order" {
  with_server(() => {
    ann = sign_up("ann")
    (survey, code) = (finished_survey(ann), open_workshop(ann).text_at("code"))
    once = ann.with_header("idempotency-key", "send")
    _ = simulate(() => send(once, survey, code))
    id = send(once, survey, code).text_at("order")
    orders = ann.get("/orders")
    expect orders.int_at("orders.size") == 1 and orders.text_at("orders.0.id") == id
    expect ann.get(survey).text_at("order") == id
  })
}

test "an inset is a whole number from 0 to 500, and changes no request or check" {
  with_server(() => {
    ann = sign_up("ann")
    (plain, inset) = (start_survey(ann), start_survey(ann, inset_balcony))
    expect ann.get(plain).int_at("inset_mm") == 0 and ann.get(inset).int_at("inset_mm") == 80
    for (from, to, mm) in readings {
      for survey in [plain, inset] { _ = measure(ann, survey, from, to, mm) }
      expect progress(ann, inset).body == progress(ann, plain).body
    }

    for wrong in ["-1", "501", "80.5"] {
      expect ann.put("{inset}/inset", "\{\"inset_mm\":{wrong}}").status() == 400
      expect ann.post("/surveys", inset_balcony.replace("80", wrong)).status() == 400
    }

    expect set_inset(sign_up("bo"), inset, 90).status() == 404
    expect ann.get(inset).int_at("inset_mm") == 80
    expect set_inset(ann, inset, 500).status() == 204 and ann.get(inset).int_at("inset_mm") == 500
  })
}

test "an inset moves the railings and changes the cutting list, but not the sides" {
  with_server(() => {
    ann = sign_up("ann")
    survey = finished_survey(ann, inset_balcony)
    order = own_order(ann, survey)
    expect order.int_at("inset_mm") == 80 and railings(order) == inset_railings

    expect cuts(order) == inset_cuts
    expect List.filled_by(4, i => order.int_at("sides.{i}.length_mm")) == [3200, 1482, 3090, 1531]

    expect_refusal(set_inset(ann, survey, 90), 409, "sent")

    plain = own_order(ann, finished_survey(ann))
    expect plain.int_at("inset_mm") == 0
      and railings(plain)[0] == "AB 0 to 3200 [20,1080,2140,3200]"
    for field in ["corners", "sides"] { expect plain.json_at(field) == order.json_at(field) }
  })
}

// The refusal names a side and the trouble with it, and leaves no order and no lock.
fn expect_misfit(installer: TestClient, survey: Str, side: Str, trouble: Str) {
  orders = installer.get("/orders").body
  refusal = send(installer, survey, open_workshop(installer).text_at("code"))
  expect_refusal(refusal, 409, "does_not_fit")

  message = refusal.text_at("message")
  expect message.starts_with("the side from {side} ") and message.contains(trouble)
  expect message.ends_with("a smaller inset may help")
  expect installer.get("/orders").body == orders
  expect_refusal(withdraw(installer, survey), 409, "not_sent")
}

test "a railing runs past an inner corner, unless a wall starts there" {
  with_server(() => {
    ann = sign_up("ann")
    order = own_order(ann, survey_floor(ann, stepped(), "FA AB", inset: 100))
    expect railings(order) == [
      "BC 0 to 1400 [20,710,1400]",
      "CD 100 to 2600 [100,934,1767,2600]",
      "DE -100 to 1900 [-100,900,1900]",
      "EF 100 to 1500 [100,790,1480]",
    ]
    expect order.int_at("cutting_list.0.count") == 10

    walled = survey_floor(ann, stepped(), "FA AB DE EF", inset: 100)
    expect_misfit(ann, walled, "C to D", "misses the wall")
    expect set_inset(ann, walled, 0).status() == 204
    expect own_order(ann, walled).text_at("status") == "sent"
  })
}

test "a railing reaches from one slanted wall to the other" {
  with_server(() => {
    ann = sign_up("ann")
    floor = at([(0, 0), (3000, 0), (3500, 2000), (500, 2000)])
    expect railings(own_order(ann, survey_floor(ann, floor, "BC CD DA", inset: 80)))
      == ["AB 20 to 3020 [40,1027,2014,3000]"]
  })
}

test "a railing doesn't run on in front of a wall that's nearly in line with its side" {
  with_server(() => {
    ann = sign_up("ann")
    floor = at([(0, 0), (2000, 0), (5000, 100), (5000, 1500), (0, 1500)])
    survey = survey_floor(ann, floor, "BC CD DE EA", inset: 80)
    add_measured_mark(ann, survey, "M", "BM 1536, AM 2012, CM 3814")
    code = open_workshop(ann).text_at("code")
    expect_refusal(preview(ann, survey, code), 409, "does_not_fit")
    expect preview(ann, survey, code).body == send(ann, survey, code).body
    expect_misfit(ann, survey, "A to B", "over 500 mm past its corner")

    expect set_inset(ann, survey, 0).status() == 204
    expect railings(own_order(ann, survey)) == ["AB 0 to 2000 [20,1000,1980]"]
  })
}

test "a railing may end at a wall up to 500 mm past its corner, at either end" {
  with_server(() => {
    ann = sign_up("ann")
    code = open_workshop(ann).text_at("code")
    floor = at([(0, 0), (2000, 0), (5000, 1000), (5000, 1500), (0, 1500)])
    late = survey_floor(ann, floor, "BC CD DE EA", inset: 80)
    add_measured_mark(ann, late, "M", "AM 1312, BM 2230, DM 4817")
    expect railings(preview(ann, late, code)) == ["AB 0 to 2240 [20,1120,2220]"]
    _ = set_inset(ann, late, 168)
    expect_misfit(ann, late, "A to B", "over 500 mm past its corner")
    _ = set_inset(ann, late, 166)
    expect railings(own_order(ann, late)) == ["AB 0 to 2498 [20,840,1659,2478]"]

    leaning = at([(0, 0), (2000, 0), (2000, 1500), (-3000, 1500)])
    early = survey_floor(ann, leaning, "BC CD DA", inset: 251)
    add_measured_mark(ann, early, "M", "BM 1748, AM 1802, DM 4048")
    expect_misfit(ann, early, "A to B", "over 500 mm past its corner")
    _ = set_inset(ann, early, 250)
    expect railings(own_order(ann, early)) == ["AB -500 to 2000 [-480,340,1160,1980]"]
  })
}

test "rails don't run through a pier, though every post is on the floor" {
  with_server(() => {
    ann = sign_up("ann")
    pier = [(1800, 1500), (1800, 300), (1200, 300), (1200, 1500)]
    floor = at([(0, 0), (3000, 0), (3000, 1500)] + pier + [(0, 1500)])
    survey = survey_floor(ann, floor, "BC CD DE EF FG GH HA", inset: 350)
    expect_misfit(ann, survey, "A to B", "leaves the floor")
    _ = set_inset(ann, survey, 250)
    expect railings(own_order(ann, survey)) == ["AB 0 to 3000 [20,1007,1994,2980]"]
  })
}

test "an inset that leaves too little room is refused" {
  with_server(() => {
    ann = sign_up("ann")
    strip = survey_floor(ann, at([(0, 0), (2000, 0), (2000, 900), (0, 900)]), "BC DA", inset: 500)
    expect_misfit(ann, strip, "A to B", "another railed side")
    _ = set_inset(ann, strip, 400)
    expect own_order(ann, strip).text_at("status") == "sent"

    ledge = survey_floor(ann, at([(0, 0), (1200, 0), (1200, 500), (0, 500)]), "CD", inset: 450)
    expect_misfit(ann, ledge, "B to C", "too short")
    _ = set_inset(ann, ledge, 400)
    expect railings(own_order(ann, ledge))[1] == "BC 400 to 500 [400,480]"
  })
}

test "two railings may stand on one line, or pass it by the 2 mm for rounding" {
  with_server(() => {
    ann = sign_up("ann")
    strip = survey_floor(ann, at([(0, 0), (2000, 0), (2000, 900), (0, 900)]), "BC DA", inset: 452)
    expect_misfit(ann, strip, "A to B", "another railed side")
    _ = set_inset(ann, strip, each(450, 451))
    expect own_order(ann, strip).int_at("railings.size") == 2
  })
}

test "a workshop's least inset is from 0 to 500, and is 0 whenever it's left out" {
  with_server(() => {
    bo = sign_up("bo")
    expect open_workshop(bo, min_inset_mm: 500).int_at("min_inset_mm") == 500
    for wrong in [-1, 501] {
      expect open_workshop(bo, min_inset_mm: wrong).status() == 400
    }

    _ = bo.post("/workshop/code", "")
    expect bo.get("/workshop").int_at("min_inset_mm") == 500
    _ = open_workshop(bo)
    expect bo.get("/workshop").int_at("min_inset_mm") == 0
  })
}

test "too small an inset is refused, after the tolerance and before the fit" {
  with_server(() => {
    (ann, bo) = (sign_up("ann"), sign_up("bo"))
    (survey, code) =
      (finished_survey(ann), open_workshop(bo, limits: slabs, min_inset_mm: 80).text_at("code"))
    _ = set_inset(ann, survey, 79)
    _ = ann.put("{survey}/tolerance", `{"tolerance_mm":6}`)
    expect_refusal(send(ann, survey, code), 409, "tolerance_too_loose")

    _ = ann.put("{survey}/tolerance", `{"tolerance_mm":5}`)
    refusal = send(ann, survey, code)
    expect_refusal(refusal, 409, "inset_too_small")
    expect refusal.text_at("message").contains("80 mm")

    _ = set_inset(ann, survey, 80)
    expect_refusal(send(ann, survey, code), 409, "does_not_fit")
    _ = open_workshop(bo, min_inset_mm: 80)
    expect send(ann, survey, code).status() == 201
  })
}

test "the installer sees a sent survey's order just as the workshop does, while there is one" {
  with_server(() => {
    (ann, bo) = (sign_up("ann"), sign_up("bo"))
    survey = finished_survey(ann, inset_balcony)
    expect_refusal(ann.get("{survey}/order"), 409, "not_sent")

    first = "/orders/{send(ann, survey, open_workshop(bo).text_at("code")).text_at("order")}"
    _ = open_workshop(bo, min_inset_mm: 100)
    expect railings(ann.get("{survey}/order")) == inset_railings

    _ = open_workshop(bo, limits: railing.Limits { ..usual, max_post_spacing_mm: 800 })
    code = bo.post("/workshop/code", "").text_at("code")
    if each(false, true) { restart() }

    expect ann.get("{survey}/order").body == bo.get(first).body
    expect railings(ann.get("{survey}/order")) == inset_railings
    expect bo.get("{survey}/order").status() == 404 and set_inset(bo, survey, 90).status() == 404
    expect ann.get(first).status() == 404 and ann.get("/orders").int_at("orders.size") == 0

    _ = withdraw(ann, survey)
    expect_refusal(ann.get("{survey}/order"), 409, "not_sent")

    second = "/orders/{send(ann, survey, code).text_at("order")}"
    expect railings(ann.get("{survey}/order"))[0] == "AB 2 to 3116 [22,796,1570,2343,3116]"
    expect bo.delete(second).status() == 204
    expect_refusal(ann.get("{survey}/order"), 410, "order_gone")
    expect withdraw(ann, survey).status() == 204
  })
}

test "an order is gone with its workshop's account, even before its row is" {
  with_server(() => {
    (ann, bo) = (sign_up("ann"), sign_up("bo"))
    survey = finished_survey(ann)
    _ = send(ann, survey, open_workshop(bo).text_at("code"))
    at_once = simulate(only: [], () => {
      expect bo.delete("/me").status() == 204
      ann.get("{survey}/order")
    })

    expect_refusal(at_once, 410, "order_gone")
    wait(1m)
    expect_refusal(ann.get("{survey}/order"), 410, "order_gone")
    expect withdraw(ann, survey).status() == 204
  })
}

// Each field of a reply but these, with its JSON.
fn fields_but(reply: Reply, left_out: [Str]) -> List<(Text, Text)> {
  names = json.parse(reply.body).root().entries().map(member => Text(member.name))
  expect left_out.all(name => names.has(name))
  names.filter(name => not left_out.has(name)).map(name => (name, reply.json_at(name)))
}

fn expect_same_order(previewed: Reply, order: Reply) {
  expect fields_but(previewed, ["workshop_name"]) == fields_but(order, ["id", "status", "sent_at"])
}

test "a preview shows the order that sending would make, and stores nothing" {
  with_server(() => {
    (ann, bo) = (sign_up("ann"), sign_up("bo"))
    (survey, code) = (finished_survey(ann, inset_balcony), open_workshop(bo).text_at("code"))

    // Not even its idempotency key is used up.
    (once, rows) = (ann.with_header("idempotency-key", "key"), stored_rows())
    previewed = preview(once, survey, code)
    expect previewed.status() == 200 and railings(previewed) == inset_railings
    expect previewed.text_at("workshop_name") == "Forge"
    expect stored_rows() == rows and bo.get("/orders").int_at("orders.size") == 0
    expect_refusal(ann.get("{survey}/order"), 409, "not_sent")
    expect preview(bo, survey, code).status() == 404

    _ = set_inset(ann, survey, 90)
    expect preview(once, survey, code).int_at("inset_mm") == 90
    _ = set_inset(ann, survey, 80)
    expect_same_order(previewed, bo.get("/orders/{send(once, survey, code).text_at("order")}"))
    expect preview(bo, survey, code).status() == 404
  })
}

table Refusal         | status: Int {
  not_confirmed       | 409
  unknown_workshop    | 400
  tolerance_too_loose | 409
  inset_too_small     | 409
  does_not_fit        | 409
  sent                | 409
}

test "a preview is refused just as sending is" {
  with_server(() => {
    (ann, bo) = (sign_up("ann"), sign_up("bo"))
    (survey, refusal) = (finished_survey(ann, inset_balcony), each(Refusal.all))
    var code = open_workshop(bo, min_inset_mm: 80).text_at("code")
    match refusal {
      :not_confirmed => _ = strike_out(ann, survey, 6)
      :unknown_workshop => code = "guess"
      :tolerance_too_loose => _ = ann.put("{survey}/tolerance", `{"tolerance_mm":6}`)
      :inset_too_small => _ = set_inset(ann, survey, 79)
      :does_not_fit => _ = open_workshop(bo, limits: slabs, min_inset_mm: 80)
      :sent => _ = send(ann, survey, code)
    }

    previewed = preview(ann, survey, code)
    expect_refusal(previewed, refusal.status, refusal.name)
    expect previewed.body == send(ann, survey, code).body
  })
}

test "of a preview, a send and a new inset at once, each order that's shown is whole" {
  with_server(() => {
    (ann, bo) = (sign_up("ann"), sign_up("bo"))
    (survey, code) = (finished_survey(ann), open_workshop(bo).text_at("code"))
    replies = simulate(only: [], () => tasks.map_index(3, i => match i {
      0 => preview(ann, survey, code)
      1 => send(ann, survey, code)
      else => set_inset(ann, survey, 80)
    }))

    // Only the new inset can get in the send's way, and only the send in the inset's.
    is_sent = replies[1].status() == 201
    expect bo.get("/orders").int_at("orders.size") == if is_sent { 1 } else { 0 }
    if not is_sent {
      expect_refusal(replies[1], 409, "changed")
      expect send(ann, survey, code).status() == 201
    }

    order = ann.get("{survey}/order")
    expect order.int_at("inset_mm") == if replies[2].status() == 204 { 80 } else { 0 }
    if replies[0].status() != 200 {
      expect replies[0].text_at("error") is "sent" | "changed"
    } else if replies[0].int_at("inset_mm") == order.int_at("inset_mm") {
      expect_same_order(replies[0], order)
    } else {
      expect railings(replies[0])[0] == "AB 0 to 3200 [20,1080,2140,3200]"
    }
  })
}

fn panels(order: Reply, side: Int) -> List<Panel> {
  json.decode<List<Panel>>(order.json_at("railings.{side}.panels"))
}

// A panel whose gaps are `first`, then `count` of `spacer`, and then `last`.
fn spaced(length_mm: Int, first: Int, count: Size, spacer: Int, last: Int) -> Panel {
  Panel { length_mm, bars: count + 1, gaps_mm: [first] + List.filled(count, spacer) + [last] }
}

fn expect_spaced_flat(order: Reply) {
  expect railings(order) == inset_railings and cuts(order) == inset_cuts
  expect panels(order, 0)
    == [spaced(992, 90, 8, 88, 90)] + List.filled(2, spaced(991, 90, 8, 88, 89))
  expect panels(order, 1) == [spaced(622, 95, 4, 93, 95), spaced(621, 95, 4, 93, 94)]
  expect panels(order, 2)
    == List.filled(2, spaced(959, 99, 7, 95, 99)) + [spaced(958, 99, 7, 95, 98)]
}

test "one spacer sets each panel, in the preview and both copies, and after a restart" {
  with_server(() => {
    (ann, bo) = (sign_up("ann"), sign_up("bo"))
    (survey, code) = (finished_survey(ann, inset_balcony), open_workshop(bo).text_at("code"))
    expect_spaced_flat(preview(ann, survey, code))

    order = "/orders/{send(ann, survey, code).text_at("order")}"
    if each(false, true) { restart() }

    expect_spaced_flat(bo.get(order))
    expect_spaced_flat(ann.get("{survey}/order"))
  })
}

test "closer posts make shorter panels, each with its own spacer" {
  with_server(() => {
    ann = sign_up("ann")
    close = railing.Limits { ..usual, max_post_spacing_mm: 800 }
    order = own_order(ann, finished_survey(ann, inset_balcony), close)
    expect order.json_at("railings.0.posts_mm") == "[22,796,1570,2343,3116]"
    expect panels(order, 0)
      == List.filled(2, spaced(734, 96, 5, 94, 96)) + List.filled(2, spaced(733, 96, 5, 94, 95))
    expect panels(order, 2) == List.filled(4, spaced(709, 91, 5, 91, 91))
  })
}

// Orders a railing for one side of a rectangle, and returns its only panel.
fn opening(
  installer: TestClient,
  width: Int,
  height: Int,
  limits: railing.Limits = usual,
) -> Panel {
  floor = at([(0, 0), (width, 0), (width, height), (0, height)])
  order = own_order(installer, survey_floor(installer, floor, "BC CD DA", inset: 0), limits)
  [panel] = panels(order, 0) else panic("it has one panel")
  panel
}

test "spare millimeters go to the end gaps, and an odd one to the first" {
  with_server(() => {
    ann = sign_up("ann")
    expect opening(ann, 1087, 1000) == spaced(1007, 94, 8, 89, 93)
    expect opening(ann, 1088, 1000) == spaced(1008, 90, 8, 90, 90)
    expect opening(ann, 1089, 1000) == spaced(1009, 91, 8, 90, 90)

    boards = railing.Limits { ..usual, bar_width_mm: 140, max_gap_mm: 40 }
    expect opening(ann, 1084, 1000, boards) == spaced(1004, 25, 5, 23, 24)
  })
}

test "a panel may have no bars, one or two" {
  with_server(() => {
    ann = sign_up("ann")
    expect opening(ann, 160, 200) == Panel { length_mm: 80, bars: 0, gaps_mm: [80] }
    expect opening(ann, 241, 300) == Panel { length_mm: 161, bars: 1, gaps_mm: [75, 74] }
    expect opening(ann, 340, 300) == Panel { length_mm: 260, bars: 2, gaps_mm: [79, 78, 79] }
  })
}

test "no end gap is wider than the workshop allows, and no opening is refused for that" {
  with_server(() => {
    ann = sign_up("ann")

    // A spacer of 98 would leave end gaps of 100 and 99.
    expect opening(ann, 1171, 1000) == spaced(1091, 96, 8, 99, 95)

    slats = railing.Limits { ..usual, bar_width_mm: 20, max_gap_mm: 10 }
    expect opening(ann, 701, 700, slats).gaps_mm == [10, 10, 10] + List.filled(19, 9)
  })
}

// The next tests find each route by themselves. If they can't make a request work, send one here.
fn set_up_customer(name: Str) -> Customer {
  (owner, spare) = (sign_up(name), log_in(name))
  survey = start_survey(owner, balcony.replace("Flat 4", "{name}'s flat"))
  _ = measure(owner, survey, "A", "B", 4230)
  _ = add_mark(owner, survey, "M")
  for blocked in [true, false] { _ = set_blocked(owner, survey, "A", "M", blocked) }
  _ = strike_out(owner, survey, 1)
  _ = measure(owner, survey, "A", "B", 4320)
  mirrored = balcony.replace(`"clockwise"`, `"counterclockwise","tolerance_mm":3,"inset_mm":80`)
  _ = progress(owner, start_survey(owner, mirrored.replace(`"B"`, json.quote("{name}'s door"))))
  _ = open_workshop(owner, min_inset_mm: 80)
  code = open_workshop(owner, "{name}'s forge", max_tolerance_mm: 5).text_at("code")
  loft = finished_survey(owner, balcony.replace("Flat 4", "{name}'s loft"))
  _ = preview(owner, loft, code)
  _ = send(owner, loft, code)
  _ = withdraw(owner, loft)
  _ = send(owner, loft, code)
  Customer { people: [owner], leavers: [(spare, spare.new_request("POST", "/logout", ""))] }
}

test "each route keeps customers apart" {
  set_time_limit(5m)

  // A workshop's code is meant to work for whoever it's given to.
  access_test.run(with_server, set_up_customer, [
    :shared_input("POST /surveys/:id/send", "workshop"),
    :shared_input("POST /surveys/:id/preview", "workshop"),
  ])
}

test "no sequence of requests breaks a rule" (seed: request_search.Seed) {
  request_search.run(with_server, seed, set_up_customer, except: ["POST /surveys/:id/preview"])
}

test "nobody else can tell that Ann has a survey" {
  two_worlds.run(with_server, worlds => {
    (ann, bo) = (set_up_customer("ann").people[0], set_up_customer("bo").people[0])
    _ = worlds.secretly(
      owner: ann,
      outsiders: [bo, anonymous()],
      () => ann.post("/surveys", balcony),
    )
  })
}

test "an old session needs the password to delete the account" {
  with_server(() => {
    ann = sign_up("ann")
    wait(day)
    expect ann.delete("/me").status() == 403
    expect ann.call("DELETE", "/me", `{"password":"ann password"}`).status() == 204
  })
}
