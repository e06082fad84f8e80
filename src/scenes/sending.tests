// Sending a survey to a workshop, and what gets it refused.
import json
import tasks
import server/scenarios
import /src/railing { Limits }
import /src/samples { usual }
import /src/site { Ends }
import ./steps {
  expect_refusal, finished_survey, measure, open_workshop, progress, readings, send, set_inset,
  sign_up, slabs, start_survey, with_server,
}

with scenarios

test "nothing reaches the workshop until every side is confirmed" {
  with_server(() => {
    (ann, bo) = (sign_up("ann"), sign_up("bo"))
    (survey, code) = (start_survey(ann), open_workshop(bo, max_tolerance_mm: 5).text_at("code"))
    for (from, to, mm) in readings {
      expect_refusal(send(ann, survey, code), 409, "not_confirmed")
      _ = measure(ann, survey, from, to, if mm == 3090 { 3099 } else { mm })
    }

    expect_refusal(send(ann, survey, code), 409, "not_confirmed")

    // A looser tolerance confirms the survey, but not for this workshop.
    _ = ann.put("{survey}/tolerance", `{"tolerance_mm":25}`)
    expect_refusal(send(ann, survey, code), 409, "tolerance_too_loose")
    expect bo.get("/orders").int_at("orders.size") == 0

    _ = ann.put("{survey}/tolerance", `{"tolerance_mm":5}`)
    _ = measure(ann, survey, "C", "D", 3090)
    expect_refusal(send(ann, survey, "guess"), 400, "unknown_workshop")
    expect send(ann, survey, code).status() == 201
    expect bo.get("/orders").text_at("orders.0.name") == "Flat 4"
  })
}

test "only the chosen workshop gets the order, made to the limits that it had then" {
  with_server(() => {
    (ann, bo, cy) = (sign_up("ann"), sign_up("bo"), sign_up("cy"))
    _ = open_workshop(cy)
    survey = finished_survey(ann)
    path = "/orders/{send(ann, survey, open_workshop(bo).text_at("code")).text_at("order")}"
    expect ann.get(path).status() == 404 and cy.get(path).status() == 404

    order = bo.get(path)
    expect order.json_at("corners") == progress(ann, survey).json_at("corners")
    expect order.text_at("installer") == "ann"
    expect order.int_at("railings.size") == 3
    expect order.json_at("railings.0.posts_mm") == "[20,1080,2140,3200]"
    expect order.json_at("railings.0.panels.0")
      == `{"length_mm":1020,"bars":9,"gaps_mm":[92,91,91,91,91,91,91,91,91,92]}`
    expect order.json_at("cutting_list.0") == `{"part":"post","length_mm":1100,"count":9}`

    _ = open_workshop(bo, limits: Limits { ..usual, max_gap_mm: 80 })
    expect_refusal(measure(ann, survey, "A", "B", 3201), 409, "sent")
    expect ann.delete("{survey}?keep_order=true").status() == 204
    expect bo.get(path).body == order.body
  })
}

test "too small an inset is refused, after the tolerance and before the fit" {
  with_server(() => {
    (ann, bo) = (sign_up("ann"), sign_up("bo"))
    (survey, code) =
      (finished_survey(ann), open_workshop(bo, limits: slabs, min_inset_mm: 80).text_at("code"))
    _ = set_inset(ann, survey, 79)
    _ = ann.put("{survey}/tolerance", `{"tolerance_mm":6}`)
    expect_refusal(send(ann, survey, code), 409, "tolerance_too_loose")

    _ = ann.put("{survey}/tolerance", `{"tolerance_mm":5}`)
    refusal = send(ann, survey, code)
    expect_refusal(refusal, 409, "inset_too_small")
    expect refusal.text_at("message").contains("80 mm")

    _ = set_inset(ann, survey, 80)
    expect_refusal(send(ann, survey, code), 409, "does_not_fit")
    _ = open_workshop(bo, min_inset_mm: 80)
    expect send(ann, survey, code).status() == 201
  })
}

test "a long side that wide boards can't fill isn't just called too short" {
  with_server(() => {
    ann = sign_up("ann")
    boards = Limits { ..usual, bar_width_mm: 160, max_gap_mm: 10 }
    refusal = send(ann, finished_survey(ann), open_workshop(ann, limits: boards).text_at("code"))
    expect_refusal(refusal, 409, "does_not_fit")
    expect refusal.text_at("message").ends_with("no whole number of bars fills its panels")
  })
}

test "the first side that doesn't fit is named by its corners" {
  with_server(() => {
    ann = sign_up("ann")
    boards = Limits { ..usual, bar_width_mm: 140, max_gap_mm: 10 }
    refusal = send(ann, finished_survey(ann), open_workshop(ann, limits: boards).text_at("code"))
    expect_refusal(refusal, 409, "does_not_fit")
    expect refusal.text_at("message").starts_with("the side from B to C is ")
  })
}

test "whichever side doesn't fit, its corners are named just as the installer wrote them" {
  with_server(() => {
    ann = sign_up("ann")
    names: List<Text> = [`"door"`, `{to}`, `Süd\`, `{from} 100%`]
    ends = List.filled_by(4, i => Ends { from: names[i], to: names[(i + 1) % 4] })

    // Slabs fill no side, so it's the first one that isn't a wall.
    side = each(0..4)
    plan = json.object().put("name", "Flat").put("corners", names).put("direction", "clockwise")
    survey = start_survey(ann, plan.put("walls", copy ends[..side]).finish())
    for (from, to, mm) in readings {
      _ = measure(ann, survey, names[Int(from[0] - 'A')], names[Int(to[0] - 'A')], mm)
    }

    refusal = send(ann, survey, open_workshop(ann, limits: slabs).text_at("code"))
    expect_refusal(refusal, 409, "does_not_fit")
    expect refusal.text_at("message")
      .starts_with("the side from {ends[side].from} to {ends[side].to} is ")
  })
}

test "of two sends and a wrong reading at once, at most one gets through" {
  with_server(() => {
    ann = sign_up("ann")
    (survey, code) = (finished_survey(ann), open_workshop(ann).text_at("code"))
    statuses = simulate(only: [], () => tasks.map_index(3, i => {
      (if i == 1 { measure(ann, survey, "A", "B", 2300) } else { send(ann, survey, code) }).status()
    }))

    expect statuses.sorted() == [201, 409, 409]
    expect ann.get("/orders").int_at("orders.size") == if statuses[1] == 201 { 0 } else { 1 }
  })
}

test "whatever fails, a send that's retried makes one order" {
  with_server(() => {
    ann = sign_up("ann")
    (survey, code) = (finished_survey(ann), open_workshop(ann).text_at("code"))
    once = ann.with_header("idempotency-key", "send")
    _ = simulate(() => send(once, survey, code))
    id = send(once, survey, code).text_at("order")
    orders = ann.get("/orders")
    expect orders.int_at("orders.size") == 1 and orders.text_at("orders.0.id") == id
    expect ann.get(survey).text_at("order") == id
  })
}
