// An order once it has been sent: reading it, withdrawing it and deleting its survey.
import tasks
import server/scenarios { Reply, TestClient }
import /src/railing { Limits }
import /src/samples { usual }
import ./steps {
  expect_refusal, finished_survey, inset_balcony, inset_railings, measure, open_workshop, railings,
  restart, send, set_inset, sign_up, with_server, withdraw,
}

with scenarios

test "the installer sees a sent survey's order just as the workshop does, while there is one" {
  with_server(() => {
    (ann, bo) = (sign_up("ann"), sign_up("bo"))
    survey = finished_survey(ann, inset_balcony)
    expect_refusal(ann.get("{survey}/order"), 409, "not_sent")

    first = "/orders/{send(ann, survey, open_workshop(bo).text_at("code")).text_at("order")}"
    _ = open_workshop(bo, min_inset_mm: 100)
    expect railings(ann.get("{survey}/order")) == inset_railings

    _ = open_workshop(bo, limits: Limits { ..usual, max_post_spacing_mm: 800 })
    code = bo.post("/workshop/code", "").text_at("code")
    if each(false, true) { restart() }

    expect ann.get("{survey}/order").body == bo.get(first).body
    expect railings(ann.get("{survey}/order")) == inset_railings
    expect bo.get("{survey}/order").status() == 404 and set_inset(bo, survey, 90).status() == 404
    expect ann.get(first).status() == 404 and ann.get("/orders").int_at("orders.size") == 0

    _ = withdraw(ann, survey)
    expect_refusal(ann.get("{survey}/order"), 409, "not_sent")

    second = "/orders/{send(ann, survey, code).text_at("order")}"
    expect railings(ann.get("{survey}/order"))[0] == "AB 2 to 3116 [22,796,1570,2343,3116]"
    expect bo.delete(second).status() == 204
    expect_refusal(ann.get("{survey}/order"), 410, "order_gone")
    expect withdraw(ann, survey).status() == 204
  })
}

test "a withdrawn order stays on the workshop's list, and its survey reopens" {
  with_server(() => {
    (ann, bo) = (sign_up("ann"), sign_up("bo"))
    (survey, code) = (finished_survey(ann), open_workshop(bo).text_at("code"))
    expect_refusal(withdraw(ann, survey), 409, "not_sent")
    _ = send(ann, survey, code)
    expect withdraw(ann, survey).status() == 204
    expect measure(ann, survey, "A", "B", 3201).status() == 201

    second = "/orders/{send(ann, survey, code).text_at("order")}"
    orders = bo.get("/orders")
    expect orders.text_at("orders.0.status") == "sent"
      and orders.text_at("orders.1.status") == "withdrawn"

    expect ann.delete(second).status() == 404 and bo.delete(second).status() == 204
    expect withdraw(ann, survey).status() == 204
    expect bo.get("/orders").int_at("orders.size") == 1
  })
}

test "a sent survey is deleted only once it's withdrawn, or if its order is to be kept" {
  with_server(() => {
    (ann, bo) = (sign_up("ann"), sign_up("bo"))
    (survey, code) = (finished_survey(ann), open_workshop(bo).text_at("code"))
    order = "/orders/{send(ann, survey, code).text_at("order")}"
    as_sent = (ann.get(survey).body, bo.get(order).body)
    for query in ["", "?keep_order=false"] {
      refusal = ann.delete("{survey}{query}")
      expect_refusal(refusal, 409, "sent")
      expect refusal.text_at("message").contains("withdraw")
      expect refusal.text_at("message").contains("DELETE /surveys/:id?keep_order=true")
    }

    expect ann.delete("{survey}?keep_order=maybe").status() == 400
    for query in ["", "?keep_order=true"] { expect bo.delete("{survey}{query}").status() == 404 }
    expect (ann.get(survey).body, bo.get(order).body) == as_sent

    _ = withdraw(ann, survey)
    expect ann.delete("{survey}{each("", "?keep_order=true")}").status() == 204
    expect bo.get(order).text_at("status") == "withdrawn"

    finished = finished_survey(ann)
    kept = "/orders/{send(ann, finished, code).text_at("order")}"
    expect ann.delete("{finished}?keep_order=true").status() == 204
    expect ann.get(finished).status() == 404 and bo.get(kept).text_at("status") == "sent"
  })
}

type Move = send | withdraw | delete | delete_and_keep

test "whatever is done at once, a live order can be withdrawn unless it was kept on purpose" (
  rounds: [[Move; 2]; 3],
) {
  with_server(() => {
    (ann, bo) = (sign_up("ann"), sign_up("bo"))
    (survey, code) = (finished_survey(ann), open_workshop(bo).text_at("code"))
    replies = simulate(only: [], () => rounds.flat_map(moves => tasks.map_index(2, i => {
      reply = match moves[i] {
        :send => send(ann, survey, code)
        :withdraw => withdraw(ann, survey)
        :delete => ann.delete(survey)
        :delete_and_keep => ann.delete("{survey}?keep_order=true")
      }

      (moves[i], reply.status())
    })))

    _ = withdraw(ann, survey)
    orders = bo.get("/orders")
    for i in 0..orders.int_at("orders.size") {
      expect orders.text_at("orders.{i}.status") == "withdrawn"
        or replies.has((:delete_and_keep, 204))
    }
  })
}

// Sends the flat under each of these names, and returns the surveys' paths.
fn send_flats(installer: TestClient, code: Str, names: [Str]) -> List<Text> {
  names.map(name => {
    survey = finished_survey(installer, inset_balcony.replace("Flat 4", name))
    expect send(installer, survey, code).status() == 201
    survey
  })
}

// One field of each order in a list.
fn listed(page: Reply, field: Str) -> List<Text> {
  List.filled_by(page.int_at("orders.size"), i => page.text_at("orders.{i}.{field}"))
}

test "orders are listed newest first, a page at a time, and say when they were withdrawn" {
  with_server(() => {
    (ann, bo) = (sign_up("ann"), sign_up("bo"))
    surveys = send_flats(ann, open_workshop(bo).text_at("code"), ["One", "Two", "Three"])
    _ = withdraw(ann, surveys[0])

    first = bo.get("/orders?limit=2")
    expect listed(first, "name") == ["Three", "Two"]
    last = bo.get("/orders?limit=2&from={first.text_at("next")}")
    expect listed(last, "name") == ["One"] and listed(last, "status") == ["withdrawn"]
    expect not last.body.contains(`"next"`)

    expect bo.get("/orders?limit=200").status() == 200
    for limit in [0, 201] { expect bo.get("/orders?limit={limit}").status() == 400 }

    expect not bo.get("/orders/{last.text_at("orders.0.id")}").text_at("withdrawn_at").is_empty()
    standing = bo.get("/orders/{first.text_at("orders.1.id")}")
    expect standing.text_at("name") == "Two" and not standing.contains("withdrawn_at")
  })
}

test "whoever takes a deleted member's name gets none of their surveys or orders" {
  with_server(() => {
    (ann, bo) = (sign_up("ann"), sign_up("bo"))
    code = open_workshop(bo).text_at("code")
    surveys = send_flats(ann, code, ["One", "Two", "Three"])
    _ = withdraw(ann, surveys[0])
    expect ann.delete("/me").status() == 204 and ann.get("/surveys").status() == 401

    namesake = sign_up("ann")
    expect namesake.get("/surveys").int_at("surveys.size") == 0
    expect namesake.get(surveys[1]).status() == 404
    expect namesake.get("{surveys[1]}/order").status() == 404

    _ = send_flats(namesake, code, ["Flat 4"])
    orders = bo.get("/orders")
    expect listed(orders, "name") == ["Flat 4", "Three", "Two", "One"]
    expect listed(orders, "installer") == ["ann", "ann", "ann", "ann"]
    expect listed(orders, "status") == ["sent", "sent", "sent", "withdrawn"]
  })
}
