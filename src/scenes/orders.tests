// An order once it has been sent: reading it, withdrawing it and deleting its survey.
import tasks
import server/scenarios
import /src/railing { Limits }
import /src/samples { usual }
import ./steps {
  expect_refusal, finished_survey, inset_balcony, inset_railings, measure, open_workshop, railings,
  restart, send, set_inset, sign_up, with_server, withdraw,
}

with scenarios

test "the installer sees a sent survey's order just as the workshop does, while there is one" {
  with_server(() => {
    (ann, bo) = (sign_up("ann"), sign_up("bo"))
    survey = finished_survey(ann, inset_balcony)
    expect_refusal(ann.get("{survey}/order"), 409, "not_sent")

    first = "/orders/{send(ann, survey, open_workshop(bo).text_at("code")).text_at("order")}"
    _ = open_workshop(bo, min_inset_mm: 100)
    expect railings(ann.get("{survey}/order")) == inset_railings

    _ = open_workshop(bo, limits: Limits { ..usual, max_post_spacing_mm: 800 })
    code = bo.post("/workshop/code", "").text_at("code")
    if each(false, true) { restart() }

    expect ann.get("{survey}/order").body == bo.get(first).body
    expect railings(ann.get("{survey}/order")) == inset_railings
    expect bo.get("{survey}/order").status() == 404 and set_inset(bo, survey, 90).status() == 404
    expect ann.get(first).status() == 404 and ann.get("/orders").int_at("orders.size") == 0

    _ = withdraw(ann, survey)
    expect_refusal(ann.get("{survey}/order"), 409, "not_sent")

    second = "/orders/{send(ann, survey, code).text_at("order")}"
    expect railings(ann.get("{survey}/order"))[0] == "AB 2 to 3116 [22,796,1570,2343,3116]"
    expect bo.delete(second).status() == 204
    expect_refusal(ann.get("{survey}/order"), 410, "order_gone")
    expect withdraw(ann, survey).status() == 204
  })
}

test "a withdrawn order stays on the workshop's list, and its survey reopens" {
  with_server(() => {
    (ann, bo) = (sign_up("ann"), sign_up("bo"))
    (survey, code) = (finished_survey(ann), open_workshop(bo).text_at("code"))
    expect_refusal(withdraw(ann, survey), 409, "not_sent")
    _ = send(ann, survey, code)
    expect withdraw(ann, survey).status() == 204
    expect measure(ann, survey, "A", "B", 3201).status() == 201

    second = "/orders/{send(ann, survey, code).text_at("order")}"
    orders = bo.get("/orders")
    expect orders.text_at("orders.0.status") == "sent"
      and orders.text_at("orders.1.status") == "withdrawn"

    expect ann.delete(second).status() == 404 and bo.delete(second).status() == 204
    expect withdraw(ann, survey).status() == 204
    expect bo.get("/orders").int_at("orders.size") == 1
  })
}

test "a sent survey is deleted only once it's withdrawn, or if its order is to be kept" {
  with_server(() => {
    (ann, bo) = (sign_up("ann"), sign_up("bo"))
    (survey, code) = (finished_survey(ann), open_workshop(bo).text_at("code"))
    order = "/orders/{send(ann, survey, code).text_at("order")}"
    as_sent = (ann.get(survey).body, bo.get(order).body)
    for query in ["", "?keep_order=false"] {
      refusal = ann.delete("{survey}{query}")
      expect_refusal(refusal, 409, "sent")
      expect refusal.text_at("message").contains("withdraw")
      expect refusal.text_at("message").contains("DELETE /surveys/:id?keep_order=true")
    }

    expect ann.delete("{survey}?keep_order=maybe").status() == 400
    for query in ["", "?keep_order=true"] { expect bo.delete("{survey}{query}").status() == 404 }
    expect (ann.get(survey).body, bo.get(order).body) == as_sent

    _ = withdraw(ann, survey)
    expect ann.delete("{survey}{each("", "?keep_order=true")}").status() == 204
    expect bo.get(order).text_at("status") == "withdrawn"

    finished = finished_survey(ann)
    kept = "/orders/{send(ann, finished, code).text_at("order")}"
    expect ann.delete("{finished}?keep_order=true").status() == 204
    expect ann.get(finished).status() == 404 and bo.get(kept).text_at("status") == "sent"
  })
}

type Move = send | withdraw | delete | delete_and_keep

test "whatever is done at once, a live order can be withdrawn unless it was kept on purpose" (
  rounds: [[Move; 2]; 3],
) {
  with_server(() => {
    (ann, bo) = (sign_up("ann"), sign_up("bo"))
    (survey, code) = (finished_survey(ann), open_workshop(bo).text_at("code"))
    replies = simulate(only: [], () => rounds.flat_map(moves => tasks.map_index(2, i => {
      reply = match moves[i] {
        :send => send(ann, survey, code)
        :withdraw => withdraw(ann, survey)
        :delete => ann.delete(survey)
        :delete_and_keep => ann.delete("{survey}?keep_order=true")
      }

      (moves[i], reply.status())
    })))

    _ = withdraw(ann, survey)
    orders = bo.get("/orders")
    for i in 0..orders.int_at("orders.size") {
      expect orders.text_at("orders.{i}.status") == "withdrawn"
        or replies.has((:delete_and_keep, 204))
    }
  })
}
