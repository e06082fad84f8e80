// A preview is the order that sending would make.
import json
import tasks
import server/scenarios { Reply, stored_rows }
import ./steps {
  expect_refusal, finished_survey, inset_balcony, inset_railings, open_workshop, preview, railings,
  send, set_inset, sign_up, slabs, strike_out, with_server,
}

with scenarios

// Each field of a reply but these, with its JSON.
fn fields_but(reply: Reply, left_out: [Str]) -> List<(Text, Text)> {
  names = json.parse(reply.body).root().entries().map(member => Text(member.name))
  expect left_out.all(name => names.has(name))
  names.filter(name => not left_out.has(name)).map(name => (name, reply.json_at(name)))
}

fn expect_same_order(previewed: Reply, order: Reply) {
  expect fields_but(previewed, ["workshop_name"]) == fields_but(order, ["id", "status", "sent_at"])
}

test "a preview shows the order that sending would make, and stores nothing" {
  with_server(() => {
    (ann, bo) = (sign_up("ann"), sign_up("bo"))
    (survey, code) = (finished_survey(ann, inset_balcony), open_workshop(bo).text_at("code"))

    // Not even its idempotency key is used up.
    (once, rows) = (ann.with_header("idempotency-key", "key"), stored_rows())
    previewed = preview(once, survey, code)
    expect previewed.status() == 200 and railings(previewed) == inset_railings
    expect previewed.text_at("workshop_name") == "Forge"
    expect stored_rows() == rows and bo.get("/orders").int_at("orders.size") == 0
    expect_refusal(ann.get("{survey}/order"), 409, "not_sent")
    expect preview(bo, survey, code).status() == 404

    _ = set_inset(ann, survey, 90)
    expect preview(once, survey, code).int_at("inset_mm") == 90
    _ = set_inset(ann, survey, 80)
    expect_same_order(previewed, bo.get("/orders/{send(once, survey, code).text_at("order")}"))
    expect preview(bo, survey, code).status() == 404
  })
}

table Refusal         | status: Int {
  not_confirmed       | 409
  unknown_workshop    | 400
  tolerance_too_loose | 409
  inset_too_small     | 409
  does_not_fit        | 409
  sent                | 409
}

test "a preview is refused just as sending is" {
  with_server(() => {
    (ann, bo) = (sign_up("ann"), sign_up("bo"))
    (survey, refusal) = (finished_survey(ann, inset_balcony), each(Refusal.all))
    var code = open_workshop(bo, min_inset_mm: 80).text_at("code")
    match refusal {
      :not_confirmed => _ = strike_out(ann, survey, 6)
      :unknown_workshop => code = "guess"
      :tolerance_too_loose => _ = ann.put("{survey}/tolerance", `{"tolerance_mm":6}`)
      :inset_too_small => _ = set_inset(ann, survey, 79)
      :does_not_fit => _ = open_workshop(bo, limits: slabs, min_inset_mm: 80)
      :sent => _ = send(ann, survey, code)
    }

    previewed = preview(ann, survey, code)
    expect_refusal(previewed, refusal.status, refusal.name)
    expect previewed.body == send(ann, survey, code).body
  })
}

test "of a preview, a send and a new inset at once, each order that's shown is whole" {
  with_server(() => {
    (ann, bo) = (sign_up("ann"), sign_up("bo"))
    (survey, code) = (finished_survey(ann), open_workshop(bo).text_at("code"))
    replies = simulate(only: [], () => tasks.map_index(3, i => match i {
      0 => preview(ann, survey, code)
      1 => send(ann, survey, code)
      else => set_inset(ann, survey, 80)
    }))

    // Only the new inset can get in the send's way, and only the send in the inset's.
    is_sent = replies[1].status() == 201
    expect bo.get("/orders").int_at("orders.size") == if is_sent { 1 } else { 0 }
    if not is_sent {
      expect_refusal(replies[1], 409, "changed")
      expect send(ann, survey, code).status() == 201
    }

    order = ann.get("{survey}/order")
    expect order.int_at("inset_mm") == if replies[2].status() == 204 { 80 } else { 0 }
    if replies[0].status() != 200 {
      expect replies[0].text_at("error") is "sent" | "changed"
    } else if replies[0].int_at("inset_mm") == order.int_at("inset_mm") {
      expect_same_order(replies[0], order)
    } else {
      expect railings(replies[0])[0] == "AB 0 to 3200 [20,1080,2140,3200]"
    }
  })
}
