// A workshop's settings and its code.
import json
import tasks
import server/scenarios { Reply, TestClient }
import /src/railing { Limits }
import /src/samples { usual }
import ./steps {
  expect_refusal, finished_survey, open_workshop, restart, send, sign_up, with_server, withdraw,
}

with scenarios

test "a workshop keeps its code when its limits change" {
  with_server(() => {
    bo = sign_up("bo")
    expect bo.get("/workshop").status() == 404
    first = open_workshop(bo)
    _ = open_workshop(bo, limits: Limits { ..usual, max_gap_mm: 80 })
    expect bo.get("/workshop").text_at("code") == first.text_at("code")
    expect bo.get("/workshop").int_at("limits.max_gap_mm") == 80

    crowded = json.encode(usual).replace(":1200", ":100").replace(":40", ":50")
    expect bo.put("/workshop", `{"name":"Forge","limits":` + crowded + "}").text_at("field")
      == "limits"
  })
}

test "a workshop's least inset is from 0 to 500, and is 0 whenever it's left out" {
  with_server(() => {
    bo = sign_up("bo")
    expect open_workshop(bo, min_inset_mm: 500).int_at("min_inset_mm") == 500
    for wrong in [-1, 501] {
      expect open_workshop(bo, min_inset_mm: wrong).status() == 400
    }

    _ = bo.post("/workshop/code", "")
    expect bo.get("/workshop").int_at("min_inset_mm") == 500
    _ = open_workshop(bo)
    expect bo.get("/workshop").int_at("min_inset_mm") == 0
  })
}

test "a workshop's new code replaces the old one, and its orders stay" {
  with_server(() => {
    (ann, bo) = (sign_up("ann"), sign_up("bo"))
    (first, second, opened) = (finished_survey(ann), finished_survey(ann), open_workshop(bo))
    leaked = opened.text_at("code")
    order = "/orders/{send(ann, first, leaked).text_at("order")}"
    as_sent = bo.get(order).body

    renewed = bo.post("/workshop/code", "")
    expect renewed.status() == 200 and renewed.body == bo.get("/workshop").body
    code = renewed.text_at("code")
    expect code != leaked and renewed.body == opened.body.replace(leaked, code)
    expect open_workshop(bo).text_at("code") == code
    expect ann.post("/workshop/code", "").status() == 404 and ann.get("/workshop").status() == 404

    if each(false, true) { restart() }

    expect_refusal(send(ann, second, leaked), 400, "unknown_workshop")
    expect send(ann, second, code).status() == 201

    expect bo.get(order).body == as_sent
    expect withdraw(ann, first).status() == 204
    expect bo.get(order).text_at("status") == "withdrawn"
  })
}

fn renew_or_edit(owner: TestClient, i: Int) -> Reply {
  once = owner.with_header("idempotency-key", "key-{i}")
  if i == 1 { open_workshop(once, "New forge") } else { once.post("/workshop/code", "") }
}

test "whatever fails or is done at once, only a workshop's latest code takes an order" {
  with_server(() => {
    (ann, bo) = (sign_up("ann"), sign_up("bo"))
    (survey, leaked) = (finished_survey(ann), open_workshop(bo).text_at("code"))
    replies = simulate(() => tasks.map_index(3, i => renew_or_edit(bo, i)))

    // A workshop that got no reply tries again.
    retried = tasks.map_index(3, i => renew_or_edit(bo, i))
    expect retried.all(reply => reply.status() == 200)

    latest = bo.get("/workshop").text_at("code")
    given = (replies + retried).filter(it => it.end is :status(200)).map(it => it.text_at("code"))
    expect latest != leaked and given.has(latest)
    for code in [leaked] + given.filter(it => it != latest) {
      expect_refusal(send(ann, survey, code), 400, "unknown_workshop")
    }

    expect send(ann, survey, latest).status() == 201
  })
}
