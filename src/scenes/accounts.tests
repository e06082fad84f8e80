// What takes an account, and what becomes of its orders when it's deleted.
import server/scenarios { anonymous, day, wait }
import ./steps {
  expect_refusal, finished_survey, measure, open_workshop, send, sign_up, with_server, withdraw,
}

with scenarios

test "an old session needs the password to delete the account" {
  with_server(() => {
    ann = sign_up("ann")
    wait(day)
    expect ann.delete("/me").status() == 403
    expect ann.call("DELETE", "/me", `{"password":"ann password"}`).status() == 204
  })
}

test "an account can be deleted while a survey is sent, and its order stands" {
  with_server(() => {
    (ann, bo) = (sign_up("ann"), sign_up("bo"))
    _ = send(ann, finished_survey(ann), open_workshop(bo).text_at("code"))
    expect ann.delete("/me").status() == 204
    wait(1m)
    expect bo.get("/orders").text_at("orders.0.status") == "sent"
  })
}

test "a workshop whose account was deleted gets no order, even before its rows are gone" {
  with_server(() => {
    (ann, bo) = (sign_up("ann"), sign_up("bo"))
    (survey, code) = (finished_survey(ann), open_workshop(bo).text_at("code"))
    refusal = simulate(only: [], () => {
      expect bo.delete("/me").status() == 204
      send(ann, survey, code)
    })

    expect_refusal(refusal, 400, "unknown_workshop")
    expect measure(ann, survey, "A", "B", 3201).status() == 201
  })
}

test "an order is gone with its workshop's account, even before its row is" {
  with_server(() => {
    (ann, bo) = (sign_up("ann"), sign_up("bo"))
    survey = finished_survey(ann)
    _ = send(ann, survey, open_workshop(bo).text_at("code"))
    at_once = simulate(only: [], () => {
      expect bo.delete("/me").status() == 204
      ann.get("{survey}/order")
    })

    expect_refusal(at_once, 410, "order_gone")
    wait(1m)
    expect_refusal(ann.get("{survey}/order"), 410, "order_gone")
    expect withdraw(ann, survey).status() == 204
  })
}

test "the health check needs no account" {
  with_server(() => { expect anonymous().get("/healthz").status() == 200 })
}
