// These tests run the real server on a simulated network, disk and clock.
import server/access_test { Customer }
import server/request_search
import server/scenarios { Reply, TestClient, anonymous, as_user, day, kill, start, wait }

with scenarios

fn with_server(scenario: fn()) { scenarios.run(main, scenario) }

fn sign_up(name: Str) -> TestClient {
  as_user(name).with_login(anonymous().post("/join", "name={name}&password={name}+password", :form))
}

fn log_in(name: Str) -> TestClient {
  as_user(name)
    .with_login(anonymous().post("/login", "name={name}&password={name}+password", :form))
}

const balcony = `{"name":"Flat 4","corners":["A","B","C","D"],"direction":"clockwise","walls":[{"from":"D","to":"A"}]}`

test "a survey needs three corners, a direction and walls that are sides" {
  with_server(() => {
    ann = sign_up("ann")
    expect ann.post("/surveys", balcony).status() == 201
    expect anonymous().post("/surveys", balcony).status() == 401
    expect ann.post("/surveys", balcony.replace(`"B","C",`, "")).text_at("field") == "corners"
    expect ann.post("/surveys", balcony.replace(`"direction":"clockwise",`, "")).status() == 400

    diagonal_wall = balcony.replace(`"from":"D"`, `"from":"C"`)
    expect ann.post("/surveys", diagonal_wall).text_at("error") == "not_a_side"
  })
}

// The next tests find each route by themselves. If they can't make a request work, send one here.
fn set_up_customer(name: Str) -> Customer {
  (owner, spare) = (sign_up(name), log_in(name))
  _ = owner.post("/surveys", balcony.replace("Flat 4", "{name}'s flat"))
  Customer { people: [owner], leavers: [(spare, spare.new_request("POST", "/logout", ""))] }
}

test "each route keeps customers apart" {
  set_time_limit(5m)
  access_test.run(with_server, set_up_customer)
}

test "no sequence of requests breaks a rule" (seed: request_search.Seed) {
  request_search.run(with_server, seed, set_up_customer)
}

test "an old session needs the password to delete the account" {
  with_server(() => {
    ann = sign_up("ann")
    wait(day)
    expect ann.delete("/me").status() == 403
    expect ann.call("DELETE", "/me", `{"password":"ann password"}`).status() == 204
  })
}
