// These tests find each route by themselves. Those of particular routes are in scenes/.
import json
import server/access_test { Customer }
import server/request_search
import server/scenarios { anonymous }
import server/two_worlds
import ./scenes/steps {
  add_mark, balcony, finished_survey, log_in, measure, open_workshop, preview, progress, send,
  set_blocked, sign_up, start_survey, strike_out, with_server, withdraw,
}

with scenarios

// If the tests can't make a request work, send one here.
fn set_up_customer(name: Str) -> Customer {
  (owner, spare) = (sign_up(name), log_in(name))
  survey = start_survey(owner, balcony.replace("Flat 4", "{name}'s flat"))
  _ = measure(owner, survey, "A", "B", 4230)
  _ = add_mark(owner, survey, "M")
  for blocked in [true, false] { _ = set_blocked(owner, survey, "A", "M", blocked) }
  _ = strike_out(owner, survey, 1)
  _ = measure(owner, survey, "A", "B", 4320)
  mirrored = balcony.replace(`"clockwise"`, `"counterclockwise","tolerance_mm":3,"inset_mm":80`)
  _ = progress(owner, start_survey(owner, mirrored.replace(`"B"`, json.quote("{name}'s door"))))
  _ = open_workshop(owner, min_inset_mm: 80)
  code = open_workshop(owner, "{name}'s forge", max_tolerance_mm: 5).text_at("code")
  loft = finished_survey(owner, balcony.replace("Flat 4", "{name}'s loft"))
  _ = preview(owner, loft, code)
  _ = send(owner, loft, code)
  _ = withdraw(owner, loft)
  _ = send(owner, loft, code)
  Customer { people: [owner], leavers: [(spare, spare.new_request("POST", "/logout", ""))] }
}

test "each route keeps customers apart" {
  set_time_limit(5m)

  // A workshop's code is meant to work for whoever it's given to.
  access_test.run(with_server, set_up_customer, [
    :shared_input("POST /surveys/:id/send", "workshop"),
    :shared_input("POST /surveys/:id/preview", "workshop"),
  ])
}

test "no sequence of requests breaks a rule" (seed: request_search.Seed) {
  request_search.run(with_server, seed, set_up_customer, except: ["POST /surveys/:id/preview"])
}

test "nobody else can tell that Ann has a survey" {
  two_worlds.run(with_server, worlds => {
    (ann, bo) = (set_up_customer("ann").people[0], set_up_customer("bo").people[0])
    _ = worlds.secretly(
      owner: ann,
      outsiders: [bo, anonymous()],
      () => ann.post("/surveys", balcony),
    )
  })
}
