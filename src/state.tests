// These tests break each rule in `State.rules` on purpose. The routes never do, so nothing else
// would notice if a rule were weakened or removed.
import ./samples { forge, length, order_for }
import ./site { Site }
import ./outline
import ./survey { Sent }

fn porch() -> Survey {
  Survey {
    name: "Porch",
    site: Site { corners: ["A", "B", "C"], direction: :clockwise },
    tolerance: 5,
  }
}

fn add_survey(edit state: State, owner: Str, number: Int) {
  state.surveys.put((owner, "{number}"), Private(owner, porch()))
}

fn delivery(installer: Str, workshop: Str, side_mm: outline.Extent = 900) -> Delivery {
  order = order_for([side_mm, 900, 900], walls: "") catch _ { panic("it fits") }
  Delivery { installer, sent_at: Moment.epoch(), order: Private(workshop, order) }
}

// Returns whether the rules let `user_id` make this edit, starting from a State in which Ann has
// one survey, and has sent an order to Bo's workshop.
fn is_allowed(user_id: Str, make_edit: fn(edit State)) -> Bool {
  var before = State {}
  add_survey(edit before, "ann", 0)
  before.orders.put(("bo", "0"), delivery("ann", "bo"))
  is_allowed_after(before, user_id, make_edit)
}

fn is_allowed_after(before: State, user_id: Str, make_edit: fn(edit State)) -> Bool {
  var after = copy before, tx = saved_state.fake_tx(user_id, Moment.epoch())
  make_edit(edit after)
  saved_state.run_rules(before, after, edit tx)
  tx.broken_rule is none
}

test "a member can change only their own surveys" {
  expect is_allowed("ann", state => state.surveys.remove(("ann", "0")))
  expect not is_allowed("bo", state => state.surveys.remove(("ann", "0")))
  expect not is_allowed("bo", state => add_survey(edit state, "ann", 1))
}

test "a survey belongs to the member who made it" {
  expect not is_allowed("bo", state => state.surveys.insert(("bo", "1"), Private("ann", porch())))
}

fn State.put_survey(edit self, survey: Survey) {
  @surveys.put(("ann", "0"), Private("ann", survey))
}

fn may_become(was: Survey, now: Survey) -> Bool {
  var before = State {}
  before.put_survey(was)
  is_allowed_after(before, "ann", state => state.put_survey(now))
}

fn porch_with(lengths: [Int], at: Moment = Moment.epoch()) -> Survey {
  var survey = porch()
  survey.site.marks.push("D")
  for mm in lengths { survey.notebook.record(length("AD", mm), at) }
  survey
}

test "a reading can be replaced, but not erased or rewritten" {
  was = porch_with([900, 910])
  expect may_become(was, porch_with([900, 910, 920]))
  expect not may_become(was, porch_with([900]))
  expect not may_become(was, porch_with([901, 910]))
  expect not may_become(was, porch_with([900, 911]))
  expect not may_become(was, porch_with([900, 910], Moment.epoch() + 1s))
}

test "a reading can be struck out, but not brought back" {
  var struck = porch_with([900])
  _ = struck.notebook.strike_out(0)
  expect may_become(porch_with([900]), struck) and not may_become(struck, porch_with([900]))
}

test "a mark can be added, but a reading's points can't be renamed" {
  was = porch_with([900])
  expect may_become(was, Survey { ..was, site: Site { ..was.site, marks: ["D", "E"] } })
  expect not may_become(was, Survey { ..was, site: Site { ..was.site, marks: ["E", "D"] } })
  expect not may_become(was, Survey { ..was, site: Site { ..was.site, corners: ["B", "A", "C"] } })
}

test "a sent survey can only be withdrawn" {
  (open, sent) = (porch_with([900]), Sent { workshop: "bo", order: "0" })
  locked = Survey { ..open, sent }
  expect may_become(locked, open)
  expect not may_become(locked, Survey { ..porch_with([900, 910]), sent })
  expect not may_become(locked, Survey { ..locked, tolerance: 6 })
  expect not may_become(locked, Survey { ..locked, inset: 80 })
  expect not may_become(locked, Survey { ..open, tolerance: 6 })
  expect not may_become(locked, Survey { ..open, sent: Sent { ..sent, workshop: "cy" } })
}

test "a member can change only their own workshop" {
  expect is_allowed("bo", state => state.workshops.put("bo", forge))
  expect not is_allowed("ann", state => state.workshops.put("bo", forge))
}

test "a workshop can keep its code or get a later one, but not go back" {
  var before = State {}
  before.workshops.put("bo", Workshop { ..forge, code: "2" })
  code = each("1", "2", "3")
  expect is_allowed_after(before, "bo", state => state.workshops.put("bo", Workshop {
    ..forge,
    code,
  })) == (code != "1")
}

fn State.send(edit self, sent: Delivery, survey: Survey) {
  @orders.put(("bo", "1"), sent)
  @put_survey(Survey { ..survey, sent: Sent { workshop: "bo", order: "1" } })
}

test "a new order locks the survey that it came from, just as that was" {
  sent = delivery("ann", "bo")
  expect not is_allowed("ann", state => state.orders.put(("bo", "1"), sent))
  expect not is_allowed("ann", state => state.send(sent, Survey { ..porch(), tolerance: 6 }))
  expect not is_allowed("ann", state => {
    state.send(sent, porch())
    state.orders.put(("bo", "2"), sent)
  })
}

test "a survey reopens only if its order is withdrawn or gone" {
  var before = State {}
  before.send(delivery("ann", "bo"), porch())
  is_withdrawn = each(true, false)
  expect is_withdrawn == is_allowed_after(before, "ann", state => {
    state.put_survey(porch())
    if is_withdrawn {
      _ = state.orders.update(("bo", "1"), it => it.withdrawn_at = Moment.epoch())
    }
  })
}

test "an order is sent in its installer's name, and only its workshop can remove it" {
  expect is_allowed("ann", state => state.send(delivery("ann", "bo"), porch()))
  expect not is_allowed("ann", state => state.send(delivery("cy", "bo"), porch()))
  expect not is_allowed("ann", state => state.send(delivery("ann", "cy"), porch()))
  expect not is_allowed("cy", state => state.orders.put(("bo", "1"), delivery("ann", "bo")))
  expect is_allowed("bo", state => state.orders.remove(("bo", "0")))
  expect not is_allowed("ann", state => state.orders.remove(("bo", "0")))
}

test "nobody can alter an order" {
  longer = delivery("ann", "bo", side_mm: 901)
  expect not is_allowed(each("ann", "bo"), state => state.orders.put(("bo", "0"), longer))
}

test "only its installer can withdraw an order" {
  withdrawn = Delivery { ..delivery("ann", "bo"), withdrawn_at: Moment.epoch() }
  expect is_allowed("ann", state => state.orders.put(("bo", "0"), withdrawn))
  expect not is_allowed("bo", state => state.orders.put(("bo", "0"), withdrawn))
  expect not may_change_order("ann", "bo", withdrawn, delivery("ann", "bo"))
}

test "a workshop has at most 20,000 orders" {
  (sent, count) = (delivery("ann", "bo"), each(20_000, 20_001))
  var before = State {}
  before.put_survey(porch())
  for i in 1..count { before.orders.put(("bo", "earlier {i}"), sent) }
  expect is_allowed_after(before, "ann", state => state.send(sent, porch())) == (count == 20_000)
}

test "a member has at most 2,000 surveys" {
  expect is_allowed("ann", state => for i in 1..2_000 { add_survey(edit state, "ann", i) })
  expect not is_allowed("ann", state => for i in 1..2_001 { add_survey(edit state, "ann", i) })
}

test "a removed member's rows are deleted, but not the orders that they sent" {
  var state = State {}, tx = saved_state.fake_tx("ann", Moment.epoch())
  for (member, other) in [("ann", "bo"), ("bo", "ann")] {
    add_survey(edit state, member, 0)
    state.workshops.put(member, Workshop { ..forge, code: member })
    state.orders.put((member, "0"), delivery(other, member))
  }

  state.remove_member(edit tx, "ann")
  expect state.surveys.all().keys() == [("bo", "0")] and state.orders.all().keys() == [("bo", "0")]
  expect state.workshops.all().keys() == ["bo"]
}
