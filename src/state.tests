// These tests break each rule in `State.rules` on purpose. The routes never do, so nothing else
// would notice if a rule were weakened or removed.
import ./samples { forge }
import ./site { Site }

fn porch() -> Survey {
  Survey {
    name: "Porch",
    site: Site { corners: ["A", "B", "C"], direction: :clockwise },
    tolerance: 5,
  }
}

fn add_survey(edit state: State, owner: Str, number: Int) {
  state.surveys.put((owner, "{number}"), Private(owner, porch()))
}

// Returns whether the rules let `user_id` make this edit, starting from a State in which Ann has
// one survey.
fn is_allowed(user_id: Str, make_edit: fn(edit State)) -> Bool {
  var before = State {}
  add_survey(edit before, "ann", 0)
  var after = copy before, tx = saved_state.fake_tx(user_id, Moment.epoch())
  make_edit(edit after)
  saved_state.run_rules(before, after, edit tx)
  tx.broken_rule is none
}

test "a member can change only their own surveys" {
  expect is_allowed("ann", state => state.surveys.remove(("ann", "0")))
  expect not is_allowed("bo", state => state.surveys.remove(("ann", "0")))
  expect not is_allowed("bo", state => add_survey(edit state, "ann", 1))
}

test "a survey belongs to the member who made it" {
  expect not is_allowed("bo", state => state.surveys.insert(("bo", "1"), Private("ann", porch())))
}

test "a member can change only their own workshop" {
  expect is_allowed("bo", state => state.workshops.put("bo", forge))
  expect not is_allowed("ann", state => state.workshops.put("bo", forge))
}

test "a member has at most 2,000 surveys" {
  expect is_allowed("ann", state => for i in 1..2_000 { add_survey(edit state, "ann", i) })
  expect not is_allowed("ann", state => for i in 1..2_001 { add_survey(edit state, "ann", i) })
}

test "a removed member's surveys are deleted, and nobody else's are" {
  var state = State {}, tx = saved_state.fake_tx("ann", Moment.epoch())
  for owner in ["ann", "bo"] { add_survey(edit state, owner, 0) }
  state.remove_member(edit tx, "ann")
  expect state.surveys.size() == 1 and state.surveys.has(("bo", "0"))
}
