// These tests break each rule in `State.rules` on purpose. The mutations never do, so nothing else
// would notice if a rule were weakened or removed.
import ./advice { wording }
import ./law { ruling }

fn sample_state() -> State {
  var sample = State {}
  sample.rulings.insert("a", ruling("A", :circular, "2018-01-01"))
  sample
}

// Returns whether the rules let Ann, in this role, make this edit to the sample.
fn is_allowed(role: Role, make_edit: fn(edit State)) -> Bool {
  before = sample_state()
  var after = copy before, tx = saved_state.fake_tx("ann", Moment.epoch(), role.rank())
  make_edit(edit after)
  saved_state.run_rules(before, after, edit tx)
  tx.broken_rule is none
}

test "only the office can set someone else's name" {
  expect is_allowed(:client, current => current.names.put("ann", "Ann"))
  expect not is_allowed(:client, current => current.names.put("bo", "Bo"))
  expect is_allowed(:assistant, current => current.names.put("bo", "Bo"))
}

test "only the office changes rulings" {
  (id, other) = (each("a", "b"), ruling("B", :circular, "2019-01-01"))
  expect is_allowed(:assistant, current => current.rulings.put(id, other))
  expect not is_allowed(:client, current => current.rulings.put(id, other))
}

test "a ruling is never deleted" {
  expect not is_allowed(:consultant, current => current.rulings.remove("a"))
}

test "only the consultant changes drafts" {
  expect is_allowed(:consultant, current => current.put_draft("d", wording("Sweets", [])))
  expect not is_allowed(:assistant, current => current.put_draft("d", wording("Sweets", [])))
}
