// These tests break each rule in `State.rules` on purpose. The routes never do, so nothing else
// would notice if a rule were weakened or removed.
import ./samples { plain_slab }

const early = Moment.epoch()
const closing_time = Moment.epoch() + 1h

fn walnut() -> Lot {
  Lot { name: "Walnut", slab: plain_slab(2000), closes_at: closing_time }
}

fn listed() -> State {
  var state = State {}
  state.lots.insert("walnut", walnut())
  state
}

// Returns whether the rules let `user_id` make this edit. The only member of staff is "yard".
fn is_allowed(before: State, user_id: Str, now: Moment, make_edit: fn(edit State)) -> Bool {
  var after = copy before
  var tx = saved_state.fake_tx(user_id, now, if user_id == "yard" { staff_role } else { 0 })
  make_edit(edit after)
  saved_state.run_rules(before, after, edit tx)
  tx.broken_rule is none
}

test "only staff list a slab, and its terms never change" {
  expect is_allowed(State {}, "yard", early, state => state.lots.insert("walnut", walnut()))
  expect not is_allowed(State {}, "ann", early, state => state.lots.insert("walnut", walnut()))
  expect not is_allowed(listed(), "yard", early, state => state.lots.remove("walnut"))
  for changed in [
    Lot { ..walnut(), slab: plain_slab(1999) },
    Lot { ..walnut(), closes_at: early },
  ] {
    expect not is_allowed(listed(), "yard", early, state => state.lots.put("walnut", changed))
  }
}
