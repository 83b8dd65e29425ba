// These tests break each rule in `State.rules` on purpose, which the commands never do.
import ./floor

// Returns whether the rules allow this edit.
fn is_allowed(before: State, make_edit: fn(edit State) fails Rejection) -> Bool {
  var after = copy before, tx = saved_state.fake_tx("", Moment.epoch())
  make_edit(edit after)
  saved_state.run_rules(before, after, edit tx)
  tx.broken_rule is none
}

test "pieces can't vanish or appear" {
  before = floor.after(["CUT 1 20"]).state
  expect is_allowed(before, state => state.edit_bundle(1, bundle => bundle.write_off()))
  expect not is_allowed(before, state => state.open.remove(1))
  expect not is_allowed(before, state => state.open.put(1, Bundle(21)))
  expect not is_allowed(before, state => { state.closed_tally.finished += 3 })
}

test "a bundle that has left the line can't be changed" {
  before = floor.after(["CUT 1 20", "WRITEOFF 1"]).state
  expect not is_allowed(before, state => state.closed.remove(1))
}

test "a change can't leave a suggestion that has become impossible" {
  before = floor.after(["CUT 1 20", "MACHINE m1 hem", "OPERATOR ann hem", "IN ann"]).state
  expect not is_allowed(before, state => state.crew.mark_broken("m1"))
  expect not is_allowed(before, state => state.crew.clock_out("ann"))
  expect not is_allowed(before, state => state.crew.set_skills("ann", [:neck]))
  expect not is_allowed(before, state => state.crew.move("ann", "m1"))
  expect not is_allowed(before, state => state.crew.remove_machine("m1"))
  expect is_allowed(before, state => {
    state.crew.mark_broken("m1")
    state.review(Moment.epoch())
  })
}
