// Helpers for the tests in state/.

// Whether `State.rules` lets the change through.
fn is_allowed(before: State, change: fn(edit State)) -> Bool {
  var after = copy before, tx = saved_state.fake_tx("", Moment.epoch())
  change(edit after)
  saved_state.run_rules(before, after, edit tx)
  tx.broken_rule is none
}

const sample_limits = Limits { projects: 2 }
