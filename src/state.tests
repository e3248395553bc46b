// These tests break each rule in `State.rules` on purpose. The routes never do, so nothing else
// would notice if a rule were weakened or removed.

// Returns the name of the first rule that the edit breaks.
fn broken_rule(before: State, role: Int, make_edit: fn(edit State)) -> Text? {
  var after = copy before, tx = saved_state.fake_tx("someone", Moment.epoch(), role)
  make_edit(edit after)
  saved_state.run_rules(before, after, edit tx)
  (tx.broken_rule?.text()).map(line => copy Str(line))
}

fn add_oven(edit state: State) {
  state.ovens.insert("north", Oven { added_at: Moment.epoch() })
}

test "only an admin adds an oven" {
  expect broken_rule(State {}, 1, add_oven) is none
  expect broken_rule(State {}, 0, add_oven) == "only an admin adds an oven"
}
