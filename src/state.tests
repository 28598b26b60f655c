// These tests break each rule in `State.rules` on purpose. The routes never do, so nothing else
// would notice if a rule were weakened or removed.

// Returns the roles that may make this edit to `before`.
fn roles_allowed(before: State, make_edit: fn(edit State)) -> List<Role> {
  var after = copy before
  make_edit(edit after)
  Role.all.filter(role => {
    var tx = saved_state.fake_tx("someone", Moment.epoch(), role.number)
    saved_state.run_rules(before, after, edit tx)
    tx.broken_rule is none
  })
}

test "only an editor edits" {
  expect roles_allowed(State {}, state => state.grades.put(1, "山")) == [:editor]
}
