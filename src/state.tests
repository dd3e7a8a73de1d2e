// These tests break each rule in `State.rules` on purpose. The mutations never do, so nothing else
// would notice if a rule were weakened or removed.
import ./samples { aurelia }

// Returns the name of the rule that this edit breaks, if any.
fn broken_rule(before: State, user_id: Str, role: Role, make_edit: fn(edit State)) -> Text? {
  var after = copy before, tx = saved_state.fake_tx(user_id, Moment.epoch(), role.rank())
  make_edit(edit after)
  saved_state.run_rules(before, after, edit tx)
  tx.broken_rule.map(broken => "{broken.text()}")
}

test "only staff can set someone else's name" {
  expect broken_rule(State {}, "ann", :bride, db => db.names.put("ann", "Ann")) is none
  expect broken_rule(State {}, "bo", :bride, db => db.names.put("ann", "Ann")) is not none
  expect broken_rule(State {}, "bo", :fitter, db => db.names.put("ann", "Ann")) is none
}

test "only a cutter lists or changes a style" {
  role = each(Role.all)
  broken = broken_rule(State {}, "cy", role, db => db.styles.put("s", Style { design: aurelia() }))
  expect (broken is none) == (role is :cutter | :admin)
}
