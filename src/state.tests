test "a removed member's rig is deleted, and nobody else's is" {
  var state = State {}, tx = saved_state.fake_tx("ann", Moment.epoch())
  for owner in ["ann", "bo"] { state.rigs.insert(owner, Rig("Mule", 0)) }
  state.remove_member(edit tx, "ann")
  expect state.rigs.all().keys() == ["bo"]
}
