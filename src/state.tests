// These tests break each rule in `State.rules` on purpose. The game never does, so nothing else
// would notice if a rule were weakened or removed.
import ./fixtures { new_game, order, play_until, real_time, rig_of }
import ./world

// Makes an edit to a game in which Ann's rig is ten minutes into a drive.
fn rule_broken_by(user: Str = "ann", now: Minute = 610, make_edit: fn(edit State)) -> Text? {
  var before = new_game(["ann"])
  play_until(edit before, 600)
  order(edit before, "ann", [:go(:twin_silos)])
  play_until(edit before, 610)

  var after = copy before, tx = saved_state.fake_tx(user, real_time(now))
  make_edit(edit after)
  saved_state.run_rules(before, after, edit tx)
  tx.broken_rule.map(broken => "{broken.text()}")
}

fn finish_drive(edit state: State) {
  play_until(edit state, 900) catch _ { panic("it's one turn") }
}

expect rule_broken_by(finish_drive) is none

test "game time never goes back" {
  broken = rule_broken_by(state => state.set_game(Game { ..state.game(), minute: 609 }))
  expect broken == "game time never goes back"
}

type Meddling = add_rig | reroute | remove_rig

fn meddle(edit state: State, how: Meddling) {
  match how {
    :add_rig => state.rigs.insert("cy", Rig("Dozer", 610))
    :reroute => order(edit state, "ann", [:go(:juniper)]) catch _ { panic("it's a good route") }
    :remove_rig => _ = world.remove_player(edit state, "ann", real_time(610))
  }
}

test "a rig is added, rerouted or removed only by its owner, and only in the present" {
  how = each(Meddling.all)
  owner = if how is :add_rig { "cy" } else { "ann" }
  expect rule_broken_by(owner, 610, state => meddle(edit state, how)) is none
  expect rule_broken_by(each("bo", ""), 610, state => meddle(edit state, how))
    == "only its owner changes a rig between turns"
  expect rule_broken_by(owner, 611, state => meddle(edit state, how))
    == "no order takes effect in the game's past"
}

test "anyone's change may play the turns that have come, but no order goes ahead of one" {
  expect rule_broken_by(each("bo", ""), 5000, finish_drive) is none
  broken = rule_broken_by("cy", 900, state => {
    state.set_game(Game { ..state.game(), minute: 900 })
    meddle(edit state, :add_rig)
  })

  expect broken == "no order goes ahead of a turn that has come"
}

test "a lot can't serve a later arrival first, or lose count of its rigs" {
  var lot = Lot(7)
  _ = lot.admit(:rig)
  expect rule_broken_by(state => state.lots.put("twin_silos", lot))
    == "each rig in a lot has a space of its own"

  lot.release_rig()
  lot.pass_time(900)
  expect rule_broken_by(state => state.lots.put("twin_silos", lot))
    == "no lot gets ahead of a rig that might arrive earlier"
}

test "a logbook's line can't be erased, skipped or written twice" {
  expect rule_broken_by(state => state.entries.remove(("ann", 0)))
    == "a rig's history is only added to"

  skipped = rule_broken_by(state => {
    finish_drive(edit state)
    state.entries.remove(("ann", 1))
  })

  repeated = rule_broken_by(state => state.entries.put(("ann", 1), state.entries.all().values()[0]))
  expect skipped == "a logbook has each minute once" and repeated == skipped
}

test "money doesn't move without a payment, nor a payment without money" {
  unrecorded = rule_broken_by(state => {
    finish_drive(edit state)
    state.payments.clear()
  })

  ticket = Payment { at: 610, place: :juniper, reason: :ticket, amount: -250 }
  unpaid = rule_broken_by(state => state.payments.put(("ann", 0), ticket))
  expect unrecorded == "a balance is the sum of its payments" and unpaid == unrecorded
}

test "a rig can't hold a load that's still on the board" {
  broken = rule_broken_by(state => {
    _ = world.book(edit state, "ann", world.board(state)[0].id) catch _ { panic("it's on offer") }
    state.bookings.clear()
  })

  expect broken == "a rig gets a load only by taking it off the board"
}
