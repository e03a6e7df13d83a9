// These tests break each rule in `State.rules` on purpose. The game never does, so nothing else
// would notice if a rule were weakened or removed.
import ./fixtures { hold, new_game, order, play_until, real_time, rig_of }
import ./leaving
import ./world

// Makes an edit to a game in which Ann's rig is ten minutes into a drive.
fn rule_broken_by(user: Str = "ann", now: Minute = 610, make_edit: fn(edit State)) -> Text? {
  var before = new_game(["ann"])
  play_until(edit before, 600)
  order(edit before, "ann", [:go(:twin_silos)])
  play_until(edit before, 610)
  rule_broken_from(before, user, now, make_edit)
}

fn rule_broken_from(before: State, user: Str, now: Minute, make_edit: fn(edit State)) -> Text? {
  var after = copy before, tx = saved_state.fake_tx(user, real_time(now))
  make_edit(edit after)
  saved_state.run_rules(before, after, edit tx)
  tx.broken_rule.map(broken => "{broken.text()}")
}

fn finish_drive(edit state: State) {
  play_until(edit state, 900) catch _ { panic("it's one turn") }
}

expect rule_broken_by(finish_drive) is none

test "game time never goes back" {
  broken = rule_broken_by(state => state.set_game(Game { ..state.game(), minute: 609 }))
  expect broken == "game time never goes back"
}

type Meddling = add_rig | reroute | remove_rig

fn meddle(edit state: State, how: Meddling) {
  match how {
    :add_rig => state.rigs.insert("cy", Rig("Dozer", 610))
    :reroute => order(edit state, "ann", [:go(:juniper)]) catch _ { panic("it's a good route") }
    :remove_rig => _ = leaving.remove_batch(edit state, "ann", real_time(610))
  }
}

test "a rig is added, rerouted or removed only by its owner, and only in the present" {
  how = each(Meddling.all)
  owner = if how is :add_rig { "cy" } else { "ann" }
  expect rule_broken_by(owner, 610, state => meddle(edit state, how)) is none
  expect rule_broken_by(each("bo", ""), 610, state => meddle(edit state, how))
    == "only its owner changes a rig between turns"
  expect rule_broken_by(owner, 611, state => meddle(edit state, how))
    == "no order takes effect in the game's past"
}

test "anyone's change may play the turns that have come, but no order goes ahead of one" {
  expect rule_broken_by(each("bo", ""), 5000, finish_drive) is none
  broken = rule_broken_by("cy", 900, state => {
    state.set_game(Game { ..state.game(), minute: 900 })
    meddle(edit state, :add_rig)
  })

  expect broken == "no order goes ahead of a turn that has come"
}

test "nobody joins ahead of an older account, or has a rig that ranks ahead of its own" {
  var before = new_game([])
  before.add_account("ann")
  expect rule_broken_from(before, "bo", 0, state => state.add_account("bo")) is none

  rule = "a new account is numbered after all the others, and only once"
  expect rule_broken_from(before, "bo", 0, state => state.join_numbers.put("bo", 1)) == rule
  expect rule_broken_from(before, "bo", 0, state => { state.last_join_number = 0 }) == rule
  expect rule_broken_from(before, "ann", 0, state => {
    state.last_join_number = 2
    state.join_numbers.put("ann", 2)
  }) == rule

  number = each(0, 1)
  broken =
    rule_broken_from(before, "ann", 0, state => state.rigs.insert("ann", Rig("Mule", 0, number)))
  expect broken == if number == 1 { none } else { "a rig has its owner's number, to settle ties" }
}

test "a lot can't serve a later arrival first, or lose count of its rigs" {
  var lot = Lot(7)
  _ = lot.admit(:rig)
  expect rule_broken_by(state => state.lots.put("twin_silos", lot))
    == "each rig in a lot has a space of its own"

  lot.release_rig()
  lot.pass_time(900)
  expect rule_broken_by(state => state.lots.put("twin_silos", lot))
    == "no lot gets ahead of a rig that might arrive earlier"
}

test "the game can't go on past a turn, or with a missed load still booked" {
  var before = new_game(["ann"])
  if each(false, true) {
    hold(edit before, "ann", 7, 89)
  } else {
    order(edit before, "ann", [:go(:twin_silos)])
  }

  expect rig_of(before, "ann").next_turn()?.minute == 90
  minute = each(90, 91)
  broken =
    rule_broken_from(before, "", minute, state => state.set_game(Game { ..state.game(), minute }))
  expect broken
    == if minute == 90 { none } else { "the game doesn't go on past a turn or a missed load" }
}

test "a logbook's line can't be erased, skipped or written twice" {
  expect rule_broken_by(state => state.entries.remove(("ann", 0)))
    == "a rig's history is only added to"

  skipped = rule_broken_by(state => {
    finish_drive(edit state)
    state.entries.remove(("ann", 1))
  })

  repeated = rule_broken_by(state => state.entries.put(("ann", 1), state.entries.all().values()[0]))
  expect skipped == "a logbook has each minute once" and repeated == skipped
}

test "money doesn't move without a payment, nor a payment without money" {
  unrecorded = rule_broken_by(state => {
    finish_drive(edit state)
    state.payments.clear()
  })

  ticket = Payment { at: 610, place: :juniper, reason: :ticket, amount: -250 }
  unpaid = rule_broken_by(state => state.payments.put(("ann", 0), ticket))
  expect unrecorded == "a balance is the sum of its payments" and unpaid == unrecorded
}

test "a rig can't hold a load that's still on the board" {
  broken = rule_broken_by(state => {
    _ = world.book(edit state, "ann", world.board(state)[0].id) catch _ { panic("it's on offer") }
    state.bookings.clear()
  })

  expect broken == "a rig gets a load only by taking it off the board"
}

// A game in which Ann has just set out to haul a load, and Bo is idle.
fn game_with_haul() -> (State, freight.Load) {
  var state = new_game(["ann", "bo"])
  load = world.board(state).max_by(it => it.pickup.closes) else panic("the board has loads")
  _ = world.book(edit state, "ann", load.id)
  order(edit state, "ann", [:pick_up(load.id), :deliver(load.id)])
  (state, load)
}

fn finish_haul(edit state: State) {
  play_until(edit state, 10_000) catch _ { panic("it's a few turns") }
}

test "a load that's held, delivered or someone else's doesn't go back on the board" {
  (booked, load) = game_with_haul()
  var delivered = copy booked
  finish_haul(edit delivered)
  rule = "only a load that its player gives up goes back on the board"
  expect rule_broken_from(each(booked, delivered), each("ann", "bo"), 0, state => {
    state.bookings.remove(load.id)
  }) == rule

  expect rule_broken_from(booked, "ann", 0, state => {
    world.cancel(edit state, "ann", load.id) catch _ { panic("it's hers") }
  }) is none
}

type Swindle = paid_twice | paid_while_held | paid_to_another | paid_and_relisted

test "a load isn't paid for twice, early or to another rig, or paid for and then offered again" {
  (booked, load) = game_with_haul()
  expect rule_broken_from(booked, "ann", 0, finish_haul) is none

  swindle = each(Swindle.all)
  broken = rule_broken_from(booked, "ann", 0, state => {
    if swindle is not :paid_while_held { finish_haul(edit state) }
    if swindle is :paid_and_relisted { return state.bookings.remove(load.id) }

    // It's for no money, so that the balance still adds up.
    owner = if swindle is :paid_to_another { "bo" } else { "ann" }
    payment = Payment { at: 0, place: :juniper, reason: :delivery(load, 0), amount: 0 }
    state.payments.insert((owner, state.payments.count_under(owner)), payment)
  })

  expect broken == "a load is paid for once, as it leaves its rig"
}

type Misbilling = no_fee | two_fees | fee_while_booked | fee_for_a_pickup

test "a missed load isn't dropped for nothing or charged twice, and no other load is charged" {
  (booked, load) = game_with_haul()
  var before = copy booked
  hold(edit before, "bo", 1000, 100)
  expect rule_broken_from(before, "", 0, finish_haul) is none

  misbilling = each(Misbilling.all)
  broken = rule_broken_from(before, "", 0, state => {
    if misbilling is not :fee_while_booked { finish_haul(edit state) }
    if misbilling is :no_fee {
      _ = state.payments.update(("bo", 0), fee => { fee.reason = :ticket })
      return
    }

    // It's for no money, so that the balance still adds up.
    (owner, id) = if misbilling is :two_fees { ("bo", 1000) } else { ("ann", load.id) }
    payment = Payment { at: 0, place: :juniper, reason: :forfeit(id), amount: 0 }
    state.payments.insert((owner, state.payments.count_under(owner)), payment)
  })

  expect broken == "a booking costs one fee, unless it's picked up"
}

test "a long history that's deleted in batches breaks no rule" {
  (booked, load) = game_with_haul()
  var state = copy booked
  for number in 0..1200 {
    payment = Payment { at: 0, place: :juniper, reason: :delivery(load, 0), amount: 0 }
    state.payments.put(("ann", number), payment)
  }

  while state.payments.count_under("ann") > 0 {
    expect rule_broken_from(state, "ann", 0, after => {
      _ = leaving.remove_batch(edit after, "ann", real_time(0))
    }) is none

    _ = leaving.remove_batch(edit state, "ann", real_time(0))
  }
}
