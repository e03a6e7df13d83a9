// The rules on every change to the data, by subject. Each subject's helpers follow its rules, and
// state_rules.tests breaks each rule on purpose.
part of state

pub State is saved_state.Stored {
  keeps_members = true

  fn rules(before: State, after: State, edit tx: Tx) {
    // A new table won't compile until it's listed here. Give it a rule, if it needs one.
    State {
      games: _,
      rigs: _,
      lots: _,
      bookings: _,
      entries: _,
      payments: _,
      nights: _,
      leavers: _,
      join_numbers: _,
      last_join_number: _,
    } = after

    // The rules on who gives an order, and when, are proved of every route and job. A
    // `proved require` only does that here, and not in a helper.
    by_its_owner = all_orders(before, after, owner => owner == tx.user_id)
    kept_by_its_owner = tx.keeps_rule("only its owner changes a rig between turns", by_its_owner)
    proved require kept_by_its_owner

    in_the_present = all_orders(before, after, _ => after.game().is_current(tx.now))
    kept_in_the_present = tx.keeps_rule("no order takes effect in the game's past", in_the_present)
    proved require kept_in_the_present

    time_rules(before, after, edit tx)
    lot_rules(before, after, edit tx)
    account_rules(before, after, edit tx)
    booking_rules(before, after, edit tx)
    history_rules(before, after, edit tx)
    money_rules(before, after, edit tx)
  }
}

// Tests the owner of each rig that was added or removed, or that changed before its turn came.
fn all_orders(before: State, after: State, is_allowed: fn(Text) -> Bool) -> Bool {
  after.rigs.all_changes(before.rigs, (owner, old_rig, new_rig) => {
    (new_rig is not none and was_due(old_rig, after.game().minute)) or is_allowed(owner)
  })
}

pub fn was_due(rig: Rig?, minute: Minute) -> Bool {
  rig is some(was) and was.next_turn() is some(next) and next.minute <= minute
}

fn time_rules(before: State, after: State, edit tx: Tx) {
  goes_forward = after.games.all_old_rows(before.games, was => after.game().minute >= was.minute)
  tx.guard_rule("game time never goes back", goes_forward)

  after_all_turns = all_orders(before, after, _ => {
    after.rigs.all_by(it => it.next_turn).through(after.game().minute).count() == 0
  })

  tx.guard_rule("no order goes ahead of a turn that has come", after_all_turns)

  none_left_behind = after.games.all_old_rows(before.games, was => {
    now = after.game().minute
    now == was.minute or after.rigs.all_by(it => it.next_turn).before(now).count() == 0
  })

  tx.guard_rule("the game doesn't go on past a turn or a missed load", none_left_behind)
}

fn lot_rules(before: State, after: State, edit tx: Tx) {
  in_order = after.lots.all_new_values(
    before.lots,
    lot => lot.now,
    now => not overdue.has_other_turn_before(after, now, reached: before.game().minute),
  )

  tx.guard_rule("no lot gets ahead of a rig that might arrive earlier", in_order)

  spaces_add_up = Place.all.all(place => {
    (after.lots.get(place.name)?.rigs else 0) == after.rigs.count_by(it => it.space, place.name)
  })

  tx.guard_rule("each rig in a lot has a space of its own", spaces_add_up)
}

fn account_rules(before: State, after: State, edit tx: Tx) {
  joins_last = after.last_join_number >= before.last_join_number
    and after.join_numbers.all_changes(before.join_numbers, (_, old_row, new_row) => {
      number = new_row else return true
      old_row is none and before.last_join_number < number <= after.last_join_number
    })

  tx.guard_rule("a new account is numbered after all the others, and only once", joins_last)

  ranks_as_owner = after.rigs.all_changes(before.rigs, (owner, _, new_rig) => {
    rig = new_rig else return true
    rig.join_number == after.join_number(owner)
  })

  tx.guard_rule("a rig has its owner's number, to settle ties", ranks_as_owner)
}

fn booking_rules(before: State, after: State, edit tx: Tx) {
  booked_once = after.rigs.all_changes(before.rigs, (_, old_rig, new_rig) => {
    rig = new_rig else return true
    rig.load_ids().all(id => {
      (old_rig is some(was) and was.load_ids().has(id))
        or (after.bookings.has(id) and not before.bookings.has(id))
    })
  })

  tx.guard_rule("a rig gets a load only by taking it off the board", booked_once)

  given_back = after.bookings.all_changes(before.bookings, (id, _, new_row) => {
    new_row is not none or was_given_back(before, after, tx.user_id, id)
  })

  tx.guard_rule("only a load that its player gives up goes back on the board", given_back)
}

fn was_given_back(before: State, after: State, user: Str, id: LoadId) -> Bool {
  before.rigs.read(user, rig => rig.booked.any(load => load.id == id)) == true
    and after.rigs.count_by(it => it.load, id) == 0
}

fn history_rules(before: State, after: State, edit tx: Tx) {
  history_is_kept = is_kept(before.entries, after.entries, after)
    and is_kept(before.payments, after.payments, after)
    and is_kept(before.nights, after.nights, after)
  tx.guard_rule("a rig's history is only added to", history_is_kept)

  logs_are_whole = changed_owners(before, after, before.entries, after.entries)
    .all(owner => log_is_whole(before, after, owner))
  tx.guard_rule("a logbook has each minute once", logs_are_whole)
}

// Whether the only rows that were edited or removed are those of owners who have no rig.
fn is_kept<Row: Copy + Owned + Equal>(
  was: History<Row>,
  history: History<Row>,
  after: State,
) -> Bool {
  history.all_changes(was, ((owner, _), old_row, _) => old_row is none or not after.rigs.has(owner))
}

// Whether the new entries lead, end to end, from the line that was open to the one that is now.
fn log_is_whole(before: State, after: State, owner: Str) -> Bool {
  end = after.rigs.read(owner, rig => rig.log.since) else return true
  var reached = before.rigs.read(owner, rig => rig.log.since) else end
  for entry in added_rows(before.entries, after.entries, owner) {
    if entry.from != reached or entry.to <= entry.from { return false }
    reached = entry.to
  }

  reached == end
}

fn money_rules(before: State, after: State, edit tx: Tx) {
  payees = changed_owners(before, after, before.payments, after.payments)
  money_adds_up = payees.all(owner => balance_adds_up(before, after, owner))
  tx.guard_rule("a balance is the sum of its payments", money_adds_up)

  paid_once = payees.all(owner => loads_are_paid_once(before, after, owner))
  tx.guard_rule("a load is paid for once, as it leaves its rig", paid_once)

  charged_once = payees.all(owner => fees_are_charged_once(before, after, owner))
  tx.guard_rule("a booking costs one fee, unless it's picked up", charged_once)
}

fn balance_adds_up(before: State, after: State, owner: Str) -> Bool {
  balance = after.rigs.read(owner, rig => rig.balance) else return true
  old_balance = before.rigs.read(owner, rig => rig.balance) else 0
  balance == old_balance + added_rows(before.payments, after.payments, owner).sum(it => it.amount)
}

// Each load that's paid for is one that the rig held, and that nobody holds or can book afterward.
fn loads_are_paid_once(before: State, after: State, owner: Str) -> Bool {
  // The history of a player who has left is deleted from the front, which `added_rows` misreads.
  if not after.rigs.has(owner) { return true }

  var unpaid = Set.of(before.rigs.read(owner, rig => rig.load_ids()) else [])
  for payment in added_rows(before.payments, after.payments, owner) {
    :delivery(load, _) = payment.reason else continue
    is_gone = after.bookings.has(load.id) and after.rigs.count_by(it => it.load, load.id) == 0
    if not (is_gone and unpaid.has(load.id)) { return false }
    unpaid.swap_remove(load.id)
  }

  true
}

// The fees are for just those bookings that the rig no longer holds, and hasn't delivered.
fn fees_are_charged_once(before: State, after: State, owner: Str) -> Bool {
  var kept = after.rigs.read(owner, rig => rig.load_ids()) else return true
  var charged = List<LoadId>()
  for payment in added_rows(before.payments, after.payments, owner) {
    if payment.reason is :delivery(load, _) { kept.push(load.id) }
    if payment.reason is :forfeit(id) { charged.push(id) }
  }

  booked = before.rigs.read(owner, rig => rig.booked.map(load => load.id)) else []
  charged.sorted() == booked.filter(id => not kept.has(id)).sorted()
}

// The players whose rig has changed, or whose rows in this history have.
fn changed_owners<Row: Copy + Owned + Equal>(
  before: State,
  after: State,
  was: History<Row>,
  history: History<Row>,
) -> Set<Text> {
  // A table can't list its changes, so `all_changes` serves as a loop, with a test that always
  // passes.
  var owners = Set<Text>()
  _ = after.rigs.all_changes(before.rigs, (owner, _, _) => {
    owners.add(owner)
    true
  })

  _ = history.all_changes(was, ((owner, _), _, _) => {
    owners.add(owner)
    true
  })

  owners
}

// The rows that this change put at the end of an owner's history.
fn added_rows<Row: Copy + Owned>(
  was: History<Row>,
  history: History<Row>,
  owner: Str,
) -> List<Row> {
  history.all().under(owner).from((owner, was.count_under(owner))).values()
}
