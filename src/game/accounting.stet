// What a rig's turns and orders are proved to keep in step with their records.
part of rig

// All that a rig does is recorded, and only the end of an unloading pays for a load. With a margin,
// no tow begins.
spec fn is_accounted_for(was: Rig, rig: Rig, before: Turn, after: Turn) -> Bool {
  records_add_up(was, rig, before, after)
    and loads_paid(after) == loads_paid(before)
    and (rig.margin is none or rig.log.activity is not :towed(_) or rig.log == was.log)
}

spec fn records_add_up(was: Rig, rig: Rig, before: Turn, after: Turn) -> Bool {
  after.now == before.now
    and keeps_its_hours(was.log, rig.log, before.now)
    and pays_once_for_a_tow(was.log, rig.log, before, after)
    and beds_down_if_out_of_time(was, rig, before, after)
    and unrecorded_dollars(rig, after) == unrecorded_dollars(was, before)
    and unrecorded_minutes(rig, after) == unrecorded_minutes(was, before)
    and spaces_of_others(rig, after) == spaces_of_others(was, before)
    and after.lot.passing == before.lot.passing
}

// A turn takes no time, so the driver comes out of it with the hours that they had.
spec fn keeps_its_hours(was: Logbook, log: Logbook, now: Minute) -> Bool {
  if was.covers(now) { log.covers(now) and log.hours_at(now) == was.hours_at(now) } else { true }
}

spec fn unrecorded_dollars(rig: Rig, turn: Turn) -> Int {
  rig.balance - turn.payments.sum(it => it.amount)
}

spec fn unrecorded_minutes(rig: Rig, turn: Turn) -> Int {
  rig.log.since - turn.entries.sum(it => it.to - it.from)
}

spec fn spaces_of_others(rig: Rig, turn: Turn) -> Int {
  turn.lot.rigs - if rig.log.activity is :parked(_, :lot) { 1 } else { 0 }
}

spec fn loads_paid(turn: Turn) -> Int { turn.payments.count(it => it.reason is :delivery(_, _)) }

spec fn recoveries(turn: Turn) -> Int { turn.payments.count(it => it.reason is :recovery(_)) }

// A turn is charged one recovery if a tow begins in it, and otherwise none. A parked rig isn't
// towed.
spec fn pays_once_for_a_tow(was: Logbook, log: Logbook, before: Turn, after: Turn) -> Bool {
  if log.activity is :towed(_) and log != was {
    recoveries(after) == recoveries(before) + 1 and was.activity is not :parked(_, _) | :towed(_)
  } else {
    recoveries(after) == recoveries(before)
  }
}

spec fn tickets(turn: Turn) -> Int { turn.payments.count(it => it.reason is :ticket) }

spec fn full_lots_found(rig: Rig, turn: Turn) -> Int {
  rig.full_lots.size + turn.nights.sum(it => it.full_lots.size)
}

// A driver who comes off a road or a dock with no time left, and finds the lot full, ends the turn
// on its ramp with one ticket.
spec fn beds_down_if_out_of_time(was: Rig, rig: Rig, before: Turn, after: Turn) -> Bool {
  if not is_spent(was.log, before.now) { return true }
  if full_lots_found(rig, after) == full_lots_found(was, before) {
    tickets(after) == tickets(before)
  } else {
    rig.log.activity == :parked(was.place(), :ramp) and tickets(after) == tickets(before) + 1
  }
}

spec fn is_spent(log: Logbook, now: Minute) -> Bool {
  log.is_out_of_time(now) and log.hours_at(now).rested == 0
}

// The prices in README.md.
spec fn price(reason: Reason) -> Int {
  match reason {
    :delivery(load, arrived) => load.pay_on_arrival(arrived)
    :forfeit(_) => -150
    :fuel(miles) => -miles
    :ticket => -250
    :recovery(miles) => -750 - 5 * miles
  }
}
