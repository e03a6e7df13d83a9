// What a rig's turns and orders are proved to keep in step with their records.
part of rig

// All that a rig does is recorded, and only the end of an unloading pays for a load. With a margin,
// no tow begins.
spec fn is_accounted_for(was: Rig, rig: Rig, before: Turn, after: Turn) -> Bool {
  records_add_up(was, rig, before, after)
    and loads_paid(after) == loads_paid(before)
    and (rig.margin is none or rig.log.activity is not :towed(_) or rig.log == was.log)
}

spec fn records_add_up(was: Rig, rig: Rig, before: Turn, after: Turn) -> Bool {
  after.now == before.now
    and keeps_its_hours(was.log, rig.log, before.now)
    and pays_once_for_a_tow(was.log, rig.log, before, after)
    and beds_down_if_out_of_time(was, rig, before, after)
    and unrecorded_dollars(rig, after) == unrecorded_dollars(was, before)
    and unrecorded_minutes(rig, after) == unrecorded_minutes(was, before)
    and spaces_of_others(rig, after) == spaces_of_others(was, before)
    and after.lot.passing == before.lot.passing
}

// A turn takes no time, so the driver comes out of it with the hours that they had.
spec fn keeps_its_hours(was: Logbook, log: Logbook, now: Minute) -> Bool {
  if was.covers(now) { log.covers(now) and log.hours_at(now) == was.hours_at(now) } else { true }
}

spec fn unrecorded_dollars(rig: Rig, turn: Turn) -> Int {
  rig.balance - turn.payments.sum(it => it.amount)
}

spec fn unrecorded_minutes(rig: Rig, turn: Turn) -> Int {
  rig.log.since - turn.entries.sum(it => it.to - it.from)
}

spec fn spaces_of_others(rig: Rig, turn: Turn) -> Int {
  turn.lot.rigs - if rig.log.activity is :parked(_, :lot) { 1 } else { 0 }
}

spec fn loads_paid(turn: Turn) -> Int { turn.payments.count(it => it.reason is :delivery(_, _)) }

spec fn recoveries(turn: Turn) -> Int { turn.payments.count(it => it.reason is :recovery(_)) }

// A turn is charged one recovery if a tow begins in it, and otherwise none. A parked rig isn't
// towed.
spec fn pays_once_for_a_tow(was: Logbook, log: Logbook, before: Turn, after: Turn) -> Bool {
  if log.activity is :towed(_) and log != was {
    recoveries(after) == recoveries(before) + 1 and was.activity is not :parked(_, _) | :towed(_)
  } else {
    recoveries(after) == recoveries(before)
  }
}

spec fn tickets(turn: Turn) -> Int { turn.payments.count(it => it.reason is :ticket) }

spec fn full_lots_found(rig: Rig, turn: Turn) -> Int {
  rig.full_lots.size + turn.nights.sum(it => it.full_lots.size)
}

// A driver who comes off a road or a dock with no time left, and finds the lot full, ends the turn
// on its ramp with one ticket.
spec fn beds_down_if_out_of_time(was: Rig, rig: Rig, before: Turn, after: Turn) -> Bool {
  if not is_spent(was.log, before.now) { return true }
  if full_lots_found(rig, after) == full_lots_found(was, before) {
    tickets(after) == tickets(before)
  } else {
    rig.log.activity == :parked(was.place(), :ramp) and tickets(after) == tickets(before) + 1
  }
}

spec fn is_spent(log: Logbook, now: Minute) -> Bool {
  log.is_out_of_time(now) and log.hours_at(now).rested == 0
}

spec fn is_booked(rig: Rig, id: LoadId) -> Bool { rig.booked.any(it => it.id == id) }

spec fn is_missed(rig: Rig, id: LoadId, now: Minute) -> Bool {
  rig.booked.any(it => it.id == id and now > it.pickup.closes)
}

spec fn is_overdue(rig: Rig, now: Int) -> Bool { rig.booked.any(it => now > it.pickup.closes) }

spec fn fees(turn: Turn) -> [Payment] { turn.payments.filter(it => it.reason is :forfeit(_)) }

spec fn fees_for(turn: Turn, id: LoadId) -> Int {
  fees(turn).count(it => it.reason == :forfeit(id))
}

// A booking ends only as its loading begins, and none is charged a fee.
spec fn keeps_its_bookings(was: Rig, rig: Rig, before: Turn, after: Turn) -> Bool {
  fees(after) == fees(before)
    and (rig.booked == was.booked
      or (rig.log.activity is :loading(_, id)
        and rig.booked == was.booked.filter(it => it.id != id)))
}

// A load that's lost is charged one fee, and is no longer booked. Any other is charged none, and a
// booking for it lasts until its loading begins.
spec fn settles(was: Rig, rig: Rig, before: Turn, after: Turn, id: LoadId, is_lost: Bool) -> Bool {
  if is_lost {
    return fees_for(after, id) == fees_for(before, id) + 1 and not is_booked(rig, id)
  }

  is_loading = rig.log.activity is :loading(_, loaded) and loaded == id
  fees_for(after, id) == fees_for(before, id)
    and (is_booked(rig, id) == is_booked(was, id) or (is_loading and not is_booked(rig, id)))
}

spec fn has_only_dropped(was: Rig, rig: Rig, before: Turn, after: Turn) -> Bool {
  is_accounted_for(was, rig, before, after)
    and rig.log == was.log
    and rig.margin == was.margin
    and tickets(after) == tickets(before)
    and full_lots_found(rig, after) == full_lots_found(was, before)
    and (was.route.first() is not some(:rest(_)) or rig.route.first() == was.route.first())
}

// Either a load was missed and has gone for one fee, or nothing has happened to it.
spec fn is_dropped_if_missed(was: Rig, rig: Rig, before: Turn, after: Turn, id: LoadId) -> Bool {
  if is_missed(was, id, before.now) and not is_booked(rig, id) {
    return fees_for(after, id) == fees_for(before, id) + 1
  }

  fees_for(after, id) == fees_for(before, id)
    and is_booked(rig, id) == is_booked(was, id)
    and is_missed(rig, id, before.now) == is_missed(was, id, before.now)
}

// The prices in README.md.
spec fn price(reason: Reason) -> Int {
  match reason {
    :delivery(load, arrived) => load.pay_on_arrival(arrived)
    :forfeit(_) => -150
    :fuel(miles) => -miles
    :ticket => -250
    :recovery(miles) => -750 - 5 * miles
  }
}
