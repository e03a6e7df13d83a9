// Finding somewhere to sleep.
part of rig

const ramp_ticket = 250

// After this long in a space or on a ramp, a rig goes on resting in the yard.
const longest_stay = weekly_rest

// Why a driver's search for a bed went no further.
type Ending = found_space | nowhere_left | out_of_reach | stopped_short(ShortStop) | towed

fn Rig.take_rest(edit self, edit turn: Turn, rest: Rest) -> Progress {
  proved require @log.activity is not :towed(_)
  claim is_accounted_for(old self, self, old turn, turn)
  claim fees(turn) == fees(old turn)
  claim if is_mid_rest(old @log, [rest.at], rest, turn.now) {
    result is :busy and sleeps_on(old @log, @log, rest, turn.now)
  }

  claim if result is :next_step { @log.activity is not :towed(_) }

  if not @head_for(edit turn, rest.at) { return :busy }
  if not @look_for_bed(edit turn, rest) { return :next_step }

  end = @end_of(rest, turn.now)
  if end <= turn.now { return @finish_step() }
  @stay_parked(edit turn, end)
  :busy
}

// When a rest is over, counting what the driver has rested already.
fn Rig.end_of(self, rest: Rest, now: Minute) -> Minute {
  rest.end(began: now - @log.hours_at(now).rested)
}

// Parks the rig at its rest's lot or on that lot's ramp, unless the lot is full and the driver can
// go on to a fallback. Returns whether it's parked.
fn Rig.look_for_bed(edit self, edit turn: Turn, rest: Rest) -> Bool {
  claim is_accounted_for(old self, self, old turn, turn)
  claim fees(turn) == fees(old turn)
  claim result == (@log.activity is :parked(_, _))

  if @log.activity is :parked(_, _) { return true }

  if @try_lot(edit turn) {
    @write_night(edit turn, :found_space)
  } else if @next_fallback(rest, turn.now) is some(onward) {
    @route[0] = :rest(onward)
    return false
  } else {
    @park_on_ramp(edit turn)
    @write_night(edit turn, if rest.fallbacks.is_empty() { :nowhere_left } else { :out_of_reach })
  }

  true
}

// The same rest, from the first of its fallbacks that the driver has time for.
fn Rig.next_fallback(self, rest: Rest, now: Minute) -> Rest? {
  claim if result is not none { not @log.is_out_of_time(now) }

  rest.from_fallback(try rest.fallbacks.find_where(it => @is_within_reach(it, now)))
}

// At the end of the route, the driver still needs a place for the night. After that the rig waits
// in the yard, so that players who are away don't fill the lots.
fn Rig.stand_down(edit self, edit turn: Turn) {
  claim is_accounted_for(old self, self, old turn, turn)
  claim fees(turn) == fees(old turn)

  @bed_down(edit turn, :nowhere_left)

  sleep_left = daily_rest - @log.hours_at(turn.now).rested
  if sleep_left > 0 and @log.activity is not :parked(_, :yard) {
    @stay_parked(edit turn, turn.now + sleep_left)
  } else {
    @begin(edit turn, :parked(@place(), :yard), none)
  }
}

// Parks a rig whose driver is going no further, in the lot where they are or else on its ramp.
fn Rig.bed_down(edit self, edit turn: Turn, ending: Ending) {
  claim is_accounted_for(old self, self, old turn, turn)
  claim fees(turn) == fees(old turn)
  claim @log.activity is :parked(_, _)

  if @log.activity is :parked(_, _) { return }
  if not @try_lot(edit turn) { @park_on_ramp(edit turn) }
  @write_night(edit turn, ending)
}

// Returns whether the rig got a space.
fn Rig.try_lot(edit self, edit turn: Turn) -> Bool {
  if turn.lot.admit(:rig) {
    @park(edit turn, :lot)
    return true
  }

  last_space_went = turn.lot.last_taken else panic("a full lot has had an arrival")
  @full_lots.push(FullLot { place: @place(), arrived: turn.now, last_space_went })
  false
}

fn Rig.park_on_ramp(edit self, edit turn: Turn) {
  @park(edit turn, :ramp)
  @add_payment(edit turn, :ticket, -ramp_ticket)
}

fn Rig.park(edit self, edit turn: Turn, berth: Berth) {
  @begin(edit turn, :parked(@place(), berth), none)
}

// Gives a rig that has just parked an account of its night, if a lot was full or it stopped short.
fn Rig.write_night(edit self, edit turn: Turn, ending: Ending) {
  :parked(place, berth) = @log.activity else panic("a night is written once the rig has parked")
  full_lots = replace(edit @full_lots, [])
  short_stop: ShortStop? = if ending is :stopped_short(stop) { stop } else { none }
  if full_lots.is_empty() and short_stop is none { return }

  lacks_time =
    ending is :out_of_reach | :stopped_short(_) or @log.hours_at(turn.now).driving_left() == 0
  turn.nights.push(Night {
    full_lots,
    parked: turn.now,
    place,
    berth,
    no_time_to_go_on: berth is :ramp and lacks_time,
    short_stop,
  })
}

fn Rig.stay_parked(edit self, edit turn: Turn, until: Minute) {
  proved require @log.activity is :parked(_, _)

  must_leave = @log.since + longest_stay
  if @log.activity is :parked(_, :yard) or turn.now >= must_leave {
    @begin(edit turn, :parked(@place(), :yard), until)
  } else {
    @begin(edit turn, @log.activity, min(until, must_leave))
  }
}

// A parked driver with no time left keeps their berth until they have some, rather than leave for a
// road or a dock. Returns whether they do.
fn Rig.sleep_on_if_out_of_time(edit self, edit turn: Turn) -> Bool {
  if @log.activity is not :parked(_, _) { return false }
  driver = @log.hours_at(turn.now)
  if driver.driving_left() > 0 { return false }
  @stay_parked(edit turn, turn.now + driver.rest_needed())
  true
}

// Whether the driver is in a lot or on a ramp at one of these places, with some of the rest to go.
spec fn is_mid_rest(log: Logbook, places: [Place], rest: Rest, now: Minute) -> Bool {
  log.activity is :parked(place, :lot | :ramp)
    and places.has(place)
    and log.covers(now)
    and now < waking_time(log, rest, now)
}

// The end of the rest, or of the 34 hours that anyone may stay.
spec fn waking_time(log: Logbook, rest: Rest, now: Minute) -> Int {
  slept_enough = now - log.hours_at(now).rested + rest.hours * 60
  set_time = if rest.until is some(until) {
    until.moment().micros().ceil_div(60_000_000)
  } else {
    now
  }

  min(max(slept_enough, set_time), log.since + 2040)
}

spec fn sleeps_on(was: Logbook, log: Logbook, rest: Rest, now: Minute) -> Bool {
  log.activity == was.activity
    and log.since == was.since
    and log.until == waking_time(was, rest, now)
}
