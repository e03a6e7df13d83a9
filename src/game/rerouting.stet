// Giving a rig a new route, without waking a driver who's asleep where it would send them.
part of rig

pub fn Rig.set_route(edit self, edit turn: Turn, steps: [Step], margin: Margin?) {
  claim is_accounted_for(old self, self, old turn, turn)
  claim keeps_its_bookings(old self, self, old turn, turn)

  // A driver who's asleep in a place that the first step names isn't woken to look for a bed.
  claim if succeeds
      and steps.first() is some(:rest(rest))
      and is_mid_rest(old @log, [rest.at] + rest.fallbacks, rest, turn.now) {
    sleeps_on(old @log, @log, rest, turn.now)
      or (is_sent_back(old self, steps, margin) and sleeps_past(old @log, @log, rest, turn.now))
  }

  in_trailer = if @log.activity is :unloading(_, _) { none } else { @trailer?.id }
  route.validate(steps, @booked.map(load => load.id), in_trailer, turn.now)

  if @is_best_left_alone(steps, margin, turn.now) { return }

  @route = steps
  @margin = margin
  if @first_rest_here() is some(rest) { @route[0] = :rest(rest) }
  @reconsider(edit turn)
}

// The route's first step, as it would be taken where the driver is, if it's a rest that names their
// lot or ramp.
fn Rig.first_rest_here(self) -> Rest? {
  :parked(place, :lot | :ramp) = @log.activity else return none
  :rest(rest) = (try @route.first()) else return none
  rest.from_lot(place)
}

// Whether these orders are the rig's own, sent back, and should change nothing. Acting on them
// afresh could end a stop short early, by counting a rest as taken. Only a driver with a margin
// stops short, so a route with none is always acted on.
fn Rig.is_best_left_alone(self, steps: [Step], margin: Margin?, now: Minute) -> Bool {
  if margin is none or margin != @margin or steps != @route { return false }

  // A rest here that would outlast the driver's stay is still taken, since it only adds sleep.
  rest = @first_rest_here() else return true
  leaves = @log.until else return true
  leaves >= @end_of(rest, now)
}

spec fn is_sent_back(rig: Rig, steps: [Step], margin: Margin?) -> Bool {
  rig.margin is not none and margin == rig.margin and steps == rig.route
}

spec fn sleeps_past(was: Logbook, log: Logbook, rest: Rest, now: Minute) -> Bool {
  log == was and if log.until is some(end) { end >= waking_time(was, rest, now) } else { true }
}
