// Giving a rig a new route, without waking a driver who's asleep where it would send them.
part of rig

pub fn Rig.set_route(edit self, edit turn: Turn, steps: [Step], margin: Margin?) {
  claim is_accounted_for(old self, self, old turn, turn)
  claim keeps_its_bookings(old self, self, old turn, turn)

  // A driver who's asleep in a place that the first step names isn't woken to look for a bed.
  claim if succeeds
      and steps.first() is some(:rest(rest))
      and is_mid_rest(old @log, [rest.at] + rest.fallbacks, rest, turn.now) {
    sleeps_on(old @log, @log, rest, turn.now)
      or (is_sent_back(old self, steps, margin) and sleeps_past(old @log, @log, rest, turn.now))
  }

  in_trailer = if @log.activity is :unloading(_, _) { none } else { @trailer?.id }
  route.validate(steps, @booked.map(load => load.id), in_trailer, turn.now)

  // Looking at the same orders afresh could end a stop short early, by counting a rest as taken.
  is_unchanged = margin is not none and margin == @margin and steps == @route
  if is_unchanged and not @is_due_to_leave_mid_rest(turn.now) { return }

  @route = steps
  @margin = margin
  @rest_here_if_listed()
  @reconsider(edit turn)
}

// A driver who's asleep at a fallback of a new route's first step takes that rest where they are.
fn Rig.rest_here_if_listed(edit self) {
  :parked(place, :lot | :ramp) = @log.activity else return
  if @route.first() is some(:rest(rest)) and rest.fallbacks.find(place) is some(index) {
    @route[0] = :rest(rest.from_fallback(index))
  }
}

// Whether the first step is a rest that names the driver's lot or ramp, and outlasts their stay.
fn Rig.is_due_to_leave_mid_rest(self, now: Minute) -> Bool {
  @log.activity is :parked(place, :lot | :ramp)
    and @route.first() is some(:rest(rest))
    and (rest.at == place or rest.fallbacks.has(place))
    and @log.until is some(leaves)
    and leaves < rest.end(began: now - @log.hours_at(now).rested)
}

spec fn is_sent_back(rig: Rig, steps: [Step], margin: Margin?) -> Bool {
  rig.margin is not none and margin == rig.margin and steps == rig.route
}

spec fn sleeps_past(was: Logbook, log: Logbook, rest: Rest, now: Minute) -> Bool {
  log == was and if log.until is some(end) { end >= waking_time(was, rest, now) } else { true }
}
