// What a driver does to keep their route's margin of time in hand.
part of rig

// A driver who has less than the `needed` minutes for their next road rests where they are.
fn Rig.stop_short(edit self, edit turn: Turn, road: Road, needed: Int) {
  claim is_accounted_for(old self, self, old turn, turn)
  claim fees(turn) == fees(old turn)
  claim @log.activity is :parked(_, _)

  driver = @log.hours_at(turn.now)
  was_parked = @log.activity is :parked(_, _)
  stop = ShortStop { minutes_left: driver.driving_left(), toward: road.to }
  @bed_down(edit turn, :stopped_short(stop))

  // One who has pulled in on the way to bed takes that rest here.
  if not was_parked and @route.first() is some(:rest(rest)) {
    end = rest.end(began: turn.now)
    @route[0] = :rest(rest.only_at(@place()))
    @stay_parked(edit turn, end)
  } else {
    @stay_parked(edit turn, turn.now + driver.rest_needed(needed))
  }
}

// With no margin, a driver sets off for any fallback so long as they have a minute left.
fn Rig.is_within_reach(self, lot: Place, now: Minute) -> Bool {
  left = @log.hours_at(now).driving_left()
  if left == 0 { return false }
  margin = @margin else return true
  left >= delays.slow_minutes_between(@place(), lot) + margin
}

spec fn has_time_for(log: Logbook, road: Road, margin: Int, now: Minute) -> Bool {
  log.covers(now) and log.hours_at(now).driving_left() >= delays.slow_minutes(road) + margin
}

// A driver who has time for the road takes it, and with a margin of 60 will reach its end. Any
// other parks where they are, until the first minute that rest has given them enough, unless
// they've pulled in on the way to a rest.
spec fn heeds_margin(was: Rig, log: Logbook, road: Road, margin: Int, now: Minute) -> Bool {
  opaque
  if has_time_for(was.log, road, margin, now) {
    return log.activity is :driving(taken, _)
      and taken == road
      and (margin < 60 or not is_cut_short(log))
  }

  needed = delays.slow_minutes(road) + margin
  rests_here = was.log.activity is not :parked(_, _) and was.route.first() is some(:rest(_))
  log.activity is :parked(place, _)
    and place == was.place()
    and log.until is some(end)
    and (rests_here or was.log.hours_at(now).has_enough_after(end - now, needed))
}
