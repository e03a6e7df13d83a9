// Driving, and what happens when the time for it runs out.
part of rig

const fuel_per_mile = 1
const recovery_fee = 750
const tow_per_mile = 5
const wrecker_wait = 90

// Returns true if the rig can take its step at `goal`. Otherwise it has begun what comes first.
fn Rig.head_for(edit self, edit turn: Turn, goal: Place) -> Bool {
  proved require @log.activity is not :towed(_)
  claim is_accounted_for(old self, self, old turn, turn)
  claim fees(turn) == fees(old turn)
  claim if is_stuck_in_yard(old @log, turn.now) {
    not result and @log.activity is :parked(_, :yard)
  }

  claim if result { self == old self and turn == old turn }
  claim if old @margin is some(margin) and (old self).place() != goal {
    heeds_margin(old self, @log, atlas.next_road((old self).place(), goal), margin, turn.now)
  }

  if @place() != goal {
    @set_out(edit turn, atlas.next_road(@place(), goal))
    return false
  }

  // In the yard, a driver with no time left takes no step at all, even one to where they are.
  if @log.activity is :parked(_, :yard) and @sleep_on_if_out_of_time(edit turn) { return false }
  true
}

// Begins a road, or else does what a driver with too little time for it has to.
fn Rig.set_out(edit self, edit turn: Turn, road: Road) {
  left = @log.hours_at(turn.now).driving_left()
  if @margin is some(margin) {
    needed = delays.slow_minutes(road) + margin
    if left < needed { return @stop_short(edit turn, road, needed) }
  }

  if @sleep_on_if_out_of_time(edit turn) { return }
  if left == 0 { return @recover(edit turn, @place(), 0) }

  traffic = delays.traffic_minutes(turn.luck, road, turn.now)
  @begin(edit turn, :driving(road, traffic), turn.now + road.miles + traffic)
}

// How far a rig gets along a road in some minutes of driving.
pub fn miles_covered(road: Road, traffic: Int, minutes: Int) -> Int {
  road.miles * minutes / (road.miles + traffic)
}

// Returns whether the rig reached the road's end. If it didn't, it's towed to the nearer one.
fn Rig.finish_road(edit self, edit turn: Turn, road: Road, traffic: Int) -> Bool {
  proved require @log.activity == :driving(road, traffic) and @log.until == turn.now

  minutes = turn.now - @log.since
  behind = miles_covered(road, traffic, minutes)
  ahead = road.miles - behind
  @miles += behind
  @unbilled_miles += behind
  if minutes >= road.miles + traffic { return true }

  @recover(edit turn, if behind < ahead { road.from } else { road.to }, min(behind, ahead))
  false
}

fn Rig.recover(edit self, edit turn: Turn, yard: Place, miles: Int) {
  proved require @log.activity is not :parked(_, _) and @log.is_out_of_time(turn.now)

  @begin(edit turn, :towed(yard), turn.now + wrecker_wait + miles)
  @add_payment(edit turn, :recovery(miles), -(recovery_fee + tow_per_mile * miles))

  // A driver who was on the way to bed takes that rest in the yard.
  if @route.first() is some(:rest(rest)) { @route[0] = :rest(rest.only_at(yard)) }
}

fn Rig.finish_tow(edit self, edit turn: Turn) {
  @park(edit turn, :yard)
  @write_night(edit turn, :towed)
}

// Fuel is paid for at each stop, so that the earnings don't have a line for every road.
fn Rig.buy_fuel(edit self, edit turn: Turn) {
  miles = replace(edit @unbilled_miles, 0)
  if miles > 0 {
    @add_payment(edit turn, :fuel(miles), -fuel_per_mile * miles)
  }
}

spec fn is_cut_short(log: Logbook) -> Bool {
  log.activity is :driving(road, traffic)
    and log.until is some(end)
    and end - log.since < road.miles + traffic
}

spec fn is_stuck_in_yard(log: Logbook, now: Minute) -> Bool {
  log.activity is :parked(_, :yard) and log.is_out_of_time(now)
}
