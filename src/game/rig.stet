// A player's truck, and how its driver follows the route. A rig takes a turn when its activity
// ends or it misses a pickup. Between turns, only its owner's orders change it.
part accounting, bookings, driving, hauling, margins, parking, rerouting, turn_order

import server/store
import ./atlas { Place, Road }
import ./clock { Minute }
import ./delays
import ./freight { Dollars, Load, LoadId, Window }
import ./hours { daily_rest, weekly_rest }
import ./logbook { Activity, Berth, Entry, Logbook }
import ./lot { Lot }
import ./luck { Luck }
import ./records { FullLot, Night, Payment, Reason, ShortStop }
import ./route { Margin, Rest, Step }

pub type Rig {
  pub readonly name: Text,
  pub readonly join_number: Int = 0,  // its owner's, from `State.join_number`
  pub readonly log: Logbook,
  pub readonly route: List<Step> = [],  // The first step is the one in progress.
  pub readonly margin: Margin? = none,
  pub readonly booked: List<Load> = [],  // not yet picked up
  pub readonly trailer: Load? = none,
  pub readonly balance: Dollars = 0,
  pub readonly deliveries: Int = 0,
  pub readonly miles: Int = 0,
  canceled: List<LoadId> = [],  // those that may still be on the board
  unbilled_miles: Int = 0,
  full_lots: List<FullLot> = [],  // since it last parked
}
  // A drive ends before the road does only in the minute that the driver's time runs out.
  claim if @log.activity is :driving(road, traffic) and @log.until is some(end) {
    end - @log.since >= road.miles + traffic or end - @log.since == @log.hours_before.driving_left()
  }
  // A driver who has any time left is never towed.
  claim if @log.activity is :towed(_) { @log.hours_before.driving_left() == 0 }

pub Rig is store.Row

// What a rig is given for one turn or order, and what it leaves to be saved.
pub data Turn {
  now: Minute,
  luck: Luck?,  // It's none in a forecast.
  lot: Lot,     // the one at the rig's place
  entries: List<Entry> = [],
  payments: List<Payment> = [],
  nights: List<Night> = [],
}

pub fn Rig.new(name: Str, now: Minute, join_number: Int = 0) -> Rig {
  Rig { name, join_number, log: Logbook(atlas.home, now) }
}

// Where the rig is, or where it's headed if it's moving.
pub fn Rig.place(self) -> Place { @log.activity.place() }

// Drops the loads that have been missed. If there are none, it ends the present activity, whose
// time has come, and begins the next. So a rig may take two turns in a minute.
// allow(slow-guard): a rig has three bookings at most
pub fn Rig.take_turn(edit self, edit turn: Turn) {
  require @has_missed_load(turn.now) or @log.until == turn.now
  spec is_drop = is_overdue(old self, old turn.now)

  // A rig that's stopped on the road is towed, and then its driver rests.
  claim if not is_drop and is_cut_short(old @log) { @log.activity is :towed(_) }
  claim if not is_drop and old @log.activity is :towed(_) { @log.activity is :parked(_, :yard) }

  // A load is paid for when its unloading ends, and at no other time.
  claim loads_paid(turn)
    == loads_paid(old turn)
      + if not is_drop and old @log.activity is :unloading(_, _) { 1 } else { 0 }
  claim records_add_up(old self, self, old turn, turn)

  // With a margin, that's the only way to be towed.
  claim if @margin is not none and @log.activity is :towed(_) {
    if is_drop { @log == old @log } else { is_cut_short(old @log) }
  }

  // Each load that has closed is dropped for one fee, and no other is dropped or charged.
  claim not is_overdue(self, turn.now)
  claim every id: LoadId {
    settles(old self, self, old turn, turn, id, is_missed(old self, id, turn.now))
  }

  // A drop cuts short no road, dock work, tow or rest.
  claim if is_drop and old @log.activity is not :parked(_, _) | :waiting(_, _) { @log == old @log }
  claim if is_drop
      and (old @route).first() is some(:rest(rest))
      and is_mid_rest(old @log, [rest.at], rest, turn.now) {
    sleeps_on(old @log, @log, rest, turn.now)
  }

  if @has_missed_load(turn.now) {
    @drop_missed_loads(edit turn)
    return @reconsider(edit turn)
  }

  match @log.activity {
    :driving(road, traffic) => if not @finish_road(edit turn, road, traffic) { return }
    :towed(_) => @finish_tow(edit turn)
    :unloading(_, _) => @finish_unloading(edit turn)
    :waiting(_, _) | :loading(_, _) | :parked(_, _) => {}
  }

  @carry_on(edit turn)
}

// A rig that's standing idle acts on new orders at once. Any other finishes what it's doing.
fn Rig.reconsider(edit self, edit turn: Turn) {
  match @log.activity {
    :parked(_, _) | :waiting(_, _) => @carry_on(edit turn)
    :driving(_, _) | :loading(_, _) | :unloading(_, _) | :towed(_) => {}
  }
}

// Either the rig has begun something that takes time, or its route has a new first step.
type Progress = busy | next_step

fn Rig.carry_on(edit self, edit turn: Turn) {
  proved require @log.activity is not :towed(_)
  claim is_accounted_for(old self, self, old turn, turn)
  claim keeps_its_bookings(old self, self, old turn, turn)
  claim if is_stuck_in_yard(old @log, turn.now) { @log.activity is :parked(_, :yard) }
  claim if (old @route).first() is some(:rest(rest))
      and is_mid_rest(old @log, [rest.at], rest, turn.now) {
    sleeps_on(old @log, @log, rest, turn.now)
  }

  while @route.first() is some(step) {
    invariant is_accounted_for(old self, self, old turn, turn)
    invariant @booked == old @booked and fees(turn) == fees(old turn)
    invariant @log.activity is not :towed(_)
    invariant if old @log.activity is :parked(_, _) { @log == old @log }
    invariant if is_spent(old @log, turn.now) { @log == old @log }
    invariant if is_spent(old @log, turn.now) {
      full_lots_found(self, turn) == full_lots_found(old self, old turn)
    }

    invariant if (old @route).first() is some(:rest(rest))
        and is_mid_rest(old @log, [rest.at], rest, turn.now) {
      @route == old @route
    }

    progress = match step {
      :go(place) => if @head_for(edit turn, place) { @finish_step() } else { Progress.busy }
      :pick_up(id) => @pick_up(edit turn, id)
      :deliver(_) => @deliver(edit turn)
      :rest(rest) => @take_rest(edit turn, rest)
    }

    if progress is :busy { return }
  }

  @stand_down(edit turn)
}

fn Rig.finish_step(edit self) -> Progress {
  @route.remove(0)
  :next_step
}

// Every change of activity goes through here, so that a rig can't keep a space that it has left.
fn Rig.begin(edit self, edit turn: Turn, activity: Activity, until: Minute?) {
  proved require activity is :parked(_, _) or not @log.is_parked_out_of_time(turn.now)
  proved require if activity is :towed(_) { @log.is_out_of_time(turn.now) }
  proved require if activity is :driving(road, traffic) { until == turn.now + road.miles + traffic }

  // Whatever begins a road has first asked the margin.
  proved require if activity is :driving(road, _) and @margin is some(margin) {
    has_time_for(@log, road, margin, turn.now)
  }

  if @log.activity is :parked(_, :lot) and activity != @log.activity { turn.lot.release_rig() }
  if @log.begin(activity, turn.now, until) is some(entry) { turn.entries.push(entry) }
  if activity is not :driving(_, _) { @buy_fuel(edit turn) }
}

fn Rig.add_payment(edit self, edit turn: Turn, reason: Reason, amount: Dollars) {
  proved require amount == price(reason)

  @balance += amount
  turn.payments.push(Payment { at: turn.now, place: @place(), reason, amount })
}
