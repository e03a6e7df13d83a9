// Working the docks.
part of rig

// allow(slow-guard): a rig has three bookings at most
fn Rig.pick_up(edit self, edit turn: Turn, id: LoadId) -> Progress {
  require not @has_missed_load(turn.now)
  proved require @log.activity is not :towed(_)
  claim is_accounted_for(old self, self, old turn, turn)
  claim result is :busy and keeps_its_bookings(old self, self, old turn, turn)

  load =
    copy @booked.first_where(it => it.id == id) else panic("a route picks up only booked loads")
  if @reach_dock(edit turn, load.pickup, id) {
    @booked.retain(it => it.id != id)
    @work_dock(edit turn, :loading(@place(), id))
    @trailer = load
  }

  :busy
}

fn Rig.deliver(edit self, edit turn: Turn) -> Progress {
  proved require @log.activity is not :towed(_)
  claim is_accounted_for(old self, self, old turn, turn)
  claim fees(turn) == fees(old turn)

  load = copy @trailer else panic("a route delivers only what's in the trailer")
  if @reach_dock(edit turn, load.delivery, load.id) {
    @work_dock(edit turn, :unloading(@place(), load.id))
  }

  :busy
}

// Returns true if the rig can start work at the dock now. Otherwise it has begun what comes first.
fn Rig.reach_dock(edit self, edit turn: Turn, window: Window, id: LoadId) -> Bool {
  proved require @log.activity is not :towed(_)
  claim if result { not @log.is_parked_out_of_time(turn.now) }

  if not @head_for(edit turn, window.place) { return false }
  if @sleep_on_if_out_of_time(edit turn) { return false }
  if turn.now >= window.opens { return true }

  if @log.activity is :parked(_, _) {
    @stay_parked(edit turn, window.opens)
  } else {
    @begin(edit turn, :waiting(window.place, id), window.opens)
  }

  false
}

// Dock work can't be called off, so its step leaves the route as it starts.
fn Rig.work_dock(edit self, edit turn: Turn, work: Activity) {
  proved require work is :loading(_, _) | :unloading(_, _)
  proved require not @log.is_parked_out_of_time(turn.now)

  @route.remove(0)
  @begin(edit turn, work, turn.now + delays.dock_minutes(turn.luck, @place(), turn.now))
}

fn Rig.finish_unloading(edit self, edit turn: Turn) {
  // The load that's paid for is the one that leaves the trailer.
  claim @trailer is none
    and turn.payments.last()?.reason is some(:delivery(paid, _))
    and old @trailer == paid

  load = @trailer.take() else panic("a rig that's unloading has a load")
  arrived = @log.since
  @deliveries += 1
  @add_payment(edit turn, :delivery(load, arrived), load.pay_on_arrival(arrived))
}
