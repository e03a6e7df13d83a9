// Finding somewhere to sleep.
part of rig

const ramp_ticket = 250

// At the end of the route, the driver still needs a place for the night. After that the rig waits
// in the yard, so that players who are away don't fill the lots.
fn Rig.stand_down(edit self, edit turn: Turn) {
  if @log.activity is not :parked(_, _) and not @try_lot(edit turn) { @park_on_ramp(edit turn) }

  sleep_left = daily_rest - @log.hours_at(turn.now).rested
  if sleep_left > 0 and @log.activity is not :parked(_, :yard) {
    @stay_parked(edit turn, turn.now + sleep_left)
  } else {
    @begin(edit turn, :parked(@place(), :yard), none)
  }
}

// Returns whether the rig got a space.
fn Rig.try_lot(edit self, edit turn: Turn) -> Bool {
  if turn.lot.admit(:rig) {
    @park(edit turn, :lot)
    return true
  }

  false
}

fn Rig.park_on_ramp(edit self, edit turn: Turn) {
  @park(edit turn, :ramp)
  @add_payment(edit turn, :ticket, -ramp_ticket)
}

fn Rig.park(edit self, edit turn: Turn, berth: Berth) {
  @begin(edit turn, :parked(@place(), berth), none)
}

fn Rig.stay_parked(edit self, edit turn: Turn, until: Minute) {
  @begin(edit turn, @log.activity, until)
}
