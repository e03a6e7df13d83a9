// How a route would go with the usual traffic and dock times, and a space in every lot. It plays a
// copy of the rig by the game's own rules.
import ./clock { Minute }
import ./hours { Hours }
import ./logbook { Entry }
import ./lot { Lot }
import ./records { Payment }
import ./rig { Rig, Turn }
import ./route { Margin, Step }

// Each entry comes with the driver's hours at its end.
pub data Forecast { entries: List<(Entry, Hours)>, payments: List<Payment> }

pub fn Forecast.new(
  take trial: Rig,
  steps: [Step],
  now: Minute,
  margin: Margin? = none,
) -> Forecast {
  // One space, which nobody else wants, stands in for every lot.
  var turn = Turn { now, luck: none, lot: Lot(1) }, running_hours = trial.log.hours_before
  if trial.log.activity is :parked(_, :lot) { _ = turn.lot.admit(:rig) }

  // A game that's catching up may be read before it has dropped this minute's loads.
  if trial.has_missed_load(now) { trial.take_turn(edit turn) }

  // It ends when the rig stands idle, even if that's with loads still booked.
  trial.set_route(edit turn, steps, margin)
  while trial.log.until is not none and trial.next_turn() is some(next) {
    turn.now = next.minute
    trial.take_turn(edit turn)
  }

  var entries = List<(Entry, Hours)>()
  for entry in turn.entries {
    running_hours = running_hours.after(entry.activity.duty(), entry.to - entry.from)
    entries.push((entry, running_hours))
  }

  Forecast { entries, payments: turn.payments }
}
