// What it takes to go on with a game that was saved before missed loads were dropped. Its rigs may
// hold loads that closed long ago, so their drops are due before the minute that the game has
// reached. Each is played in that minute instead. No other turn is ever overdue.
import ./game/clock { Minute }
import ./game/lot { Lot }
import ./game/rig { NextTurn }
import ./state { State }

// An overdue drop is played in the minute that the game has `reached`, so its fee isn't backdated.
pub fn reschedule(next: NextTurn, reached: Minute) -> NextTurn {
  if next.kind is :drop { NextTurn { ..next, minute: max(next.minute, reached) } } else { next }
}

// A drop comes before its minute's passing trucks, but the saved lot may have let those in already,
// and it can't go back. The first releases also let them in ahead of a parked rig's turn.
pub fn crowd_until(lot: Lot, wanted: Minute) -> Minute { max(wanted, lot.now) }

// Whether a rig has a turn to take before `minute`. Overdue drops don't count, since they may take
// several changes to play, and all belong to the minute that the game had `reached`.
pub fn has_other_turn_before(state: State, minute: Minute, reached: Minute) -> Bool {
  state.rigs.all_by(it => it.next_turn).from(reached).before(minute).count() > 0
}
