// Helpers for tests that need no server. A game is played on a plain State, from minute 0.
import ./game/atlas { Place }
import ./game/clock { Minute }
import ./game/freight { Load, LoadId, Window }
import ./game/luck { Luck }
import ./game/rig { Rig }
import ./game/route { Margin, Rest, Step }
import ./leaving
import ./state { State }
import ./world

pub const owners: [Str] = ["a", "b", "c", "d", "e"]

// Marrow City has three spaces, and no passing trucks in the early afternoon.
pub const sleep_in_town: List<Step> = [:rest(Rest { at: :marrow_city })]

pub fn new_game(players: [Str], seed: Int = 1) -> State {
  var state = State {}
  world.open(edit state, Moment.epoch(), Luck { seed }, 1)
  for owner in players { state.rigs.insert(owner, Rig(owner, 0)) }
  state
}

pub fn real_time(minute: Minute) -> Moment { Moment.from_seconds(minute * 60) }

pub fn play_until(edit state: State, minute: Minute) {
  world.catch_up(edit state, real_time(minute))
}

pub fn order(edit state: State, owner: Str, steps: [Step], margin: Margin? = none) {
  world.set_route(edit state, owner, steps, margin)
}

pub fn remove_player(edit state: State, owner: Str, now: Minute) {
  while not leaving.remove_batch(edit state, owner, real_time(now)) {}
}

pub fn rig_of(state: State, owner: Str) -> Rig { state.rigs.get(owner) else panic("no such rig") }

pub fn lumber(id: LoadId, pickup: Window, delivery: Window) -> Load {
  Load { id, cargo: "lumber", pickup, delivery, pay: 1000 }
}

// Books a made-up load. If it has closed already, the game is one that an older release saved.
pub fn hold(
  edit state: State,
  owner: Str,
  id: LoadId,
  closes: Minute,
  place: Place = :marrow_city,
) {
  var rig = rig_of(state, owner)
  pickup = Window { place, opens: closes - 240, closes }
  rig.book(lumber(id, pickup, delivery: pickup))
  state.rigs.put(owner, rig)
  state.bookings.insert(id, state.game().minute)
}

// When each of a rig's fees was charged, and for which load.
pub fn fees(state: State, owner: Str) -> List<(Minute, LoadId)> {
  state.payments.all().under(owner).values().filter_map(payment => {
    :forfeit(id) = payment.reason else return none
    (payment.at, id)
  })
}
