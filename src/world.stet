// Runs the stored game as time passes. All the rigs take their turns in one order of game time, so
// it comes out the same whether it's played minute by minute or caught up after an outage.
import error
import server/saved_state { Tx }
import ./game/atlas { Place }
import ./game/clock { GameClock, Minute, Pace }
import ./game/crowd
import ./game/freight { Load, LoadId }
import ./game/lot { Lot }
import ./game/luck { Luck }
import ./game/rig { BookingRefusal, Rig, Turn }
import ./game/route { Margin, Step }
import ./overdue
import ./state { Game, History, State, was_due }

// Other writers wait for a change, so long work is split into changes of about this many rows.
pub const batch_size = 500

// The time for a job's next step, when it has more to do now. `jobs.when_due` saves a step only if
// it gives its row a new time, so this is the last one, moved on too little to cause a wait.
pub fn at_once(last_step: Moment) -> Moment { last_step + 1ms }

// Starts the game if this is the server's first run, and sets its pace.
pub fn open(edit state: State, now: Moment, luck: Luck, pace: Pace) {
  if not state.has_game() {
    new_clock = GameClock(now)
    state.set_game(Game { luck, clock: new_clock, minute: new_clock.first_minute, next_tick: now })
  }

  game = state.game()
  state.set_game(Game { ..game, clock: game.clock.at_pace(pace, now, game.minute), next_tick: now })
}

// One step of the job that keeps the game up with the clock.
pub fn tick(edit state: State, edit tx: Tx, _key: Int) {
  is_current = advance(edit state, tx.now, batch_size)
  game = state.game()
  next_tick = if is_current {
    game.clock.start_of(game.minute + 1)
  } else {
    at_once(game.next_tick)
  }

  state.set_game(Game { ..game, next_tick })
}

// A player's change begins with this, so that it can't take effect in the game's past.
pub fn catch_up(edit state: State, now: Moment) {
  if not advance(edit state, now, batch_size) { fail error.new(503, code: "catching_up") }
}

// Plays the game toward `now`, for `most_turns` at most, and returns whether it got there.
pub fn advance(edit state: State, now: Moment, most_turns: Int) -> Bool {
  claim state.has_game() and only_turns_were_taken(old state, state)
  claim if result { state.game().is_current(now) }

  game = state.game()

  // If the machine's clock is set back, the game waits for it.
  goal = max(game.minute, game.clock.minute_at(now))
  for taken in 0..=most_turns {
    invariant state.has_game()
      and only_turns_were_taken(old state, state)
      and state.game().minute <= goal

    due = state.rigs.all_by(it => it.next_turn).through(goal).limit(1).to_list()
    [(owner, first)] = due else {
      state.set_game(Game { ..game, minute: goal })
      return true
    }

    if taken == most_turns { break }

    scheduled = first.next_turn() else panic("a rig with a turn to take has a time for it")
    next = overdue.reschedule(scheduled, state.game().minute)
    if not (state.game().minute <= next.minute <= goal) { panic("turns come in order") }
    state.set_game(Game { ..game, minute: next.minute })
    change_rig(edit state, owner, next.crowd_until(), (rig, turn) => rig.take_turn(edit turn))
  }

  false
}

spec fn only_turns_were_taken(before: State, after: State) -> Bool {
  every owner: Text {
    identical(after.rigs.row(owner), before.rigs.row(owner))
      or (after.rigs.row(owner) is not none
        and was_due(before.rigs.row(owner), after.game().minute))
  }
}

pub fn set_route(edit state: State, owner: Str, steps: [Step], margin: Margin?) {
  give_order(edit state, owner, (rig, turn) => rig.set_route(edit turn, steps, margin))
}

pub fn board(state: State) -> List<Load> {
  game = state.game()
  freight.open_loads(game.luck, game.minute).filter(load => not state.bookings.has(load.id))
}

pub fn book(edit state: State, owner: Str, id: LoadId) -> Load {
  on_offer = board(state)
  load = on_offer.first_where(it => it.id == id) else fail BookingRefusal.not_on_board
  give_order(edit state, owner, (rig, _) => rig.book(load))
  state.bookings.insert(id, state.game().minute)
  load
}

pub fn cancel(edit state: State, owner: Str, id: LoadId) {
  give_order(edit state, owner, (rig, turn) => rig.cancel(edit turn, id))
  state.bookings.remove(id)
}

// An order comes after all else that happens in its minute.
fn give_order<E>(edit state: State, owner: Str, act: fn(edit Rig, edit Turn) fails E) {
  change_rig(edit state, owner, state.game().minute, act)
}

// Has a rig take a turn or an order in the game's present minute, and saves all that comes of it.
// The passing trucks that arrive through `crowd_until` are ahead of it.
fn change_rig<E>(
  edit state: State,
  owner: Str,
  crowd_until: Minute,
  act: fn(edit Rig, edit Turn) fails E,
) {
  claim identical(state.games, old state.games) and identical(state.bookings, old state.bookings)
  claim state.rigs.differs_only_at(old state.rigs, owner) and state.rigs.has(owner)

  var rig = state.rigs.get(owner) else panic("the caller has found the rig")
  (game, place) = (state.game(), rig.place())
  var turn = Turn { now: game.minute, luck: game.luck, lot: lot_at(state, place, crowd_until) }
  act(edit rig, edit turn)

  state.rigs.put(owner, rig)
  state.lots.put(place.name, turn.lot)
  append(edit state.entries, owner, turn.entries)
  append(edit state.payments, owner, turn.payments)
  append(edit state.nights, owner, turn.nights)
}

fn append<Row: Copy + Owned>(edit history: History<Row>, owner: Str, rows: [Row]) {
  for row in rows { history.insert((owner, history.count_under(owner)), row) }
}

pub fn lot_now(state: State, place: Place) -> Lot { lot_at(state, place, state.game().minute) }

// A stored lot is as the last rig left it, so this adds the passing trucks since then.
fn lot_at(state: State, place: Place, minute: Minute) -> Lot {
  var lot = state.lots.get(place.name) else Lot(place.spaces)
  crowd.catch_up(edit lot, state.game().luck, place, overdue.crowd_until(lot, minute))
  lot
}
