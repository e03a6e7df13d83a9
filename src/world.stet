// Runs the stored game as time passes.
import server/saved_state { Tx }
import ./game/clock { GameClock, Pace }
import ./game/luck { Luck }
import ./state { Game, State }

// Starts the game if this is the server's first run, and sets its pace.
pub fn open(edit state: State, now: Moment, luck: Luck, pace: Pace) {
  if not state.has_game() {
    new_clock = GameClock(now)
    state.set_game(Game { luck, clock: new_clock, minute: new_clock.first_minute, next_tick: now })
  }

  game = state.game()
  state.set_game(Game { ..game, clock: game.clock.at_pace(pace, now), next_tick: now })
}

// The background job's step.
pub fn tick(edit state: State, edit tx: Tx, _key: Int) {
  var game = state.game()

  // If the machine's clock is set back, the game waits for it.
  game.minute = max(game.minute, game.clock.minute_at(tx.now))
  game.next_tick = game.clock.start_of(game.minute + 1)
  state.set_game(game)
}
