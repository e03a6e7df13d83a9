// The stored data, and the rules that every change to it has to pass.
import server/saved_state { Tx }
import server/store
import ./game/clock { GameClock, Minute }
import ./game/luck { Luck }
import ./game/rig { Rig }

// `minute` is how far the game has been played, which trails the clock after an outage.
pub data Game { luck: Luck, clock: GameClock, minute: Minute, next_tick: Moment }

pub data GameIndexes { next_tick: store.Due }

pub GameIndexes is store.Indexes<Int, Game> {
  fn add_keys(edit self, _key: Int, game: Game) { @next_tick.add(game.next_tick) }
}

pub type State {
  // It has one row, and is a table so that the row can come due as a job.
  pub games: store.Table<Int, Game, store.InMemory, GameIndexes> = store.Table(),
  pub rigs: store.Table<Text, Rig> = store.Table(),  // by owner
}

pub State is store.Tables

pub const database = saved_state.Database<State>.new()

const game_key = 0

pub fn State.has_game(self) -> Bool { @games.has(game_key) }

pub fn State.game(self) -> Game {
  @games.get(game_key) else panic("main opens the game before it serves")
}

pub fn State.set_game(edit self, game: Game) { @games.put(game_key, game) }

pub fn State.remove_member(edit self, edit _tx: Tx, owner: Str) {
  State { games: _, rigs: _ } = self  // A new table won't compile until it's listed here.
  @rigs.remove(owner)
}

pub State is saved_state.Stored {
  keeps_members = true

  fn rules(before: State, after: State, edit tx: Tx) {
    // A new table won't compile until it's listed here. Give it a rule, or write `name: _`.
    State { games, rigs: _ } = after

    goes_forward = games.all_old_rows(before.games, was => after.game().minute >= was.minute)
    tx.guard_rule("game time never goes back", goes_forward)
  }
}
