// The stored data, and the rules that every change to it has to pass.
import server/saved_state { Tx }
import server/store
import ./game/clock { GameClock, Minute }
import ./game/logbook { Entry }
import ./game/lot { Lot }
import ./game/luck { Luck }
import ./game/records { Night, Payment }
import ./game/rig { Rig }

// `minute` is how far the game has been played, which trails the clock after an outage.
pub data Game { luck: Luck, clock: GameClock, minute: Minute, next_tick: Moment }

pub data GameIndexes { next_tick: store.Due }

pub GameIndexes is store.Indexes<Int, Game> {
  fn add_keys(edit self, _key: Int, game: Game) { @next_tick.add(game.next_tick) }
}

pub data RigIndexes { next_turn: store.Index<(Minute, Int, Minute)>, space: store.Index<Text> }

pub RigIndexes is store.Indexes<Text, Rig> {
  fn add_keys(edit self, _owner: Text, rig: Rig) {
    if rig.next_turn() is some(order) { @next_turn.add(order) }
    if rig.log.activity is :parked(place, :lot) { @space.add(place.name) }
  }
}

// Each owner's rows, numbered from 0 in the order that they happened.
pub type History<Row: Copy + Owned> = store.Table<(Text, Int), Row>

pub type State {
  // It has one row, and is a table so that the row can come due as a job.
  pub games: store.Table<Int, Game, store.InMemory, GameIndexes> = store.Table(),
  pub rigs: store.Table<Text, Rig, store.InMemory, RigIndexes> = store.Table(),  // by owner
  pub lots: store.Table<Text, Lot> = store.Table(),  // by place, once a rig has been there
  pub entries: History<Entry> = store.Table(),
  pub payments: History<Payment> = store.Table(),
  pub nights: History<Night> = store.Table(),
}

pub State is store.Tables

pub const database = saved_state.Database<State>.new()

const game_key = 0

pub fn State.has_game(self) -> Bool { @games.has(game_key) }

pub fn State.game(self) -> Game {
  @games.get(game_key) else panic("main opens the game before it serves")
}

pub fn State.set_game(edit self, game: Game) { @games.put(game_key, game) }

pub State is saved_state.Stored {
  keeps_members = true

  fn rules(before: State, after: State, edit tx: Tx) {
    // A new table won't compile until it's listed here. Give it a rule, or write `name: _`.
    State { games, rigs: _, lots: _, entries: _, payments: _, nights: _ } = after

    goes_forward = games.all_old_rows(before.games, was => after.game().minute >= was.minute)
    tx.guard_rule("game time never goes back", goes_forward)
  }
}
