// The stored data. Every change to it has to pass the rules in state_rules.stet.
part state_rules

import server/saved_state { Tx }
import server/store
import ./game/atlas { Place }
import ./game/clock { GameClock, Minute }
import ./game/freight { Dollars, LoadId }
import ./game/logbook { Entry }
import ./game/lot { Lot }
import ./game/luck { Luck }
import ./game/records { Night, Payment }
import ./game/rig { Rig, TurnRank }
import ./overdue

// `minute` is how far the game has been played, which trails the clock after an outage.
pub data Game { luck: Luck, clock: GameClock, minute: Minute, next_tick: Moment }

pub fn Game.is_current(self, now: Moment) -> Bool { @minute >= @clock.minute_at(now) }

pub data GameIndexes { next_tick: store.Due }

pub GameIndexes is store.Indexes<Int, Game> {
  fn add_keys(edit self, _key: Int, game: Game) { @next_tick.add(game.next_tick) }
}

pub data RigIndexes {
  next_turn: store.Index<TurnRank>,
  space: store.Index<Text>,
  load: store.Index<LoadId>,
  balance: store.Index<Dollars>,
}

pub RigIndexes is store.Indexes<Text, Rig> {
  fn add_keys(edit self, _owner: Text, rig: Rig) {
    if rig.next_turn() is some(next) { @next_turn.add(next.rank()) }
    if rig.log.activity is :parked(place, :lot) { @space.add(place.name) }
    for id in rig.load_ids() { @load.add_unique(id) }
    @balance.add(rig.balance)
  }
}

// A deleted account, whose rig or history may still be here. `deletes_next` is whether the job's
// next step deletes a batch, or only tests for room. See leaving.stet.
pub data Leaver { next_step: Moment, deletes_next: Bool = false }

pub Leaver is store.Row { deletes_next as "found_room" }

pub data LeaverIndexes { next_step: store.Due }

pub LeaverIndexes is store.Indexes<Text, Leaver> {
  fn add_keys(edit self, _owner: Text, leaver: Leaver) { @next_step.add(leaver.next_step) }
}

// Each owner's rows, numbered from 0 in the order that they happened.
pub type History<Row: Copy + Owned> = store.Table<(Text, Int), Row>

pub type State {
  // It has one row, and is a table so that the row can come due as a job.
  pub games: store.Table<Int, Game, store.InMemory, GameIndexes> = store.Table(),
  pub rigs: store.Table<Text, Rig, store.InMemory, RigIndexes> = store.Table(),  // by owner
  pub lots: store.Table<Text, Lot> = store.Table(),  // by place, once a rig has been there
  // When each load was booked. A delivered load stays here, which keeps it off the board.
  pub bookings: store.Table<LoadId, Minute> = store.Table(),
  pub entries: History<Entry> = store.Table(),
  pub payments: History<Payment> = store.Table(),
  pub nights: History<Night> = store.Table(),
  pub leavers: store.Table<Text, Leaver, store.InMemory, LeaverIndexes> = store.Table(),
  // Accounts are numbered from 1 as they join, since their ids follow the machine's clock.
  pub join_numbers: store.Table<Text, Int> = store.Table(),
  pub last_join_number: Int = 0,
}

pub State is store.Tables

pub const database = saved_state.Database<State>.new()

const game_key = 0

pub fn State.has_game(self) -> Bool { @games.has(game_key) }

pub fn State.game(self) -> Game {
  @games.get(game_key) else panic("main opens the game before it serves")
}

pub fn State.set_game(edit self, game: Game) { @games.put(game_key, game) }

pub fn State.add_account(edit self, id: Str) {
  @last_join_number += 1
  @join_numbers.insert(id, @last_join_number)
}

// Accounts from before they were numbered all have 0. An index leaves those in the order of their
// ids.
pub fn State.join_number(self, id: Str) -> Int { @join_numbers.get(id) else 0 }
