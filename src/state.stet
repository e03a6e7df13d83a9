// The stored data, and the rules that every change to it has to pass.
import server/saved_state { Tx }
import server/store
import ./game/atlas { Place }
import ./game/clock { GameClock, Minute }
import ./game/freight { Dollars, LoadId }
import ./game/logbook { Entry }
import ./game/lot { Lot }
import ./game/luck { Luck }
import ./game/records { Night, Payment }
import ./game/rig { Rig, TurnRank }
import ./overdue

// `minute` is how far the game has been played, which trails the clock after an outage.
pub data Game { luck: Luck, clock: GameClock, minute: Minute, next_tick: Moment }

pub fn Game.is_current(self, now: Moment) -> Bool { @minute >= @clock.minute_at(now) }

pub data GameIndexes { next_tick: store.Due }

pub GameIndexes is store.Indexes<Int, Game> {
  fn add_keys(edit self, _key: Int, game: Game) { @next_tick.add(game.next_tick) }
}

pub data RigIndexes {
  next_turn: store.Index<TurnRank>,
  space: store.Index<Text>,
  load: store.Index<LoadId>,
  balance: store.Index<Dollars>,
}

pub RigIndexes is store.Indexes<Text, Rig> {
  fn add_keys(edit self, _owner: Text, rig: Rig) {
    if rig.next_turn() is some(next) { @next_turn.add(next.rank()) }
    if rig.log.activity is :parked(place, :lot) { @space.add(place.name) }
    for id in rig.load_ids() { @load.add_unique(id) }
    @balance.add(rig.balance)
  }
}

// A deleted account, whose rig or history may still be here. `deletes_next` is whether the job's
// next step deletes a batch, or only tests for room. See leaving.stet.
pub data Leaver { next_step: Moment, deletes_next: Bool = false }

pub Leaver is store.Row { deletes_next as "found_room" }

pub data LeaverIndexes { next_step: store.Due }

pub LeaverIndexes is store.Indexes<Text, Leaver> {
  fn add_keys(edit self, _owner: Text, leaver: Leaver) { @next_step.add(leaver.next_step) }
}

// Each owner's rows, numbered from 0 in the order that they happened.
pub type History<Row: Copy + Owned> = store.Table<(Text, Int), Row>

pub type State {
  // It has one row, and is a table so that the row can come due as a job.
  pub games: store.Table<Int, Game, store.InMemory, GameIndexes> = store.Table(),
  pub rigs: store.Table<Text, Rig, store.InMemory, RigIndexes> = store.Table(),  // by owner
  pub lots: store.Table<Text, Lot> = store.Table(),  // by place, once a rig has been there
  // When each load was booked. A delivered load stays here, which keeps it off the board.
  pub bookings: store.Table<LoadId, Minute> = store.Table(),
  pub entries: History<Entry> = store.Table(),
  pub payments: History<Payment> = store.Table(),
  pub nights: History<Night> = store.Table(),
  pub leavers: store.Table<Text, Leaver, store.InMemory, LeaverIndexes> = store.Table(),
  // Accounts are numbered from 1 as they join, since their ids follow the machine's clock.
  pub join_numbers: store.Table<Text, Int> = store.Table(),
  pub last_join_number: Int = 0,
}

pub State is store.Tables

pub const database = saved_state.Database<State>.new()

const game_key = 0

pub fn State.has_game(self) -> Bool { @games.has(game_key) }

pub fn State.game(self) -> Game {
  @games.get(game_key) else panic("main opens the game before it serves")
}

pub fn State.set_game(edit self, game: Game) { @games.put(game_key, game) }

pub fn State.add_account(edit self, id: Str) {
  @last_join_number += 1
  @join_numbers.insert(id, @last_join_number)
}

// Accounts from before they were numbered all have 0. An index leaves those in the order of their
// ids.
pub fn State.join_number(self, id: Str) -> Int { @join_numbers.get(id) else 0 }

pub State is saved_state.Stored {
  keeps_members = true

  fn rules(before: State, after: State, edit tx: Tx) {
    // A new table won't compile until it's listed here. Give it a rule, or write `name: _`.
    State {
      games,
      rigs,
      lots,
      bookings,
      entries,
      payments,
      nights,
      leavers: _,
      join_numbers,
      last_join_number,
    } = after

    goes_forward = games.all_old_rows(before.games, was => after.game().minute >= was.minute)
    tx.guard_rule("game time never goes back", goes_forward)

    by_its_owner = all_orders(before, after, owner => owner == tx.user_id)
    kept_by_its_owner = tx.keeps_rule("only its owner changes a rig between turns", by_its_owner)
    proved require kept_by_its_owner

    in_the_present = all_orders(before, after, _ => after.game().is_current(tx.now))
    kept_in_the_present = tx.keeps_rule("no order takes effect in the game's past", in_the_present)
    proved require kept_in_the_present

    after_all_turns = all_orders(before, after, _ => {
      rigs.all_by(it => it.next_turn).through(after.game().minute).count() == 0
    })

    tx.guard_rule("no order goes ahead of a turn that has come", after_all_turns)

    in_order = lots.all_new_values(
      before.lots,
      lot => lot.now,
      now => not overdue.has_other_turn_before(after, now, reached: before.game().minute),
    )

    tx.guard_rule("no lot gets ahead of a rig that might arrive earlier", in_order)

    none_left_behind = games.all_old_rows(before.games, was => {
      now = after.game().minute
      now == was.minute or rigs.all_by(it => it.next_turn).before(now).count() == 0
    })

    tx.guard_rule("the game doesn't go on past a turn or a missed load", none_left_behind)

    spaces_add_up = Place.all.all(place => {
      (lots.get(place.name)?.rigs else 0) == rigs.count_by(it => it.space, place.name)
    })

    tx.guard_rule("each rig in a lot has a space of its own", spaces_add_up)

    joins_last = last_join_number >= before.last_join_number
      and join_numbers.all_changes(before.join_numbers, (_, old_row, new_row) => {
        number = new_row else return true
        old_row is none and before.last_join_number < number <= last_join_number
      })

    tx.guard_rule("a new account is numbered after all the others, and only once", joins_last)

    ranks_as_owner = rigs.all_changes(before.rigs, (owner, _, new_rig) => {
      rig = new_rig else return true
      rig.join_number == after.join_number(owner)
    })

    tx.guard_rule("a rig has its owner's number, to settle ties", ranks_as_owner)

    booked_once = rigs.all_changes(before.rigs, (_, old_rig, new_rig) => {
      rig = new_rig else return true
      rig.load_ids().all(id => {
        (old_rig is some(was) and was.load_ids().has(id))
          or (bookings.has(id) and not before.bookings.has(id))
      })
    })

    tx.guard_rule("a rig gets a load only by taking it off the board", booked_once)

    given_back = bookings.all_changes(before.bookings, (id, _, new_row) => {
      new_row is not none or was_given_back(before, after, tx.user_id, id)
    })

    tx.guard_rule("only a load that its player gives up goes back on the board", given_back)

    history_is_kept = is_kept(before.entries, entries, after)
      and is_kept(before.payments, payments, after)
      and is_kept(before.nights, nights, after)
    tx.guard_rule("a rig's history is only added to", history_is_kept)

    logs_are_whole = changed_owners(before, after, before.entries, entries)
      .all(owner => log_is_whole(before, after, owner))
    tx.guard_rule("a logbook has each minute once", logs_are_whole)

    payees = changed_owners(before, after, before.payments, payments)
    money_adds_up = payees.all(owner => balance_adds_up(before, after, owner))
    tx.guard_rule("a balance is the sum of its payments", money_adds_up)

    paid_once = payees.all(owner => loads_are_paid_once(before, after, owner))
    tx.guard_rule("a load is paid for once, as it leaves its rig", paid_once)

    charged_once = payees.all(owner => fees_are_charged_once(before, after, owner))
    tx.guard_rule("a booking costs one fee, unless it's picked up", charged_once)
  }
}

// Tests the owner of each rig that was added or removed, or that changed before its turn came.
fn all_orders(before: State, after: State, is_allowed: fn(Text) -> Bool) -> Bool {
  after.rigs.all_changes(before.rigs, (owner, old_rig, new_rig) => {
    (new_rig is not none and was_due(old_rig, after.game().minute)) or is_allowed(owner)
  })
}

pub fn was_due(rig: Rig?, minute: Minute) -> Bool {
  rig is some(was) and was.next_turn() is some(next) and next.minute <= minute
}

fn was_given_back(before: State, after: State, user: Str, id: LoadId) -> Bool {
  before.rigs.read(user, rig => rig.booked.any(load => load.id == id)) == true
    and after.rigs.count_by(it => it.load, id) == 0
}

fn is_kept<Row: Copy + Owned + Equal>(
  was: History<Row>,
  history: History<Row>,
  after: State,
) -> Bool {
  history.all_changes(was, ((owner, _), old_row, _) => old_row is none or not after.rigs.has(owner))
}

// The players whose rig has changed, or whose rows in this history have.
fn changed_owners<Row: Copy + Owned + Equal>(
  before: State,
  after: State,
  was: History<Row>,
  history: History<Row>,
) -> Set<Text> {
  var owners = Set<Text>()
  _ = after.rigs.all_changes(before.rigs, (owner, _, _) => {
    owners.add(owner)
    true
  })

  _ = history.all_changes(was, ((owner, _), _, _) => {
    owners.add(owner)
    true
  })

  owners
}

// Whether the new entries lead, end to end, from the line that was open to the one that is now.
fn log_is_whole(before: State, after: State, owner: Str) -> Bool {
  end = after.rigs.read(owner, rig => rig.log.since) else return true
  var reached = before.rigs.read(owner, rig => rig.log.since) else end
  for entry in added_rows(before.entries, after.entries, owner) {
    if entry.from != reached or entry.to <= entry.from { return false }
    reached = entry.to
  }

  reached == end
}

fn balance_adds_up(before: State, after: State, owner: Str) -> Bool {
  balance = after.rigs.read(owner, rig => rig.balance) else return true
  old_balance = before.rigs.read(owner, rig => rig.balance) else 0
  balance == old_balance + added_rows(before.payments, after.payments, owner).sum(it => it.amount)
}

// Each is a load that the rig held, and that nobody holds or can book afterward.
fn loads_are_paid_once(before: State, after: State, owner: Str) -> Bool {
  // The history of a player who has left is deleted from the front, which `added_rows` misreads.
  if not after.rigs.has(owner) { return true }

  var unpaid = Set.of(before.rigs.read(owner, rig => rig.load_ids()) else [])
  for payment in added_rows(before.payments, after.payments, owner) {
    :delivery(load, _) = payment.reason else continue
    is_gone = after.bookings.has(load.id) and after.rigs.count_by(it => it.load, load.id) == 0
    if not (is_gone and unpaid.has(load.id)) { return false }
    unpaid.swap_remove(load.id)
  }

  true
}

// The fees are for just those bookings that the rig no longer holds, and hasn't delivered.
fn fees_are_charged_once(before: State, after: State, owner: Str) -> Bool {
  var kept = after.rigs.read(owner, rig => rig.load_ids()) else return true
  var charged = List<LoadId>()
  for payment in added_rows(before.payments, after.payments, owner) {
    if payment.reason is :delivery(load, _) { kept.push(load.id) }
    if payment.reason is :forfeit(id) { charged.push(id) }
  }

  booked = before.rigs.read(owner, rig => rig.booked.map(load => load.id)) else []
  charged.sorted() == booked.filter(id => not kept.has(id)).sorted()
}

fn added_rows<Row: Copy + Owned>(
  was: History<Row>,
  history: History<Row>,
  owner: Str,
) -> List<Row> {
  history.all().under(owner).from((owner, was.count_under(owner))).values()
}
