// Plays whole games with careless players, and then checks the saved records as an inspector would.
// The checks are written from NOTES.md's rules, and use none of the code that counts hours or
// spaces.
import random
import server/saved_state
import ./fixtures { new_game, order, play_until, real_time, rig_of }
import ./game/atlas { Place }
import ./game/crowd
import ./game/logbook { Entry }
import ./game/route { Rest, Step }
import ./state { State }
import ./world

const owners: [Str] = ["a", "b", "c", "d", "e", "f"]
const days = 14

// A space that new orders freed in the minute `left`, after that minute's arrivals.
data LateExit { place: Place, arrived: Int, left: Int }
data Season { state: State, late_exits: List<LateExit> = [] }

fn careless_route(edit state: State, edit dice: random.Rng, owner: Str) -> List<Step> {
  if rig_of(state, owner).booked.size < 3 {
    load = dice.choice(world.board(state)) else panic("the board has loads")
    _ = world.book(edit state, owner, load.id)
  }

  rig = rig_of(state, owner)
  var steps = List<Step>()
  if rig.trailer is some(load) and rig.log.activity is not :unloading(_, _) {
    steps.push(:deliver(load.id))
  }

  for load in rig.booked { steps.extend([:pick_up(load.id), :deliver(load.id)]) }
  for _ in 0..dice.below(4) {
    lots = dice.sample([Place.marrow_city, :big_als, :cinder_bay, :heron_marsh], dice.between(1, 3))
    hours = dice.choice([1, 9, 10, 10, 10, 36]) else panic("there's a choice")
    steps.insert(
      dice.between(0, steps.size),
      :rest(Rest { at: lots[0], fallbacks: lots[1..], hours }),
    )
  }

  steps
}

// The server advances the game every `stride` minutes, and whenever a player gives orders.
fn play_season(seed: Int, stride: Int) -> Season {
  var season = Season { state: new_game(owners, seed) }, dice = random.new(seed), now = 0
  while now < days * 1440 {
    before = copy season.state
    next_order = now + dice.between(1, 600)
    while now < next_order {
      now = min(now + stride, next_order)
      play_until(edit season.state, now)
    }

    owner = owners[dice.below(owners.size)]
    was = copy rig_of(season.state, owner).log
    steps = careless_route(edit season.state, edit dice, owner)
    order(edit season.state, owner, steps)
    if was.activity is :parked(place, :lot)
        and rig_of(season.state, owner).log.activity != was.activity {
      season.late_exits.push(LateExit { place, arrived: was.since, left: now })
    }

    var tx = saved_state.fake_tx(owner, real_time(now))
    saved_state.run_rules(before, season.state, edit tx)
    expect tx.broken_rule is none
  }

  play_until(edit season.state, 3 * days * 1440)
  expect season.state.rigs.all().values().all(rig => rig.route.is_empty() and rig.log.until is none)
  season
}

// Checks one rig a minute at a time, and returns the most that it drove in a week.
fn audit_logbook(state: State, owner: Str) -> Int {
  var minute = 0, rest = 0, today = 0, this_week = 0, busiest_week = 0, tows = List<Int>()
  var shift_began: Int? = none
  for entry in state.entries.all().under(owner).values() {
    expect entry.from == minute and entry.to > minute
    if entry.activity is :towed(_) {
      expect today == 660 or this_week == 3600 or minute - (shift_began else minute) >= 840
      tows.push(minute)
    }

    // Whatever a parked driver leaves for, they have time to drive.
    if rest > 0 and entry.activity is not :parked(_, _) {
      expect today < 660 and this_week < 3600 and minute - (shift_began else minute) < 840
    }

    while minute < entry.to {
      rest = if entry.activity is :parked(_, _) { rest + 1 } else { 0 }
      if rest == 0 and shift_began is none { shift_began = minute }
      if rest == 600 {
        today = 0
        shift_began = none
      }

      if rest == 2040 { this_week = 0 }
      minute += 1
      if entry.activity is :driving(_, _) {
        today += 1
        this_week += 1
        expect today <= 660
          and this_week <= 3600
          and shift_began is some(began)
          and minute - began <= 840
      }
    }

    busiest_week = max(busiest_week, this_week)
  }

  payments = state.payments.all().under(owner).values()
  expect payments.filter(it => it.reason is :recovery(_)).map(it => it.at) == tows
  expect payments.sum(it => it.amount) == rig_of(state, owner).balance
  expect minute == rig_of(state, owner).log.since
  busiest_week
}

// A rig gets from place to place only by driving the whole road, or behind a wrecker.
fn audit_movement(entries: [Entry]) {
  for i in 1..entries.size {
    (last, next) = (entries[i - 1], entries[i].activity)
    if last.activity is :driving(road, traffic) and last.to - last.from < road.miles + traffic {
      expect next == :towed(road.from) or next == :towed(road.to)
    } else {
      expect last.activity.place()
        == if next is :driving(onward, _) { onward.from } else { next.place() }
    }
  }
}

// Replays one lot's arrivals in order of time, and returns how many rigs it turned away.
fn audit_lot(season: Season, place: Place) -> Int {
  state = season.state
  stays = state.entries.all().values().filter(it => it.activity == :parked(place, :lot))
  refusals =
    state.nights.all().values().flat_map(night => night.full_lots.filter(it => it.place == place))
  exits = season.late_exits.filter(it => it.place == place)
  var passing = List<Int>()
  for day in 0..3 * days {
    passing.append(crowd.arrivals(state.game().luck, place, day * 1440))
  }

  passing.retain(arrival => arrival > 0)

  var parked_passing = List<Int>()
  for minute in Set.of(passing + stays.map(it => it.from) + refusals.map(it => it.arrived))
      .keys()
      .sorted() {
    var free = place.spaces
      - parked_passing.count(arrived => minute < arrived + 600)
      - stays.count(it => it.from < minute < it.to)
      - exits.count(it => it.arrived < minute and it.left == minute)
    for _ in 0..min(free, passing.count(it => it == minute)) {
      parked_passing.push(minute)
      free -= 1
    }

    admitted = stays.count(it => it.from == minute)
      + exits.count(it => it.arrived == minute and it.left == minute)
    expect admitted == min(free, admitted + refusals.count(it => it.arrived == minute))
  }

  refusals.size
}

test "every logbook and every lot passes an audit" (seed: u32) {
  season = play_season(seed, stride: 600)
  for owner in owners {
    _ = audit_logbook(season.state, owner)
    audit_movement(season.state.entries.all().under(owner).values())
  }

  for place in Place.all { _ = audit_lot(season, place) }
}

test "a season reaches the weekly limit, and each way that a full lot can end" {
  season = play_season(1, stride: 600)
  expect owners.map(owner => audit_logbook(season.state, owner)).has(3600)
  expect audit_lot(season, :marrow_city) > 0
  expect Set.of(season.state.nights.all().values().map(night => night.berth)).size == 3
}

test "a game comes out the same however seldom the server advances it" (seed: u32) {
  (often, seldom) = (play_season(seed, stride: 7).state, play_season(seed, stride: 600).state)
  expect often.entries.all().to_list() == seldom.entries.all().to_list()
  expect often.payments.all().to_list() == seldom.payments.all().to_list()
  expect often.nights.all().to_list() == seldom.nights.all().to_list()
}
