import ./fixtures {
  fees, hold, new_game, order, owners, play_until, real_time, rig_of, sleep_in_town,
}
import ./game/delays
import ./game/logbook { Berth }
import ./game/route { Rest, Step }

fn berths(state: State) -> List<Berth> {
  state.rigs.all().values().map(rig => {
    :parked(_, berth) = rig.log.activity else panic("the rig is still moving")
    berth
  })
}

test "the first three to arrive get the three spaces, though they all arrive in one change" {
  var state = new_game(owners)
  for delay, owner in ["e", "b", "d", "a", "c"] {
    play_until(edit state, 600 + delay)
    order(edit state, owner, sleep_in_town)
  }

  play_until(edit state, 900)
  expect berths(state) == [:ramp, :lot, :ramp, :lot, :lot]
}

test "rigs that arrive in the same minute don't share the last space" {
  var state = new_game(owners)
  play_until(edit state, 600)
  for owner in owners { order(edit state, owner, sleep_in_town) }
  play_until(edit state, 900)
  expect berths(state) == [:lot, :lot, :lot, :ramp, :ramp]
}

test "an older game's accounts keep their order in a tie, ahead of any that joins later" {
  var state = new_game(["b", "c", "e"])
  state.add_account("a")

  // "d" is as old as the others, but names its rig last.
  for owner in ["a", "d"] {
    state.rigs.insert(owner, Rig(owner, 0, state.join_number(owner)))
  }

  play_until(edit state, 600)
  for owner in owners { order(edit state, owner, sleep_in_town) }
  play_until(edit state, 900)
  expect berths(state) == [:ramp, :lot, :lot, :lot, :ramp]
}

test "a space that's left in the minute of an arrival goes to it, but not one left a minute later" {
  var state = new_game(owners[..4])
  play_until(edit state, 540)
  for owner in owners[1..4] { order(edit state, owner, sleep_in_town) }
  play_until(edit state, 780)
  order(edit state, "a", sleep_in_town)

  var preview = copy state
  play_until(edit preview, 1100)
  arrival = rig_of(preview, "a").log.since

  late = each(0, 1)
  nap = Rest { at: :marrow_city, hours: 1, until: clock.stamp(arrival + late) }
  order(edit state, "d", [:rest(nap), :go(:juniper)])
  play_until(edit state, 1100)
  expect rig_of(state, "a").log.activity
    == :parked(:marrow_city, if late == 0 { :lot } else { :ramp })
}

test "a player's change is refused while the game is far behind" {
  var state = new_game(owners)
  laps = List.filled_by(100, lap => Step.go(if lap % 2 == 0 { :port_ansel } else { :cinder_bay }))
  order(edit state, "a", laps)
  expect play_until(edit state, 1_000_000) fails error.Error { status: 503, .. }
}

test "catching up in batches gives the same game, even if one ends partway through a minute" {
  var whole = new_game(owners)
  for owner in owners { order(edit whole, owner, sleep_in_town + [:go(:cinder_bay)]) }
  var batched = copy whole
  play_until(edit whole, 3000)
  most_turns = each(1, 2, 7)
  while not advance(edit batched, real_time(3000), most_turns) {}
  expect batched.entries.all().to_list() == whole.entries.all().to_list()
}

// Sends a rig to `from`, and on from there so that it reaches Marrow City at `arrival`.
fn arrive_from(edit state: State, owner: Str, from: Place, arrival: Minute) {
  road = atlas.next_road(from, :marrow_city)
  var leaves = arrival
  while leaves + road.miles + delays.traffic_minutes(state.game().luck, road, leaves) > arrival {
    leaves -= 1
  }

  nap = Rest { at: from, hours: 1, until: clock.stamp(leaves) }
  order(edit state, owner, [Step.rest(nap)] + sleep_in_town)
}

test "of two rigs that arrive in one minute, the one that began its last road first is ahead" {
  (far, near) = each(("c", "d"), ("d", "c"))
  var state = new_game(owners[..4])
  play_until(edit state, 540)
  for owner in owners[..2] { order(edit state, owner, sleep_in_town) }
  arrive_from(edit state, near, :twin_silos, 900)
  arrive_from(edit state, far, :big_als, 900)

  play_until(edit state, 899)
  expect rig_of(state, far).log.since < rig_of(state, near).log.since
  play_until(edit state, 900)
  expect rig_of(state, far).log.activity == :parked(:marrow_city, :lot)
  expect rig_of(state, near).log.activity == :parked(:marrow_city, :ramp)
}

test "a rig whose rest is over leaves before that minute's passing trucks arrive" {
  var state = new_game(owners[..3])
  play_until(edit state, 540)
  arrival = crowd.arrivals(state.game().luck, :marrow_city, 720)[0]
  late = each(0, 1)
  for owner in owners[..2] { order(edit state, owner, sleep_in_town) }
  nap = Rest { at: :marrow_city, hours: 1, until: clock.stamp(arrival + late) }
  order(edit state, "c", [:rest(nap), :go(:juniper)])

  play_until(edit state, arrival + 1)
  expect lot_now(state, :marrow_city).passing == if late == 0 { [arrival + 600] } else { [] }
}

test "a space that's left because of a drop is free for that minute's passing trucks" {
  var state = new_game(owners[..4])
  arrival = crowd.arrivals(state.game().luck, :marrow_city, 720)[0]
  late = each(0, 1)

  // One rig waits at the town's dock, and drops another load first, in the same minute.
  hold(edit state, "d", 8, arrival + 600)
  hold(edit state, "d", 9, arrival - 1)
  order(edit state, "d", [:pick_up(8)])

  // Three fill the lot. One has time for the road to Twin Silos, but not for the one to its pickup.
  play_until(edit state, arrival - 605)
  for owner in owners[..3] {
    order(edit state, owner, [:rest(Rest { at: :marrow_city, hours: 24 })])
  }

  play_until(edit state, arrival - 1)
  hold(edit state, "c", 7, arrival - 1 + late, :cinder_bay)
  order(edit state, "c", [:pick_up(7), :go(:twin_silos)], margin: 180)
  expect lot_now(state, :marrow_city).rigs == 3

  play_until(edit state, arrival + 1)
  expect rig_of(state, "c").log.since == arrival + late and fees(state, "d") == [(arrival, 9)]
  expect lot_now(state, :marrow_city).passing == if late == 0 { [arrival + 600] } else { [] }
}

// What can happen to a server. The machine's clock moves by whole minutes, in either direction.
type Incident = clock_moves(Shift) | tick | restart(Pace)
type Shift = Int where -3000 <= it <= 3000

// A plain count of game time, in which each real minute counts once, at the pace that it had.
data Stopwatch { pace: Int = 1, counted_until: Int = 0, game_minutes: Int = 0 }

fn Stopwatch.count_until(edit self, real_minute: Int) {
  while @counted_until < real_minute {
    @counted_until += 1
    @game_minutes += @pace
  }
}

test "each real minute is played once, however the clock and the pace change" (
  incidents: List<Incident>,
) {
  var state = new_game([]), watch = Stopwatch {}, now = 0
  for incident in incidents {
    match incident {
      :clock_moves(minutes) => now += minutes
      :tick => {
        play_until(edit state, now)
        watch.count_until(now)
        expect state.game().minute <= watch.game_minutes
        if now == watch.counted_until { expect state.game().minute == watch.game_minutes }
      }
      :restart(pace) => {
        open(edit state, real_time(now), state.game().luck, pace)
        if pace != watch.pace { watch.count_until(now) }
        watch.pace = pace
      }
    }
  }

  // Once the clock is past all that it has shown before, the game is running again.
  watch.count_until(max(now, watch.counted_until) + 1)
  play_until(edit state, watch.counted_until)
  expect state.game().minute == watch.game_minutes
}
