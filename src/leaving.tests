// scenes/leaving.tests has the tests that need a server, such as those of a full disk.
import ./fixtures {
  new_game, order, owners, play_until, real_time, remove_player, rig_of, sleep_in_town,
}
import ./game/crowd

test "a player who leaves gives up their space and their records, and nobody else's" {
  var state = new_game(["a", "b"])
  play_until(edit state, 600)
  for owner in ["a", "b"] { order(edit state, owner, sleep_in_town) }
  play_until(edit state, 900)
  remove_player(edit state, "a", 900)

  expect state.rigs.all().keys() == ["b"] and world.lot_now(state, :marrow_city).rigs == 1
  expect state.entries.size() == 3 and state.entries.count_under("b") == 3
  expect state.payments.all().keys() == [("b", 0)]
}

test "the request to leave plays no turn and deletes no history, so it's always a small change" {
  var state = new_game(["a", "b"])
  play_until(edit state, 600)
  for owner in ["a", "b"] { order(edit state, owner, sleep_in_town) }
  due = rig_of(state, "b").next_turn()?.minute else panic("it's on the road")
  entries = state.entries.all().to_list()

  now = each(600, due - 1, due, 1_000_000)
  var trial = copy state
  expect remove_rig(edit trial, "a", real_time(now), most_turns: 0) == (now < due)
  begin(edit state, "a", real_time(now))
  expect state.rigs.has("a") == (now >= due) and state.entries.all().to_list() == entries
}

test "a passing truck that found a lot full doesn't get the space of a player who leaves later" {
  var state = new_game(owners[..3])
  play_until(edit state, 700)
  for owner in owners[..3] { order(edit state, owner, sleep_in_town) }
  turned_away = crowd.arrivals(state.game().luck, :marrow_city, 720)[0]
  remove_player(edit state, "a", turned_away)
  expect world.lot_now(state, :marrow_city).free_spaces() == 1
}

test "a load that was picked up before its player left stays off the board" {
  var state = new_game(["a"])
  load = world.board(state).max_by(it => it.pickup.closes) else panic("the board has loads")
  _ = world.book(edit state, "a", load.id)
  order(edit state, "a", [:pick_up(load.id)])
  remove_player(edit state, "a", load.pickup.closes)
  expect state.rigs.size() == 0 and state.bookings.has(load.id)
}
