import server/saved_state
import ./fixtures { fees, hold, new_game, order, owners, play_until, real_time, sleep_in_town }
import ./world

test "a load that's overdue in an older game is dropped where that game had got to" {
  (monday, tuesday) = (1440, 2880)
  var state = new_game(["a"])
  play_until(edit state, tuesday + 9 * 60)
  hold(edit state, "a", 7, monday + 14 * 60)
  hold(edit state, "a", 8, tuesday + 15 * 60)

  // The server may start at once, with its clock set back, or days later.
  play_until(edit state, each(tuesday + 9 * 60, monday, tuesday * 3))
  expect fees(state, "a").first() == (tuesday + 9 * 60, 7)
  play_until(edit state, tuesday * 3)
  expect fees(state, "a") == [(tuesday + 9 * 60, 7), (tuesday + 15 * 60 + 1, 8)]
}

test "an older game's overdue loads may take several changes, and its rigs carry on" {
  var state = new_game(owners)
  play_until(edit state, 600)
  for owner in owners[1..] { order(edit state, owner, sleep_in_town + [:go(:cinder_bay)]) }
  play_until(edit state, each(610, 900))
  var unbooked = copy state
  saved_at = state.game().minute
  for id, owner in owners { hold(edit state, owner, id, 100 - id) }

  var is_current = false
  while not is_current {
    before = copy state
    is_current = world.advance(edit state, real_time(3000), 2)
    var tx = saved_state.fake_tx("", real_time(3000))
    saved_state.run_rules(before, state, edit tx)
    expect tx.broken_rule is none
  }

  for id, owner in owners { expect fees(state, owner) == [(saved_at, id)] }
  play_until(edit unbooked, 3000)
  expect state.entries.all().to_list() == unbooked.entries.all().to_list()
}
