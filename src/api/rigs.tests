import ../fixtures { new_game, order, play_until, rig_of }
import ./highway

test "an older game's rig plays on with any name, which is shown with no forbidden character" {
  (saved, shown) = each(("a\nb\u{1b}[2J", "a?b?[2J"), ("\u{200b}", "\u{200b}"))
  var state = new_game([saved])
  order(edit state, saved, [:go(:twin_silos)])
  play_until(edit state, 200)

  own = rig_of(state, saved)
  expect own.name == saved and own.miles == 90
  expect RigView(own, 200).name == shown
  expect highway.standings_view(state).rigs.map(it => it.name) == [shown]
}
