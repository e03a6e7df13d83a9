test "the city's lot is full by one in the morning, and empty by noon" (luck: Luck) {
  var lot = Lot(3)
  catch_up(edit lot, luck, :marrow_city, day + hour)
  expect lot.free_spaces() == 0
  catch_up(edit lot, luck, :marrow_city, day + 11 * hour)
  expect lot.free_spaces() == 3
}

type Gap = Int where 0 <= it <= 3000
type Gaps = List<Gap> where it.size <= 4

test "a lot that skips ahead agrees with one that's watched every minute" (luck: Luck, gaps: Gaps) {
  var skipping = Lot(6), watched = Lot(6), now = 12 * hour
  for gap in gaps {
    for minute in now..=now + gap { catch_up(edit watched, luck, :three_pines, minute) }
    now += gap
    catch_up(edit skipping, luck, :three_pines, now)
    expect skipping.passing == watched.passing
    if watched.free_spaces() == 0 { expect skipping.last_taken == watched.last_taken }
    expect skipping.admit(:rig) == watched.admit(:rig)
  }
}
