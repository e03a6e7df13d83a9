const opening = Moment.from_ms(1_800_000_012_345)

test "at a pace of 1, game time is UTC" {
  expect "{stamp(GameClock(opening).minute_at(opening + 48s))}" == "2027-01-15T08:01:00Z"
}

test "a new pace goes on from the same minute" {
  slow = GameClock(opening)
  fast = slow.at_pace(60, opening + 1h, slow.first_minute)
  expect fast.minute_at(opening + 1h) == slow.minute_at(opening + 1h)
  expect fast.minute_at(opening + 1h + 1m) == slow.minute_at(opening + 2h)
}

test "a minute begins when the clock says it will" (pace: Pace, later: u16) {
  clock = GameClock(opening).at_pace(pace, opening, minute_of(opening))
  minute = clock.first_minute + later
  expect clock.minute_at(clock.start_of(minute)) == minute
  expect clock.minute_at(clock.start_of(minute) - 1ms) == minute - 1
}
