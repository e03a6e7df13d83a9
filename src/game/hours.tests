fn after(spans: [(Duty, Size)]) -> Hours {
  var hours = Hours {}
  for (duty, minutes) in spans { hours = hours.after(duty, minutes) }
  hours
}

test "ten hours of rest give the day back, but only in one piece" {
  expect after([(:driving, 660), (:resting, 599)]).driving_left() == 0
  expect after([(:driving, 660), (:resting, 300), (:resting, 300)]).driving_left() == 660
  expect after([(:driving, 660), (:resting, 599), (:working, 1), (:resting, 599)]).driving_left()
    == 0
}

test "work and naps use up the shift, which starts with the first duty" {
  expect after([(:resting, 500), (:working, 300)]).driving_left() == 540
  expect after([(:driving, 60), (:resting, 500)]).driving_left() == 280
  expect after([(:working, 900)]).driving_left() == 0
}

test "sixty hours of driving need 34 of rest" {
  var hours = Hours {}
  for _ in 0..6 { hours = hours.after(:driving, 600).after(:resting, 600) }
  expect hours.driving_left() == 0 and hours.rest_needed() == 1440
  expect hours.after(:resting, 1440).left_this_week() == 3600
}

type Span = Int where 0 <= it <= 2100

test "the rest that's needed is just enough to drive again" (spans: List<(Duty, Span)>) {
  var hours = Hours {}
  for (duty, minutes) in spans {
    hours =
      hours.after(duty, if duty is :driving { min(minutes, hours.driving_left()) } else { minutes })
    needed = hours.rest_needed()
    expect hours.after(:resting, needed).driving_left() > 0
    if needed > 0 { expect hours.after(:resting, needed - 1).driving_left() == 0 }
  }
}
