import ./route { Rest }

fn recoveries(steps: [Step]) -> Int {
  Forecast(Rig("Mule", 0), steps, 0).payments.count(it => it.reason is :recovery(_))
}

test "a forecast shows the recovery that a rest would avoid" {
  expect recoveries([:go(:port_ansel), :go(:marrow_city)]) == 1
  expect recoveries([:rest(Rest { at: :port_ansel }), :go(:marrow_city)]) == 0
}

test "a forecast gives the time that's left after each line" {
  entries = Forecast(Rig("Mule", 0), [:go(:marrow_city)], 0).entries
  expect entries.map(((_, left)) => left.driving_left()) == [570, 535, 660]
}
