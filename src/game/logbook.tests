const eastbound = Activity.driving(Road { from: :juniper, to: :twin_silos, miles: 90 }, 0)

test "each line starts where the last one ended" {
  var log = Logbook(:juniper, 100)
  expect log.begin(eastbound, 130, 220)
    == Entry { from: 100, to: 130, activity: :parked(:juniper, :yard) }
  expect log.begin(:parked(:twin_silos, :lot), 220, 820)
    == Entry { from: 130, to: 220, activity: eastbound }
  expect log.hours_at(819).driving_left() == 151 and log.hours_at(820).driving_left() == 660
}

test "there's no line for an activity that took no time, or that goes on" {
  var log = Logbook(:juniper, 100)
  expect log.begin(:parked(:juniper, :lot), 100, 700) is none
  expect log.begin(:parked(:juniper, :lot), 400, 900) is none
  expect log.since == 100 and log.until == 900
}

test "a drive ends when the driver's time does" {
  var log = Logbook(:juniper, 0)
  _ = log.begin(eastbound, 0, each(660, 661, 5000))
  expect log.until == 660
}
