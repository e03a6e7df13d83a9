import ../api/words

test "a rig that runs out of time stops, pays for one tow, sleeps and goes on" {
  var trip = Trip {}
  trip.follow(there_and_back)
  tow = trip.turn.entries.first_where(it => it.activity is :towed(_)) else panic("it was towed")
  expect tow == Entry { from: 660, to: 771, activity: :towed(:twin_silos) }
  expect trip.payments() == [(:fuel(649), -649), (:recovery(21), -855), (:fuel(35), -35)]
  expect trip.stays() == [(:twin_silos, :yard, 600), (:marrow_city, :lot, 600)]
}

test "a fallback that's out of reach ends in a recovery, and one night in the yard" {
  var trip = Trip { full: [:cinder_bay] }
  trip.follow([:rest(Rest { at: :cinder_bay, fallbacks: [:port_ansel] })])
  expect trip.turn.nights.map(it => it.berth) == [:yard]
  expect trip.turn.payments.count(it => it.reason is :recovery(_)) == 1
  expect trip.rig.place() == trip.turn.nights[0].place
}

test "a driver with a minute left sets off for the fallback, and is towed back" {
  var trip = rest_after_loading(monday(21, 59), city_or_silos)
  trip.run_until(tuesday(0))
  expect trip.money() == [(monday(22), -755)] and trip.payments().has((:recovery(1), -755))
  expect trip.rig.log.activity == :parked(:marrow_city, :yard)
}

test "the story of a search that ends in a tow says where the wrecker left the rig" {
  var trip = rest_after_loading(monday(21, 59), city_or_silos)
  trip.filled_at = monday(19, 5)
  trip.run_until(tuesday(0))
  expect words.night(trip.only_night())
    == "You tried the lot at Marrow City at 21:59, and its last space had gone 2 h 54 min earlier. "
      + "Your time ran out before you found a space, and at 23:31 a wrecker left you at Marrow City."
}

test "a driver who has to go from a dock to their rest with no time left is recovered there" {
  fallbacks: List<Place> = if each(false, true) { [:marrow_city] } else { [] }
  var trip = rest_after_loading(monday(22, 15), Rest { at: :twin_silos, fallbacks })
  trip.run_until(tuesday(0))
  expect trip.money() == [(monday(22, 15), -750)] and trip.turn.nights.is_empty()
  expect trip.rig.log.activity == :parked(:marrow_city, :yard)
}

test "a parked driver whose shift has run out sleeps on, and isn't towed" {
  var trip = Trip {}
  trip.follow([:rest(Rest { at: :cinder_bay, hours: 9 }), :go(:heron_marsh)])
  expect trip.stays() == [(:cinder_bay, :lot, 600), (:heron_marsh, :lot, 600)]
}

test "with no time left, a step to where the rig is parked waits only in the yard" {
  berth = each(Berth.all)
  step = each(Step.go(:marrow_city), Step.rest(Rest { at: :marrow_city, hours: 1 }))
  var trip = parked_in_town(berth, Limit.shift.leaving(0))
  trip.order([step])
  trip.run_until(monday(21))
  expect trip.rig.route.is_empty() == (berth is not :yard)
  expect trip.rig.log.activity == :parked(:marrow_city, berth) and trip.rig.log.until == tuesday(6)
}
