import ../api/words
import ./clock { hour }

test "at the end of its route a rig sleeps in the lot, and then frees the space" {
  var trip = Trip {}
  trip.order([:go(:marrow_city)])
  trip.run_until(724)
  expect trip.turn.lot.rigs == 1
  trip.move_to(725)
  trip.rig.take_turn(edit trip.turn)
  expect trip.turn.lot.rigs == 0 and trip.rig.log.activity == :parked(:marrow_city, :yard)
  expect trip.payments() == [(:fuel(125), -125)]
}

test "if the lot at the end of its route is full, a rig sleeps on the ramp and gets a ticket" {
  var trip = Trip { full: [:marrow_city] }
  trip.follow([:go(:marrow_city)])
  expect trip.stays() == [(:marrow_city, :ramp, 600)]
  expect trip.payments() == [(:fuel(125), -125), (:ticket, -250)]
}

test "a rig sleeps at its preferred lot if it can, and there's no story to tell" {
  var trip = Trip {}
  trip.follow([bedtime])
  expect trip.stays() == [(:marrow_city, :lot, 600)] and trip.turn.nights.is_empty()
}

test "a rig tries its fallbacks in order, and keeps an account of the night" {
  var trip = Trip { full: [:marrow_city, :big_als] }
  trip.follow([bedtime])
  night = trip.only_night()
  expect night.full_lots.map(it => (it.place, it.arrived)) == [(:marrow_city, 125), (:big_als, 165)]
  expect (night.place, night.berth, night.parked) == (:twin_silos, :lot, 240)
  expect trip.payments() == [(:fuel(240), -240)]
}

test "when all of a rest's lots are full, the rig sleeps on the last one's ramp" {
  var trip = Trip { full: Place.all }
  trip.follow([bedtime])
  expect trip.stays() == [(:twin_silos, :ramp, 600)] and trip.rig.balance == -490
  expect trip.turn.nights[0].full_lots.size == 3
}

test "a rest can last until a set time, but holds a space for only 34 hours" {
  var trip = Trip {}
  trip.follow([:rest(Rest { at: :twin_silos, until: clock.stamp(3000) }), :go(:juniper)])
  expect trip.stays()[..2] == [(:twin_silos, :lot, 2040), (:twin_silos, :yard, 870)]
}

test "a driver with no time left at a full lot takes its ramp, though a fallback remains" {
  var trip = rest_after_loading(monday(22, 15), city_or_silos)
  trip.expect_night_on_ramp(monday(22, 15), tuesday(8, 15))
  night = trip.only_night()
  expect night.full_lots.map(it => it.place) == [:marrow_city] and night.berth == :ramp
  expect words.night(night)
    .ends_with(" With no time to go on, you slept on the ramp and got a ticket.")
}

test "a driver whose week is used up at a full lot stays on its ramp for 34 hours, on one ticket" {
  var trip = rest_after_loading(monday(20), city_or_silos, week: 60 * hour)
  trip.expect_night_on_ramp(monday(20), wednesday(6))
}

test "a driver with no time left at a full lot stays on its ramp until the rest's set time" {
  var trip =
    rest_after_loading(monday(22, 15), Rest { ..city_or_silos, until: clock.stamp(tuesday(13)) })
  trip.expect_night_on_ramp(monday(22, 15), tuesday(13))
}

test "a driver who reaches a full fallback in their last minute takes the whole rest on its ramp" {
  var trip = nearing(:twin_silos, Limit.day.leaving(35))
  trip.full = [:marrow_city, :twin_silos]
  rest = Rest { at: :twin_silos, fallbacks: [:marrow_city, :big_als], hours: 12 }
  trip.order([:rest(rest), :go(:juniper)])
  trip.expect_night_on_ramp(monday(20, 35), tuesday(8, 35))
  night = trip.only_night()
  expect night.full_lots.map(it => it.place) == [:twin_silos, :marrow_city] and night.berth == :ramp
  expect words.night(night).contains("no time to go on")
}

test "a rig that has worked a town's dock tries the lot when it leaves, and the account says so" {
  var trip = fresh_at(monday(14, 10))
  trip.book_from_town(monday(20), tuesday(0))
  trip.order([:pick_up(7), :rest(Rest { at: :marrow_city })])
  trip.run_until(monday(21, 14))
  expect trip.turn.entries.last()
    == Entry { from: monday(16, 24), to: monday(20), activity: :waiting(:marrow_city, 7) }

  trip.turn.lot.pass_time(monday(19, 5))
  _ = trip.turn.lot.admit(:passing(tuesday(5, 5)))
  trip.turn.now = monday(21, 15)
  trip.rig.take_turn(edit trip.turn)
  night = trip.only_night()
  expect night.full_lots.map(it => it.arrived) == [monday(21, 15)]
  expect words.night(night)
    == "You tried the lot at Marrow City at 21:15, and its last space had gone 2 h 10 min earlier. "
      + "With nowhere left to try, you slept on the ramp and got a ticket."
}
