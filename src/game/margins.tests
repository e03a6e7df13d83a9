import ../api/words
import ./clock { hour }
import ./forecast { Forecast }

test "with a margin of 0, a driver sleeps at the junction before a road that they can't finish" {
  var trip = fresh_at(monday(0))
  expected = Forecast(trip.rig, there_and_back, monday(0), margin: 0)
  trip.follow(there_and_back, margin: 0)

  stay = Entry { from: monday(9, 47), to: monday(19, 47), activity: :parked(:juniper, :lot) }
  expect trip.turn.entries.has(stay) and trip.turn.entries.last()?.from == monday(21, 56)
  expect trip.stays() == [(:juniper, :lot, 600), (:marrow_city, :lot, 600)]
  expect trip.money().is_empty() and trip.rig.balance == -705
  expect lines_of(expected) == trip.turn.entries
  expect expected.payments == trip.turn.payments

  night = trip.only_night()
  expect (night.place, night.berth) == (:juniper, :lot) and night.full_lots.is_empty()
  expect words.night(night)
    == "You stopped short with 1 h 13 min left to drive, too little to risk the road to Twin Silos. "
      + "At 09:47 you found a space at Juniper Junction."
}

// A game in which a wreck adds an hour to the first road from one place to another.
fn luck_with_wreck(from: Place, to: Place, at: Minute) -> Luck {
  road = atlas.next_road(from, to)
  usual = delays.traffic_minutes(none, road, at)
  var seed = 0
  while delays.traffic_minutes(Luck { seed }, road, at) < usual + 60 { seed += 1 }
  Luck { seed }
}

fn trip_toward_wreck(left: Int, margin: Margin) -> Trip {
  var trip = nearing_with(left, :juniper, monday(22))
  trip.turn.luck = luck_with_wreck(:juniper, :twin_silos, monday(22))
  trip.follow([:go(:twin_silos)], margin)
  trip
}

test "a margin of 60 gets a driver past the worst wreck, or keeps them off its road" {
  enough = trip_toward_wreck(154, margin: 60)
  expect enough.turn.entries.last()?.from == tuesday(0, 30) and enough.money().is_empty()
  expect enough.stays() == [(:twin_silos, :lot, 600)]

  too_little = trip_toward_wreck(153, margin: 60)
  expect too_little.turn.entries[1]
    == Entry { from: monday(22), to: tuesday(8), activity: :parked(:juniper, :lot) }
}

test "with a margin under 60, a driver can still run out of time on the road" {
  trip = trip_toward_wreck(94, margin: 0)
  expect trip.money() == [(monday(23, 34), -920)] and trip.payments().has((:recovery(34), -920))
  expect trip.rig.log.activity == :parked(:twin_silos, :yard)
}

// Loading at Marrow City ends on Monday at 22:15, after the shift has, and its lot is full.
fn haul_after_late_loading(margin: Margin?) -> Trip {
  var trip = nearing(:marrow_city, Used { shift: 13 * hour }, monday(21))
  trip.full = [:marrow_city]
  trip.book_from_town(monday(21), monday(21))
  trip.order(haul, margin)
  trip
}

test "a margin turns a recovery at a dock into a night on the ramp" {
  var careful = haul_after_late_loading(margin: 0), careless = haul_after_late_loading(margin: none)
  careful.expect_night_on_ramp(monday(22, 15), tuesday(8, 15))
  night = careful.only_night()
  expect night.full_lots.map(it => it.place) == [:marrow_city] and night.berth == :ramp
  expect night.short_stop == ShortStop { minutes_left: 0, toward: :big_als }
  expect words.night(night).contains("no time to go on")

  careless.run_until(tuesday(0))
  expect careless.money() == [(monday(22, 15), -750)]
}

test "a margin has no say about going to a dock" {
  var trip = parked_in_town()
  trip.book_from_town(monday(21, 59), tuesday(7))
  trip.follow(haul, margin: 180)
  trip.expect_stay(:lot, monday(21, 59), loading)
  expect trip.stays()[1] == (:marrow_city, :lot, 600)
}

test "a driver who stops short on the way to a rest takes that rest there" {
  var trip = nearing_with(100, :twin_silos, monday(20))
  rest = Rest { at: :marrow_city, fallbacks: [:big_als], hours: 12 }
  trip.order([:rest(rest), :go(:big_als)], margin: 60)
  trip.run_until(monday(20))
  expect trip.rig.route == [:rest(Rest { at: :twin_silos, hours: 12 }), :go(:big_als)]

  trip.run_until(tuesday(10))
  expect trip.turn.entries[1..].map(it => (it.activity.place(), it.to))
    == [(:twin_silos, tuesday(8)), (:marrow_city, tuesday(8, 52)), (:big_als, tuesday(9, 52))]
}

test "after a short rest at a stop short, a driver goes on only if they have time for the road" {
  (next, leaves) = each((Place.marrow_city, monday(21, 30)), (Place.coldwater, tuesday(6)))
  var trip = nearing_with(90, :twin_silos, monday(20))
  nap = Rest { at: :juniper, hours: 1, until: clock.stamp(monday(21, 30)) }
  trip.follow([:rest(nap), :go(next)], margin: 0)
  expect trip.stays() == [(:twin_silos, :lot, leaves - monday(20)), (next, :lot, 600)]
}

test "a driver whose week has too little left for the road rests for 34 hours" {
  var trip = nearing(:juniper, Used { today: 260, shift: 440, week: 3480 })
  trip.order([:go(:twin_silos)], margin: 60)
  trip.run_until(wednesday(6))
  expect trip.turn.entries[1..]
    == [Entry { from: monday(20), to: wednesday(6), activity: :parked(:juniper, :lot) }]
  expect trip.rig.log.activity is :driving(_, _)
}

test "a stop short's one account has the full lots that were tried before it" {
  var trip = nearing_with(200, :marrow_city, monday(20))
  trip.full = [:marrow_city, :twin_silos]
  trip.order([:rest(city_or_silos)])
  trip.run_until(monday(20, 10))
  trip.follow([:go(:coldwater)], margin: 60)

  night = trip.only_night()
  expect night.full_lots.map(it => it.place) == [:marrow_city, :twin_silos]
  expect night.short_stop == ShortStop { minutes_left: 165, toward: :coldwater }
  expect night.berth == :ramp and night.no_time_to_go_on
}

// A rig that has been in the lot at Juniper Junction since 20:00. It's 22:00, with 120 minutes
// left.
fn resting_at_juniper() -> Trip {
  var trip = nearing_with(120, :juniper, monday(20))
  trip.run_until(monday(22))
  trip.turn.entries.clear()
  trip
}

test "a parked driver with too little time for a new route sleeps on, with no ticket or account" {
  var trip = resting_at_juniper()
  trip.order([:go(:twin_silos)], margin: 60)
  trip.run_until(monday(23))
  if each(false, true) { trip.order([:go(:twin_silos)], margin: 60) }
  trip.run_until(tuesday(6))
  expect trip.turn.entries
    == [Entry { from: monday(20), to: tuesday(6), activity: :parked(:juniper, :lot) }]
  expect trip.money().is_empty() and trip.turn.nights.is_empty()
}

test "a new route with a margin that fits, or with none, sends a parked driver off at once" {
  var trip = resting_at_juniper()
  if each(false, true) { trip.order([:go(:twin_silos)], margin: 27) }
  expect trip.rig.log.activity is :parked(_, _)
  trip.order([:go(:twin_silos)], each(some(Margin(26)), none))
  expect trip.rig.log.activity is :driving(_, _) and trip.rig.log.since == monday(22)
}

test "a parked driver whose margin holds them back still drives to their rest, once they can" {
  var trip = resting_at_juniper()
  trip.follow([:rest(Rest { at: :twin_silos, hours: 12 })], margin: 60)
  expect trip.stays() == [(:juniper, :lot, 600), (:twin_silos, :lot, 720)]
}

// A rig finds Marrow City full on Monday at 21:00, with a margin of 30.
fn turned_away(left: Int, fallbacks: [Place], full: [Place] = []) -> Trip {
  var trip = nearing_with(left, :marrow_city, monday(21))
  trip.full = [Place.marrow_city] + full
  trip.order([:rest(Rest { at: :marrow_city, fallbacks, hours: 12 }), :go(:lantern_hill)], 30)
  trip
}

test "a driver with a margin skips a fallback that's out of reach" {
  (left, place, parked) = each(
    (176, Place.juniper, monday(23, 5)),
    (175, Place.big_als, monday(21, 40)),
    (90, Place.big_als, monday(21, 40)),
  )
  var trip = turned_away(left, [:juniper, :big_als])
  trip.run_until(tuesday(0))
  night = trip.only_night()
  expect (night.place, night.berth, night.parked) == (place, :lot, parked)
  expect night.full_lots.size == 1 and night.short_stop is none and trip.money().is_empty()
}

test "a driver who skips all their fallbacks takes the whole rest on the ramp" {
  var trip = turned_away(89, [:juniper, :big_als])
  trip.expect_night_on_ramp(monday(21), tuesday(9))
  night = trip.only_night()
  expect night.full_lots.size == 1 and night.short_stop is none
  expect words.night(night).contains("no time to go on")
}

test "a second full lot's account blames the time only if a fallback was skipped from there" {
  skips_last = each(false, true)
  fallbacks: List<Place> = if skips_last { [:big_als, :juniper] } else { [:juniper, :big_als] }
  var trip = turned_away(175, fallbacks, full: [:big_als])
  trip.run_until(tuesday(0))
  night = trip.only_night()
  expect (night.place, night.berth, night.no_time_to_go_on) == (:big_als, :ramp, skips_last)
}

test "a wreck on the way to a fallback can make a driver stop short of it" {
  var trip = turned_away(176, [:juniper])
  trip.turn.luck = luck_with_wreck(:marrow_city, :twin_silos, monday(21))
  trip.run_until(tuesday(0))
  night = trip.only_night()
  expect night.full_lots.map(it => it.place) == [:marrow_city] and night.place == :twin_silos
  expect night.short_stop == ShortStop { minutes_left: 81, toward: :juniper }
  expect trip.rig.log.until == tuesday(10, 35)
}

// A driver comes into Juniper Junction with `spare` minutes left of one limit. They're sent on to
// Twin Silos before they arrive, or once they've been parked in a berth for some minutes.
data Onward { limit: Limit, spare: Reserve, margin: Margin, parked: (Berth, Delay)?, is_full: Bool }

type Reserve = Int where 0 <= it <= 300

fn Onward.check(self) {
  used = @limit.leaving(@spare, short_day)
  var trip = nearing(:juniper, used), rested = 0
  if @is_full { trip.full = [:juniper] }
  if @parked is some((berth, minutes)) {
    trip.order([:rest(Rest { at: :juniper, hours: 48 })])
    trip.pull_in(berth)
    trip.run_until(monday(20, minutes))
    rested = minutes
  }

  // This counts the rest a minute at a time, by README.md's rules, until there's time for the road.
  needed = 94 + @margin
  while (rested < 600 and (660 - used.today < needed or 840 - used.shift - rested < needed))
      or (rested < 2040 and 3600 - used.week < needed) {
    rested += 1
  }

  trip.order([:go(:twin_silos)], @margin)
  trip.run_until(monday(20, rested))
  expect trip.rig.log.activity is :driving(_, _) and trip.rig.log.since == monday(20, rested)

  pulls_in = @parked is none and rested > 0
  is_on_ramp = @parked is some((:ramp, _)) or (pulls_in and @is_full)
  expect trip.money() == if is_on_ramp { [(monday(20), -250)] } else { [] }
  expect trip.turn.nights.count(it => it.short_stop is not none) == if pulls_in { 1 } else { 0 }
  if 0 < rested <= 2040 { expect trip.stays().map(it => it.2) == [rested] }
}

test "a driver with a margin sets out in the first minute that they have time" (onward: Onward) {
  onward.check()
}

test "at each limit's edge, arriving or parked, a margin holds a driver no longer than it must" {
  margin = each(0, 60, 180)
  Onward {
    limit: each(Limit.all),
    spare: each(0, 93 + margin, 94 + margin, 95 + margin),
    margin,
    parked: if each(false, true) { (each(Berth.all), each(0, 1, 2, 599, 600, 2039)) } else { none },
    is_full: each(false, true),
  }.check()
}
