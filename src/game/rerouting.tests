import ./forecast { Forecast }

test "new orders wait for the end of the road" {
  var trip = Trip {}
  trip.order([:go(:cinder_bay)])
  trip.run_until(10)
  trip.follow([:go(:juniper)])
  expect trip.rig.miles == 180 and trip.rig.place() == :juniper
}

// A rig that has been parked at Twin Silos since 14:51, with time left, and it's now 21:52.
fn asleep_at_silos(berth: Berth) -> Trip {
  var trip = nearing(:twin_silos, Used { today: 200, shift: 200, week: 200 }, monday(14, 51))
  trip.pull_in(berth)
  trip.run_until(monday(21, 52))
  trip.turn.entries.clear()
  trip
}

const city_then_silos = Step.rest(Rest { at: :marrow_city, fallbacks: [:twin_silos, :juniper] })

test "a driver who's asleep at a fallback of a new route's first rest takes that rest there" {
  berth = each(Berth.lot, Berth.ramp)
  var trip = asleep_at_silos(berth)
  steps: List<Step> = [city_then_silos, :go(:juniper)]
  expected = Forecast(trip.rig, steps, monday(21, 52))
  trip.order(steps)
  expect trip.rig.route == [:rest(Rest { at: :twin_silos, fallbacks: [:juniper] }), :go(:juniper)]

  trip.run_until(tuesday(2, 21))
  road = Road { from: :twin_silos, to: :juniper, miles: 90 }
  expect trip.turn.entries == [
    Entry { from: monday(14, 51), to: tuesday(0, 51), activity: :parked(:twin_silos, berth) },
    Entry { from: tuesday(0, 51), to: tuesday(2, 21), activity: :driving(road, 0) },
  ]
  expect trip.money() == if berth is :ramp { [(monday(14, 51), -250)] } else { [] }
  expect lines_of(expected)[..2] == trip.turn.entries
  expect expected.payments.map(it => it.reason) == [:fuel(90)]
}

test "a new route wakes a driver whose lot it doesn't list first, or who's in the yard" {
  elsewhere = Step.rest(Rest { at: :marrow_city, fallbacks: [:juniper] })
  cases: List<(Berth, List<Step>)> = [
    (:lot, [elsewhere]),
    (:lot, [:go(:marrow_city), city_then_silos]),
    (:lot, [:go(:twin_silos), city_then_silos]),
    (:yard, [city_then_silos]),
  ]
  (berth, steps) = each(cases)
  var trip = asleep_at_silos(berth)
  trip.order(steps + [:go(:juniper)])
  expect trip.rig.log.activity
    == :driving(Road { from: :twin_silos, to: :marrow_city, miles: 35 }, 0)
  expect trip.rig.log.since == monday(21, 52)
}

test "a rig that's on the road to a fallback, or waiting at its dock, tries the preferred lot" {
  var trip = trip_with_load(opens: 800)
  trip.order(haul)
  trip.run_until(each(100, 200))
  trip.follow([:rest(Rest { at: :big_als, fallbacks: [:marrow_city] })])
  expect trip.stays() == [(:big_als, :lot, 600)]
}

type Nap = Int where 1 <= it <= 40

// A driver has been parked in Marrow City for `slept` minutes, with `spare` left of one limit when
// they parked. They're sent a rest that lists it between some other lots.
data Reroute {
  is_on_ramp: Bool,
  limit: Limit,
  spare: Spare,
  slept: Delay,
  hours: Nap,
  until: Delay?,
  lots: List<Place>,
  position: u8,
}

test "wherever a first rest lists the driver's own lot, it's as if the list began there" (
  case: Reroute,
) {
  berth: Berth = if case.is_on_ramp { :ramp } else { :lot }
  var listed = parked_in_town(berth, case.limit.leaving(case.spare))
  listed.order([:rest(Rest { at: :marrow_city, hours: 48 })])
  listed.run_until(monday(20, case.slept % 2040))
  var preferred = copy listed

  var lots = Set.of(case.lots).keys().filter(it => it != :marrow_city)
  here = case.position % (lots.size + 1)
  lots.insert(here, :marrow_city)
  until = case.until.map(it => clock.stamp(monday(20, it)))
  rest = Rest { at: lots[0], fallbacks: lots[1..], hours: case.hours, until }
  listed.order([:rest(rest), :go(:big_als)])
  preferred.order([
    :rest(Rest { ..rest, at: :marrow_city, fallbacks: lots[here + 1..] }),
    :go(:big_als),
  ])
  expect listed.rig == preferred.rig and listed.turn == preferred.turn
}

test "sending the same route again costs no sleep, no space and no second ticket" {
  full: List<Place> = if each(false, true) { Place.all } else { [] }
  var left_alone = Trip { full }, nagged = Trip { full }
  left_alone.follow([bedtime, :go(:juniper)])
  nagged.order([bedtime, :go(:juniper)])
  for now in 0..2000 by 37 {
    nagged.run_until(now)
    nagged.order(nagged.rig.route)
  }

  expect nagged.turn.entries == left_alone.turn.entries
  expect nagged.payments() == left_alone.payments()
}

// Follows a route, and sends back what the rig shows every so often.
fn Trip.nag(edit self, steps: [Step], margin: Margin) {
  @order(steps, margin)
  while @rig.log.until is not none {
    @run_until(@turn.now + 37)
    @order(@rig.route, @rig.margin)
  }
}

test "sending back a route and its margin costs a driver who has stopped short nothing" {
  nap = Step.rest(Rest { at: :twin_silos, hours: 1 })
  later_nap = Step.rest(Rest { at: :coldwater, fallbacks: [:twin_silos], hours: each(1, 5, 10) })
  routes: List<List<Step>> = [
    [:go(:coldwater)],
    [later_nap, :go(:marrow_city)],
    [nap, later_nap, :go(:marrow_city)],
    haul,
    haul + [:go(:twin_silos), :go(:juniper)],
  ]
  steps = each(routes)
  var left_alone = nearing(:twin_silos, each(Limit.all).leaving(100))
  if each(false, true) { left_alone.full = Place.all }
  left_alone.book_from_town(monday(20), monday(23))
  var nagged = copy left_alone

  left_alone.follow(steps, margin: 60)
  nagged.nag(steps, margin: 60)
  expect nagged.turn.entries == left_alone.turn.entries
  expect nagged.turn.payments == left_alone.turn.payments
  expect nagged.turn.nights == left_alone.turn.nights
}

test "a route that's sent back extends a stop short, if it names that lot for a longer rest" {
  var trip = nearing_with(100, :twin_silos, monday(20))
  long_rest = Rest { at: :coldwater, fallbacks: [:twin_silos], hours: 12 }
  trip.order([:rest(Rest { at: :twin_silos, hours: 1 }), :rest(long_rest)], margin: 0)
  trip.run_until(monday(22))
  expect trip.rig.route == [:rest(long_rest)] and trip.rig.log.until == tuesday(6)

  trip.follow(trip.rig.route, margin: 0)
  expect trip.stays() == [(:twin_silos, :lot, 720)]
}
