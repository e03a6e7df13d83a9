import ../fixtures { lumber }
import ./clock { hour }
import ./forecast { Forecast }

// A fresh rig in the yard at Juniper Junction, which has booked loads 7, 8 and so on from Marrow
// City. Their pickups close at these times.
fn holding(closings: [Minute], now: Minute = monday(0)) -> Trip {
  var trip = fresh_at(now)
  for index, closes in closings { trip.book_closing(7 + index, closes) }
  trip
}

fn Trip.book_closing(edit self, id: LoadId, closes: Minute) {
  @book_from_town(closes - 4 * hour, closes, id)
}

// When each fee was charged, and for which load.
fn Trip.fees(self) -> List<(Minute, LoadId)> {
  @turn.payments.filter_map(payment => {
    :forfeit(id) = payment.reason else return none
    (payment.at, id)
  })
}

test "canceling a load ends the wait for it" {
  var trip = trip_with_load(opens: 800)
  trip.order(haul)
  trip.run_until(200)
  trip.rig.cancel(edit trip.turn, 7)
  expect trip.rig.route.is_empty() and trip.rig.log.activity == :parked(:marrow_city, :lot)
  expect trip.rig.cancel(edit trip.turn, 7) fails :not_booked
}

test "a missed pickup forfeits the load, and the rest of the route goes on" {
  var trip = trip_with_load(closes: 124)
  trip.follow(haul + [:go(:big_als)])
  expect trip.payments() == [(:forfeit(7), -150), (:fuel(165), -165)]
  expect trip.rig.booked.is_empty()
}

test "a load that's on no route is dropped in the minute after its pickup closes, for one fee" {
  var trip = holding([monday(14)])
  trip.run_until(monday(14))
  expect trip.rig.load_ids() == [7] and trip.rig.balance == 0

  trip.run_until(monday(14, 1))
  expect trip.rig.booked.is_empty() and trip.rig.balance == -150
  expect trip.rig.cancel(edit trip.turn, 7) fails :not_booked
  expect trip.order(haul) fails route.BadStep { step: 1, fault: :not_booked }

  trip.run_until(tuesday(14, 1))
  expect trip.fees() == [(monday(14, 1), 7)] and trip.turn.entries.is_empty()
}

test "loads that close together are charged in the order of booking, and free their places" {
  (first, second) = each((7, 8), (8, 7))
  var trip = holding([])
  for id in [first, second] { trip.book_closing(id, monday(14)) }
  trip.book_closing(9, monday(19))
  trip.run_until(monday(14))
  expect trip.book_closing(10, wednesday(0)) fails :too_many_loads

  trip.run_until(monday(14, 1))
  trip.book_closing(10, wednesday(0))
  trip.run_until(monday(19))
  trip.rig.cancel(edit trip.turn, 9)
  trip.run_until(tuesday(19))
  expect trip.fees() == [(monday(14, 1), first), (monday(14, 1), second), (monday(19), 9)]
}

test "a load that's dropped on the road takes its steps with it, as the forecast said" {
  var trip = holding([monday(1)])
  steps = haul + [:go(:big_als)]
  expected = Forecast(trip.rig, steps, monday(0))
  trip.order(steps)
  trip.run_until(monday(1, 1))
  expect trip.rig.balance == -150 and trip.rig.route == [:go(:big_als)]

  trip.run_until(tuesday(0))
  expect trip.turn.entries[..3].map(it => (it.activity.place(), it.to))
    == [(:twin_silos, monday(1, 30)), (:marrow_city, monday(2, 5)), (:big_als, monday(2, 45))]
  expect trip.turn.payments.map(it => (it.at, it.amount))
    == [(monday(1, 1), -150), (monday(2, 45), -165)]
  expect lines_of(expected) == trip.turn.entries
  expect expected.payments == trip.turn.payments
}

test "a rig that reaches the dock as it closes loads, and one that's a minute later pays" {
  late = each(0, 1)
  var trip = holding([monday(2)], now: monday(0) - 5 + late)
  trip.follow(haul)
  expect trip.turn.entries[1].to == monday(2, late)
  expect trip.turn.entries.any(it => it.activity == loading) == (late == 0)
  expect trip.fees() == if late == 0 { [] } else { [(monday(2, 1), 7)] }
}

test "a driver sleeps through a drop, and then goes on with what's left of the route" {
  var trip = nearing(:juniper, Used {})
  trip.book_closing(7, monday(23))
  trip.follow([Step.rest(Rest { at: :juniper })] + haul + [:go(:twin_silos)])
  expect trip.money() == [(monday(23, 1), -150)]
  expect trip.turn.entries[1..3].map(it => (it.activity.place(), it.to))
    == [(:juniper, tuesday(6)), (:twin_silos, tuesday(7, 34))]
  expect trip.stays()[0] == (:juniper, :lot, 600)
}

test "a pickup that closes during a stop short is charged in the next minute" {
  var trip = nearing_with(100, :twin_silos, monday(20))
  trip.book_from_town(monday(20), monday(23))
  trip.follow(haul, margin: 60)
  expect trip.money() == [(monday(23, 1), -150)] and trip.stays() == [(:twin_silos, :lot, 600)]
}

test "a drop ends a stop short of that pickup, if the driver has time for the next step's road" {
  (next, leaves) = each((Place.twin_silos, monday(21, 1)), (Place.red_mesa, tuesday(6)))
  var trip = nearing_with(100, :juniper, monday(20))
  pickup = Window { place: :port_ansel, opens: monday(17), closes: monday(21) }
  trip.rig.book(lumber(7, pickup, delivery: pickup))
  trip.follow(haul + [:go(next)], margin: 0)
  expect trip.stays() == [(:juniper, :lot, leaves - monday(20)), (next, :lot, 600)]
  expect trip.money() == [(monday(21, 1), -150)]
}

test "whatever the driver is doing, dropping a load that's off the route changes nothing else" {
  long_rest = Step.rest(Rest { at: :cinder_bay, fallbacks: [:heron_marsh], hours: 36 })
  steps = haul + [long_rest, :go(:port_ansel), :go(:cinder_bay)]
  margin = each(none, some(Margin(60)))
  var plain = holding([monday(9)])
  if each(false, true) { plain.full = Place.all }
  start = copy plain
  plain.follow(steps, margin)
  expect plain.turn.entries.any(it => it.activity is :towed(_)) == (margin is none)

  for entry in plain.turn.entries {
    for closes in [entry.from, (entry.from + entry.to) / 2, entry.to - 1] {
      var trip = copy start
      trip.book_closing(8, closes)
      trip.follow(steps, margin)
      expect trip.fees() == [(closes + 1, 8)]
      expect trip.turn.entries == plain.turn.entries and trip.turn.nights == plain.turn.nights
      expect trip.turn.payments.filter(it => it.reason != :forfeit(8)) == plain.turn.payments
    }
  }
}

test "a forecast has the fees that fall by the time the rig stands idle, and no later ones" {
  (second, fees) = each((monday(12), 1), (monday(11, 30), 1), (monday(11, 29), 2))
  expected = Forecast(holding([monday(5), second]).rig, [:go(:twin_silos)], monday(0))
  expect expected.entries.last() is some((entry, _)) and entry.to == monday(11, 30)
  expect expected.payments.map(it => (it.at, it.amount))
    == [(monday(1, 30), -90), (monday(5, 1), -150), (monday(11, 30), -150)][..1 + fees]
}

test "a forecast that's asked for before the minute's loads are dropped has dropped them" {
  rig = holding([monday(14)]).rig
  expect Forecast(rig, haul, monday(14, 1)) fails route.BadStep { step: 1, fault: :not_booked }
  expect Forecast(rig, [], monday(14, 1)).payments.map(it => (it.at, it.amount))
    == [(monday(14, 1), -150)]
}
