// One rig on its own, with the usual delays. Each lot has one space, or none if it's listed as
// full.
data Trip {
  rig: Rig = Rig("Mule", 0),
  full: List<Place> = [],
  turn: Turn = Turn { now: 0, luck: none, lot: Lot(1) },
}

fn Trip.move_to(edit self, now: Minute) {
  @turn.now = now
  if @rig.log.activity is not :parked(_, :lot) {
    @turn.lot = Lot(1)
    if @full.has(@rig.place()) { _ = @turn.lot.admit(:rig) }
  }
}

fn Trip.run_until(edit self, end: Minute) {
  while @rig.log.until is some(now) and now <= end {
    @move_to(now)
    @rig.take_turn(edit @turn)
  }

  @move_to(end)
}

fn Trip.order(edit self, steps: [Step]) { @rig.set_route(edit @turn, steps) }

fn Trip.follow(edit self, steps: [Step]) {
  @order(steps)
  @run_until(@turn.now + 100_000)
}

fn Trip.payments(self) -> List<(Reason, Dollars)> {
  @turn.payments.map(it => (it.reason, it.amount))
}

// Each finished stay, and its minutes.
fn Trip.stays(self) -> List<(Place, Berth, Int)> {
  @turn.entries.filter_map(entry => {
    :parked(place, berth) = entry.activity else return none
    (place, berth, entry.to - entry.from)
  })
}

test "at the end of its route a rig sleeps in the lot, and then frees the space" {
  var trip = Trip {}
  trip.order([:go(:marrow_city)])
  trip.run_until(724)
  expect trip.turn.lot.rigs == 1
  trip.move_to(725)
  trip.rig.take_turn(edit trip.turn)
  expect trip.turn.lot.rigs == 0 and trip.rig.log.activity == :parked(:marrow_city, :yard)
  expect trip.payments() == [(:fuel(125), -125)]
}

test "if that lot is full, it sleeps on the ramp and gets a ticket" {
  var trip = Trip { full: [:marrow_city] }
  trip.follow([:go(:marrow_city)])
  expect trip.stays() == [(:marrow_city, :ramp, 600)]
  expect trip.payments() == [(:fuel(125), -125), (:ticket, -250)]
}

test "a rig that runs out of time stops, pays for one tow, sleeps and goes on" {
  var trip = Trip {}
  trip.follow([:go(:port_ansel), :go(:marrow_city)])
  tow = trip.turn.entries.first_where(it => it.activity is :towed(_)) else panic("it was towed")
  expect tow == Entry { from: 660, to: 771, activity: :towed(:twin_silos) }
  expect trip.payments() == [(:fuel(649), -649), (:recovery(21), -855), (:fuel(35), -35)]
  expect trip.stays() == [(:twin_silos, :yard, 600), (:marrow_city, :lot, 600)]
}

test "new orders wait for the end of the road" {
  var trip = Trip {}
  trip.order([:go(:cinder_bay)])
  trip.run_until(10)
  trip.follow([:go(:juniper)])
  expect trip.rig.miles == 180 and trip.rig.place() == :juniper
}

const bedtime = Step.rest(Rest { at: :marrow_city, fallbacks: [:big_als, :twin_silos] })

test "a rig sleeps at its preferred lot if it can, and there's no story to tell" {
  var trip = Trip {}
  trip.follow([bedtime])
  expect trip.stays() == [(:marrow_city, :lot, 600)] and trip.turn.nights.is_empty()
}

test "it tries the fallbacks in order, and keeps an account of the night" {
  var trip = Trip { full: [:marrow_city, :big_als] }
  trip.follow([bedtime])
  [night] = trip.turn.nights else panic("there was one night")
  expect night.full_lots.map(it => (it.place, it.arrived)) == [(:marrow_city, 125), (:big_als, 165)]
  expect (night.place, night.berth, night.parked) == (:twin_silos, :lot, 240)
  expect trip.payments() == [(:fuel(240), -240)]
}

test "when every lot is full, it sleeps on the last one's ramp" {
  var trip = Trip { full: Place.all }
  trip.follow([bedtime])
  expect trip.stays() == [(:twin_silos, :ramp, 600)] and trip.rig.balance == -490
  expect trip.turn.nights[0].full_lots.size == 3
}

test "a fallback that's out of reach ends in a recovery, and one night in the yard" {
  var trip = Trip { full: [:cinder_bay] }
  trip.follow([:rest(Rest { at: :cinder_bay, fallbacks: [:port_ansel] })])
  expect trip.turn.nights.map(it => it.berth) == [:yard]
  expect trip.turn.payments.count(it => it.reason is :recovery(_)) == 1
  expect trip.rig.place() == trip.turn.nights[0].place
}

test "sending the same route again costs no sleep, no space and no second ticket" {
  full: List<Place> = if each(false, true) { Place.all } else { [] }
  var left_alone = Trip { full }, nagged = Trip { full }
  left_alone.follow([bedtime, :go(:juniper)])
  nagged.order([bedtime, :go(:juniper)])
  for now in 0..2000 by 37 {
    nagged.run_until(now)
    nagged.order(nagged.rig.route)
  }

  expect nagged.turn.entries == left_alone.turn.entries
  expect nagged.payments() == left_alone.payments()
}

test "a rest can last until a set time, but holds a space for only 34 hours" {
  var trip = Trip {}
  trip.follow([:rest(Rest { at: :twin_silos, until: clock.stamp(3000) }), :go(:juniper)])
  expect trip.stays()[..2] == [(:twin_silos, :lot, 2040), (:twin_silos, :yard, 870)]
}

test "a parked driver whose shift has run out sleeps on, and isn't towed" {
  var trip = Trip {}
  trip.follow([:rest(Rest { at: :cinder_bay, hours: 9 }), :go(:heron_marsh)])
  expect trip.stays() == [(:cinder_bay, :lot, 600), (:heron_marsh, :lot, 600)]
}

// The rig has booked load 7, from Marrow City, which is 125 minutes away, to Cinder Bay.
fn trip_with_load(opens: Minute = 0, closes: Minute = 5000, due: Minute = 5000) -> Trip {
  var trip = Trip {}
  pickup = Window { place: :marrow_city, opens, closes }
  delivery = Window { place: :cinder_bay, opens: 0, closes: due }
  trip.rig.book(Load { id: 7, cargo: "lumber", pickup, delivery, pay: 1000 })
  trip
}

const haul: List<Step> = [:pick_up(7), :deliver(7)]

test "a load pays in full if the rig reaches each dock in its window's last minute" {
  var trip = trip_with_load(closes: 125, due: 452)
  trip.follow(haul)
  expect trip.rig.balance == 1000 - 370 and trip.rig.deliveries == 1
  expect trip.rig.trailer is none and trip.rig.booked.is_empty()
}

test "a late delivery pays less" {
  var trip = trip_with_load(due: 451)
  trip.follow(haul)
  expect trip.rig.balance == 900 - 370
}

test "a missed pickup forfeits the load, and the rest of the route goes on" {
  var trip = trip_with_load(closes: 124)
  trip.follow(haul + [:go(:big_als)])
  expect trip.payments() == [(:forfeit(7), -150), (:fuel(165), -165)]
  expect trip.rig.booked.is_empty()
}

test "waiting at a dock is work, and can use up the shift" {
  var trip = trip_with_load(opens: 800)
  trip.follow(haul)
  expect trip.turn.entries.has(Entry { from: 125, to: 800, activity: :waiting(:marrow_city, 7) })
  expect trip.payments().has((:recovery(0), -750)) and trip.rig.balance == 1000 - 370 - 750
}

test "a rig that's parked in town stays there until its dock opens" {
  var trip = trip_with_load(opens: 800)
  trip.follow([:rest(Rest { at: :marrow_city }), :pick_up(7), :deliver(7)])
  expect trip.stays()[0] == (:marrow_city, :lot, 675) and trip.rig.balance == 1000 - 370
}

test "a load that's being unloaded can't be delivered again" {
  var trip = trip_with_load()
  trip.order(haul)
  trip.run_until(460)
  expect trip.order([:deliver(7)]) fails route.BadStep { step: 1, fault: :not_in_trailer }
  trip.follow([])
  expect trip.rig.balance == 1000 - 370
}

test "canceling a load ends the wait for it" {
  var trip = trip_with_load(opens: 800)
  trip.order(haul)
  trip.run_until(200)
  trip.rig.cancel(edit trip.turn, 7)
  expect trip.rig.route.is_empty() and trip.rig.log.activity == :parked(:marrow_city, :lot)
  expect trip.rig.cancel(edit trip.turn, 7) fails :not_booked
}
