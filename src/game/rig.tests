// One rig on its own, with the usual delays. Each lot has one space, or none if it's listed as
// full.
data Trip {
  rig: Rig = Rig("Mule", 0),
  full: List<Place> = [],
  turn: Turn = Turn { now: 0, luck: none, lot: Lot(1) },
}

fn Trip.move_to(edit self, now: Minute) {
  @turn.now = now
  if @rig.log.activity is not :parked(_, :lot) {
    @turn.lot = Lot(1)
    if @full.has(@rig.place()) { _ = @turn.lot.admit(:rig) }
  }
}

fn Trip.run_until(edit self, end: Minute) {
  while @rig.log.until is some(now) and now <= end {
    @move_to(now)
    @rig.take_turn(edit @turn)
  }

  @move_to(end)
}

fn Trip.order(edit self, steps: [Step]) { @rig.set_route(edit @turn, steps) }

fn Trip.follow(edit self, steps: [Step]) {
  @order(steps)
  @run_until(@turn.now + 100_000)
}

fn Trip.payments(self) -> List<(Reason, Dollars)> {
  @turn.payments.map(it => (it.reason, it.amount))
}

// Each finished stay, and its minutes.
fn Trip.stays(self) -> List<(Place, Berth, Int)> {
  @turn.entries.filter_map(entry => {
    :parked(place, berth) = entry.activity else return none
    (place, berth, entry.to - entry.from)
  })
}

test "at the end of its route a rig sleeps in the lot, and then frees the space" {
  var trip = Trip {}
  trip.order([:go(:marrow_city)])
  trip.run_until(724)
  expect trip.turn.lot.rigs == 1
  trip.move_to(725)
  trip.rig.take_turn(edit trip.turn)
  expect trip.turn.lot.rigs == 0 and trip.rig.log.activity == :parked(:marrow_city, :yard)
  expect trip.payments() == [(:fuel(125), -125)]
}

test "if that lot is full, it sleeps on the ramp and gets a ticket" {
  var trip = Trip { full: [:marrow_city] }
  trip.follow([:go(:marrow_city)])
  expect trip.stays() == [(:marrow_city, :ramp, 600)]
  expect trip.payments() == [(:fuel(125), -125), (:ticket, -250)]
}

test "a rig that runs out of time stops, pays for one tow, sleeps and goes on" {
  var trip = Trip {}
  trip.follow([:go(:port_ansel), :go(:marrow_city)])
  tow = trip.turn.entries.first_where(it => it.activity is :towed(_)) else panic("it was towed")
  expect tow == Entry { from: 660, to: 771, activity: :towed(:twin_silos) }
  expect trip.payments() == [(:fuel(649), -649), (:recovery(21), -855), (:fuel(35), -35)]
  expect trip.stays() == [(:twin_silos, :yard, 600), (:marrow_city, :lot, 600)]
}

test "new orders wait for the end of the road" {
  var trip = Trip {}
  trip.order([:go(:cinder_bay)])
  trip.run_until(10)
  trip.follow([:go(:juniper)])
  expect trip.rig.miles == 180 and trip.rig.place() == :juniper
}
