import ./forecast { Forecast }
import ./lot { Lot }
import ./rig { Rig, Turn }
import ./route { Rest, Step }

test "a load joins two towns, with time to drive between them" (luck: Luck, id: u32) {
  Load { pickup, delivery, pay, .. } = generate(luck, id)
  miles = atlas.miles_between(pickup.place, delivery.place)
  expect pickup.place.is_town and delivery.place.is_town and 0 < miles < pay
  expect Int(id) * 15 < pickup.opens < pickup.closes
  expect oldest_open_id(pickup.closes) <= id
  expect delivery.opens < delivery.closes and pickup.closes + miles < delivery.closes
}

test "a load stays on the board, unchanged, until its pickup closes" (luck: Luck, now: u32) {
  load = open_loads(luck, now).last() else panic("the board is never empty")
  expect open_loads(luck, load.pickup.closes).has(load)
  expect not open_loads(luck, load.pickup.closes + 1).has(load)
  expect not open_loads(luck, Int(now) - 15).has(load)
}

fn pay_when_late(minutes: Int) -> Dollars {
  load = Load { ..generate(Luck { seed: 1 }, 1), pay: 1000 }
  load.pay_on_arrival(load.delivery.closes + minutes)
}

test pay_when_late {
  0         => 1000
  1         => 900
  60        => 900
  61        => 800
  9_000_000 => 300
}

// The first rush load between two towns whose pickup opens at this hour, and lasts so many.
fn rush_load(from: Place, to: Place, opening_hour: Int, hours_open: Int) -> Load {
  var id = 1000
  loop {
    load = generate(Luck { seed: 1 }, id)
    Window { place, opens, closes } = load.pickup
    if rush_cargo.has(load.cargo)
        and (place, load.delivery.place) == (from, to)
        and (opens % day, closes - opens) == (opening_hour * hour, hours_open * hour) {
      return load
    }

    id += 1
  }
}

// When its delivery opens and closes, in hours from the start of the day that its pickup opens.
fn delivery_hours(from: Place, to: Place, opening_hour: Int, hours_open: Int) -> (Int, Int) {
  Load { pickup, delivery, .. } = rush_load(from, to, opening_hour, hours_open)
  midnight = pickup.opens - opening_hour * hour
  ((delivery.opens - midnight) / hour, (delivery.closes - midnight) / hour)
}

test delivery_hours {
  :port_ansel, :cinder_bay, 22, 5 => (24 + 9, 24 + 22)
  :cinder_bay, :port_ansel, 22, 5 => (24 + 9, 24 + 22)
  :cinder_bay, :port_ansel, 8, 9  => (19, 24 + 9)
  :marrow_city, :cinder_bay, 8, 4 => (13, 20)
}

// A rig that has booked the load, and has rested for days in the yard where it's picked up.
fn fresh_rig_for(load: Load) -> Rig {
  var turn = Turn { now: load.pickup.opens - 7 * day, luck: none, lot: Lot(1) }
  var fresh = Rig("Mule", turn.now)
  fresh.set_route(edit turn, [:go(load.pickup.place)], none)
  while fresh.next_turn() is some(next) {
    turn.now = next.minute
    fresh.take_turn(edit turn)
  }

  fresh.book(load)
  fresh
}

test "a fresh driver gets strawberries to Cinder Bay on time, unless they were booked on old terms" {
  offered = Load { ..rush_load(:port_ansel, :cinder_bay, 22, 5), pay: 2510 }
  tuesday = offered.pickup.opens + 2 * hour
  older = Load { ..offered, delivery: Window { ..offered.delivery, closes: tuesday + 19 * hour } }
  (load, earned) = each((offered, 2510), (older, 2008))

  steps: List<Step> = [:pick_up(load.id), :rest(Rest { at: :big_als }), :deliver(load.id)]
  trip = Forecast(fresh_rig_for(load), steps, load.pickup.opens)
  expect trip.entries.any(((entry, _)) => {
    entry.activity == :parked(:big_als, :lot)
      and (entry.from, entry.to) == (tuesday + 6 * hour + 56, tuesday + 16 * hour + 56)
  })

  expect trip.payments.any(it => {
    it.reason == :delivery(load, tuesday + 20 * hour + 34) and it.amount == earned
  })
}

// Tries the shortest way, with or without a sleep at some place on it. The driver may put off the
// pickup, since a few loads can be driven in one shift only by missing a rush hour.
fn can_be_on_time(load: Load) -> Bool {
  var sleeps: List<List<Step>> = [[]], place = load.pickup.place
  while place != load.delivery.place {
    place = atlas.next_road(place, load.delivery.place).to
    sleeps.push([:rest(Rest { at: place })])
  }

  fresh = fresh_rig_for(load)
  rested = fresh.log.hours_at(load.pickup.opens).rested / hour
  for delay in 0..=4 {
    wait = Step.rest(Rest { at: load.pickup.place, hours: rested + delay })
    for sleep in sleeps {
      steps = [wait, :pick_up(load.id)] + sleep + [:deliver(load.id)]
      reasons = Forecast(fresh, steps, load.pickup.opens).payments.map(it => it.reason)
      if reasons.any(it => it is :delivery(_, arrived) and arrived <= load.delivery.closes)
          and not reasons.any(it => it is :recovery(_)) {
        return true
      }
    }
  }

  false
}

test "a fresh driver can deliver any load on time, with no recovery" (luck: Luck, now: u32) {
  expect open_loads(luck, now).filter(load => not can_be_on_time(load)) == []
}

// The usual delays depend only on the time of day, so this has every case at its worst.
test "the tightest load between each two towns, at each hour, can be delivered on time" {
  var tightest = Map<(Place, Place, Int), Load>()
  for id in 1000..300_000 {
    load = generate(Luck { seed: 1 }, id)
    edit held = tightest.get_or_insert(
      (load.pickup.place, load.delivery.place, load.pickup.opens % day),
      load,
    )
    if load.minutes_allowed() < held.minutes_allowed() { held = load }
  }

  expect tightest.size == towns.size * (towns.size - 1) * 24
  for _, load in tightest {
    expect rush_cargo.has(load.cargo) and load.pickup.closes - load.pickup.opens == 4 * hour
  }

  hopeless = tightest.values().filter(load => not can_be_on_time(load))
  expect Set.of(hopeless.map(load => (load.pickup.place, load.delivery.place))).keys() == []
}

// Of two loads with the same time for the whole trip, the one with the shorter pickup is tighter.
fn Load.minutes_allowed(self) -> (Int, Int) {
  (@delivery.closes - @pickup.opens, @pickup.closes - @pickup.opens)
}

test "a load whose pickup has to be put off can be on time, in a year too late for `until`" {
  expect can_be_on_time(generate(Luck { seed: 27266 }, 286_331_149))
}
