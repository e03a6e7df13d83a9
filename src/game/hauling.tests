import ../fixtures { lumber }
import ./forecast { Forecast }

test "a load pays in full if the rig reaches each dock in its window's last minute" {
  var trip = trip_with_load(closes: 125, due: 452)
  trip.follow(haul)
  expect trip.rig.balance == 1000 - 370 and trip.rig.deliveries == 1
  expect trip.rig.trailer is none and trip.rig.booked.is_empty()
}

test "a late delivery pays less" {
  var trip = trip_with_load(due: 451)
  trip.follow(haul)
  expect trip.rig.balance == 900 - 370
}

test "waiting at a dock is work, and can use up the shift" {
  var trip = trip_with_load(opens: 800)
  trip.follow(haul)
  expect trip.turn.entries.has(Entry { from: 125, to: 800, activity: :waiting(:marrow_city, 7) })
  expect trip.payments().has((:recovery(0), -750)) and trip.rig.balance == 1000 - 370 - 750
}

test "a load that's being unloaded can't be delivered again" {
  var trip = trip_with_load()
  trip.order(haul)
  trip.run_until(460)
  expect trip.order([:deliver(7)]) fails route.BadStep { step: 1, fault: :not_in_trailer }
  trip.follow([])
  expect trip.rig.balance == 1000 - 370
}

// Puts load 7 in the trailer, to be delivered at Marrow City.
fn Trip.carry_to_town(edit self, opens: Minute, closes: Minute) {
  pickup = Window { place: :cinder_bay, opens: 0, closes: 0 }
  @rig.trailer = lumber(7, pickup, Window { place: :marrow_city, opens, closes })
}

const unloading = Activity.unloading(:marrow_city, 7)

test "a driver who drives into town with no time left still works the dock" {
  var trip = nearing(:marrow_city, Limit.day.leaving(0))
  trip.carry_to_town(monday(12), monday(23))
  trip.follow([:deliver(7)])
  expect trip.turn.entries[1] == Entry { from: monday(20), to: monday(21, 15), activity: unloading }
  expect trip.money() == [(monday(21, 15), 1000)]
}

test "a rig that's parked in town stays there until its dock opens" {
  var trip = trip_with_load(opens: 800)
  trip.follow([:rest(Rest { at: :marrow_city }), :pick_up(7), :deliver(7)])
  expect trip.stays()[0] == (:marrow_city, :lot, 675) and trip.rig.balance == 1000 - 370
}

test "a rested driver stays parked until the window opens" {
  var trip = parked_in_town()
  trip.book_from_town(tuesday(7), tuesday(12))
  trip.follow(haul)
  trip.expect_stay(:lot, tuesday(7), loading)
}

test "a parked driver whose shift has run out finishes their rest before they load" {
  berth = each(Berth.all)
  var trip = parked_in_town(berth)
  trip.book_from_town(tuesday(1), tuesday(8))
  trip.order(haul)
  trip.run_until(tuesday(7, 15))
  trip.expect_stay(berth, tuesday(6), loading)
  expect trip.rig.log.activity is :driving(_, _) and trip.rig.log.hours_before.driving_left() == 660
  expect trip.payments() == if berth is :ramp { [(:ticket, -250)] } else { [] }
}

test "a pickup that closes in the minute that a parked driver's rest ends is made" {
  var trip = parked_in_town()
  trip.book_from_town(tuesday(1), tuesday(6))
  trip.follow(haul)
  trip.expect_stay(:lot, tuesday(6), loading)
}

test "a pickup that closes before a parked driver has time is missed, and they sleep on" {
  var trip = parked_in_town()
  trip.book_from_town(tuesday(1), tuesday(5))
  trip.follow(haul)
  expect trip.stays() == [(:marrow_city, :lot, 600)] and trip.turn.entries.size == 1
  expect trip.money() == [(tuesday(5, 1), -150)] and trip.payments() == [(:forfeit(7), -150)]
  expect trip.rig.route.is_empty() and trip.rig.booked.is_empty()
}

test "a parked driver sleeps on if the window opens in the minute that their shift ends" {
  var trip = parked_in_town()
  trip.book_from_town(monday(22), tuesday(7))
  trip.follow(haul)
  trip.expect_stay(:lot, tuesday(6), loading)
}

test "a parked driver with any time left goes to the dock, and is recovered from it" {
  opens = each(monday(21), monday(21, 59))
  var trip = parked_in_town()
  trip.book_from_town(opens, tuesday(7))
  trip.follow(haul)
  trip.expect_stay(:lot, opens, loading)
  expect trip.money()[0] == (opens + 75, -750)
}

test "a delivery waits for the driver's rest, and pays less if that makes it late" {
  var trip = parked_in_town()
  trip.carry_to_town(monday(23), tuesday(4))
  trip.follow([:deliver(7)])
  trip.expect_stay(:lot, tuesday(6), unloading)
  expect trip.money() == [(tuesday(7, 15), 800)]
}

test "a driver who has used up the week keeps their space for all 34 hours" {
  var trip = parked_in_town(used: Limit.week.leaving(0))
  trip.carry_to_town(monday(23), wednesday(8))
  trip.follow([:deliver(7)])
  trip.expect_stay(:lot, wednesday(6), unloading)
  expect trip.money() == [(wednesday(7, 15), 1000)]
}

test "the forecast shows a driver with a minute left sleeping ten hours before a later pickup" {
  var trip = parked_in_town(used: Limit.shift.leaving(1))
  trip.book_from_town(tuesday(5, 21), tuesday(12))
  expected = Forecast(trip.rig, haul, monday(20))
  expect expected.entries[..2].map(((entry, left)) => (entry.to, left.driving_left()))
    == [(tuesday(6), 660), (tuesday(7, 15), 660)]
  expect not expected.payments.any(it => it.reason is :recovery(_))
}

// A rig that's parked in its dock's town, with `spare` minutes left of one limit. Its orders come,
// and its window opens, so many minutes after it parks. The window then stays `open_for` a while.
data Layover {
  berth: Berth,
  limit: Limit,
  spare: Spare,
  is_pickup: Bool,
  ordered: Delay,
  opens: Delay,
  open_for: Delay,
}

// The minutes from parking until the window is open and the driver has time, by README.md's rules.
fn Layover.wait(self) -> Int {
  used = @limit.leaving(@spare)
  var rested = max(@ordered, @opens)
  while (rested < 600 and (used.today == 660 or used.shift + rested >= 840))
      or (rested < 2040 and used.week == 3600) {
    rested += 1
  }

  rested
}

fn Layover.check(self) {
  var trip = parked_in_town(@berth, @limit.leaving(@spare))
  (opens, closes) = (monday(20, @opens), monday(20, max(@ordered, @opens) + @open_for))
  if @is_pickup { trip.book_from_town(opens, closes) } else { trip.carry_to_town(opens, closes) }
  trip.order([:rest(Rest { at: :marrow_city, hours: 48 })])
  trip.run_until(monday(20, @ordered))

  steps: List<Step> = if @is_pickup { haul } else { [:deliver(7)] }
  (expected, paid_before) = (Forecast(trip.rig, steps, trip.turn.now), trip.turn.payments.size)
  written_before = trip.turn.entries.size
  trip.follow(steps)

  // They rest without a break or a charge, and in their own berth for as long as anyone may. If
  // they miss the pickup, their route ends then, and they stay for just the rest of the night.
  is_missed = @is_pickup and monday(20, @wait()) > closes
  leaves = if is_missed { closes + 1 } else { monday(20, @wait()) }
  held = if is_missed { max(leaves - monday(20), 600) } else { min(@wait(), 2040) }
  if held > 0 {
    first = trip.turn.entries.first() else trip.rig.log.open_entry(trip.turn.now)
    expect first.activity == :parked(:marrow_city, @berth) and first.to >= monday(20, held)
  }

  expect trip.money().filter(((at, _)) => at < leaves or at == monday(20))
    == if @berth is :ramp { [(monday(20), -250)] } else { [] }

  first_work = trip.turn.entries.first_where(it => it.activity is not :parked(_, _))
  if is_missed {
    expect first_work is none and trip.money().last() == (leaves, -150)
  } else {
    activity = if @is_pickup { loading } else { unloading }
    expect first_work == Entry { from: leaves, to: leaves + 75, activity }
  }

  // The forecast can't know that the lot is full, which matters again only after the dock.
  expect lines_of(expected).filter(it => it.from <= leaves)
    == trip.turn.entries[written_before..].filter(it => it.from <= leaves)
  expect expected.payments
    == trip.turn.payments[paid_before..].filter(it => it.reason is not :ticket)
}

test "a parked driver leaves for the dock as soon as it's open and they have time" (stop: Layover) {
  stop.check()
}

test "at each limit's edge and in each berth, a driver leaves for a dock as soon as they may" {
  Layover {
    berth: each(Berth.all),
    limit: each(Limit.all),
    spare: each(0, 1),
    is_pickup: each(true, false),
    ordered: 0,
    opens: each(0, 1, 599, 600, 2039, 2040, 2041),
    open_for: each(0, 2100),
  }.check()
}
