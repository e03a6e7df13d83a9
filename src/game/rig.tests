import ../api/words
import ../fixtures { lumber }
import ./clock { day, hour }
import ./forecast { Forecast }

// One rig on its own, with the usual delays. Each lot has one space, or none if it's listed as
// full.
data Trip {
  rig: Rig = Rig("Mule", 0),
  full: List<Place> = [],
  turn: Turn = Turn { now: 0, luck: none, lot: Lot(1) },
}

// A new rig, in the yard at Juniper Junction.
fn fresh_at(now: Minute) -> Trip {
  var trip = Trip { rig: Rig("Mule", now) }
  trip.move_to(now)
  trip
}

fn Trip.move_to(edit self, now: Minute) {
  @turn.now = now
  if @rig.log.activity is not :parked(_, :lot) {
    @turn.lot = Lot(1)
    if @full.has(@rig.place()) { _ = @turn.lot.admit(:rig) }
  }
}

fn Trip.run_until(edit self, end: Minute) {
  while @rig.next_turn() is some((now, _, _, _)) and now <= end {
    @move_to(now)
    @rig.take_turn(edit @turn)
  }

  @move_to(end)
}

fn Trip.order(edit self, steps: [Step], margin: Margin? = none) {
  @rig.set_route(edit @turn, steps, margin)
}

fn Trip.follow(edit self, steps: [Step], margin: Margin? = none) {
  @order(steps, margin)
  @run_until(@turn.now + 100_000)
}

fn Trip.payments(self) -> List<(Reason, Dollars)> {
  @turn.payments.map(it => (it.reason, it.amount))
}

// Each finished stay, and its minutes.
fn Trip.stays(self) -> List<(Place, Berth, Int)> {
  @turn.entries.filter_map(entry => {
    :parked(place, berth) = entry.activity else return none
    (place, berth, entry.to - entry.from)
  })
}

fn Trip.only_night(self) -> Night {
  [night] = @turn.nights else panic("there was one night")
  night
}

fn lines_of(expected: Forecast) -> List<Entry> { expected.entries.map(((entry, _)) => entry) }

test "at the end of its route a rig sleeps in the lot, and then frees the space" {
  var trip = Trip {}
  trip.order([:go(:marrow_city)])
  trip.run_until(724)
  expect trip.turn.lot.rigs == 1
  trip.move_to(725)
  trip.rig.take_turn(edit trip.turn)
  expect trip.turn.lot.rigs == 0 and trip.rig.log.activity == :parked(:marrow_city, :yard)
  expect trip.payments() == [(:fuel(125), -125)]
}

test "if the lot at the end of its route is full, a rig sleeps on the ramp and gets a ticket" {
  var trip = Trip { full: [:marrow_city] }
  trip.follow([:go(:marrow_city)])
  expect trip.stays() == [(:marrow_city, :ramp, 600)]
  expect trip.payments() == [(:fuel(125), -125), (:ticket, -250)]
}

test "a rig that runs out of time stops, pays for one tow, sleeps and goes on" {
  var trip = Trip {}
  trip.follow(there_and_back)
  tow = trip.turn.entries.first_where(it => it.activity is :towed(_)) else panic("it was towed")
  expect tow == Entry { from: 660, to: 771, activity: :towed(:twin_silos) }
  expect trip.payments() == [(:fuel(649), -649), (:recovery(21), -855), (:fuel(35), -35)]
  expect trip.stays() == [(:twin_silos, :yard, 600), (:marrow_city, :lot, 600)]
}

const bedtime = Step.rest(Rest { at: :marrow_city, fallbacks: [:big_als, :twin_silos] })

test "a rig sleeps at its preferred lot if it can, and there's no story to tell" {
  var trip = Trip {}
  trip.follow([bedtime])
  expect trip.stays() == [(:marrow_city, :lot, 600)] and trip.turn.nights.is_empty()
}

test "a rig tries its fallbacks in order, and keeps an account of the night" {
  var trip = Trip { full: [:marrow_city, :big_als] }
  trip.follow([bedtime])
  night = trip.only_night()
  expect night.full_lots.map(it => (it.place, it.arrived)) == [(:marrow_city, 125), (:big_als, 165)]
  expect (night.place, night.berth, night.parked) == (:twin_silos, :lot, 240)
  expect trip.payments() == [(:fuel(240), -240)]
}

test "when all of a rest's lots are full, the rig sleeps on the last one's ramp" {
  var trip = Trip { full: Place.all }
  trip.follow([bedtime])
  expect trip.stays() == [(:twin_silos, :ramp, 600)] and trip.rig.balance == -490
  expect trip.turn.nights[0].full_lots.size == 3
}

test "a fallback that's out of reach ends in a recovery, and one night in the yard" {
  var trip = Trip { full: [:cinder_bay] }
  trip.follow([:rest(Rest { at: :cinder_bay, fallbacks: [:port_ansel] })])
  expect trip.turn.nights.map(it => it.berth) == [:yard]
  expect trip.turn.payments.count(it => it.reason is :recovery(_)) == 1
  expect trip.rig.place() == trip.turn.nights[0].place
}

test "a rest can last until a set time, but holds a space for only 34 hours" {
  var trip = Trip {}
  trip.follow([:rest(Rest { at: :twin_silos, until: clock.stamp(3000) }), :go(:juniper)])
  expect trip.stays()[..2] == [(:twin_silos, :lot, 2040), (:twin_silos, :yard, 870)]
}

test "a parked driver whose shift has run out sleeps on, and isn't towed" {
  var trip = Trip {}
  trip.follow([:rest(Rest { at: :cinder_bay, hours: 9 }), :go(:heron_marsh)])
  expect trip.stays() == [(:cinder_bay, :lot, 600), (:heron_marsh, :lot, 600)]
}

// A fresh rig that has booked load 7. Its pickup is 125 minutes away.
fn trip_with_load(opens: Minute = 0, closes: Minute = 5000, due: Minute = 5000) -> Trip {
  var trip = Trip {}
  trip.book_from_town(opens, closes, due: due)
  trip
}

const haul: List<Step> = [:pick_up(7), :deliver(7)]

const there_and_back: List<Step> = [:go(:port_ansel), :go(:marrow_city)]

// These are in the game's second week, which leaves room for the driving that came before.
fn monday(at_hour: Int, minutes: Int = 0) -> Minute { 7 * day + at_hour * hour + minutes }

fn tuesday(at_hour: Int, minutes: Int = 0) -> Minute { monday(at_hour, minutes) + day }

fn wednesday(at_hour: Int, minutes: Int = 0) -> Minute { tuesday(at_hour, minutes) + day }

fn road_to(place: Place, minutes: Int) -> Activity {
  :driving(Road { from: :juniper, to: place, miles: minutes }, 0)
}

// How many minutes of each limit a driver has used.
data Used { today: Int = 9 * hour, shift: Int = 12 * hour, week: Int = 9 * hour }

const short_day = Used { today: 5 * hour, shift: 5 * hour, week: 5 * hour }

// A rig on its last road, which will have used that much when it arrives.
fn nearing(place: Place, used: Used, arrival: Minute = monday(20)) -> Trip {
  var log = Logbook(:juniper, 0), earlier = used.week - used.today
  for days_ago in reverse 1..earlier.ceil_div(660) + 1 {
    (start, minutes) = (monday(8) - days_ago * day, min(earlier, 660))
    _ = log.begin(road_to(place, minutes), start, start + minutes)
    _ = log.begin(:parked(:juniper, :yard), start + minutes, none)
    earlier -= minutes
  }

  _ = log.begin(:waiting(:juniper, 0), arrival - used.shift, none)
  _ = log.begin(road_to(place, used.today), arrival - used.today, arrival)
  var trip = Trip { rig: Rig { name: "Mule", log } }
  trip.move_to(log.since)
  trip
}

// Finishes that road, and parks in this kind of berth.
fn Trip.pull_in(edit self, berth: Berth) {
  @full = if berth is :ramp { [@rig.place()] } else { [] }
  @run_until(@rig.log.until else panic("it's on the road"))
  if berth is :yard { @rig.park(edit @turn, :yard) }
}

// A rig that parked at Marrow City on Monday at 20:00, with nothing in its records but any ticket.
fn parked_in_town(berth: Berth = :lot, used: Used = Used {}) -> Trip {
  var trip = nearing(:marrow_city, used)
  trip.pull_in(berth)
  trip.turn.entries.clear()
  trip.turn.payments.retain(it => it.reason is not :fuel(_))
  trip
}

// Books a load from Marrow City to Cinder Bay. Unless it's `due` sooner, there's a week to spare.
fn Trip.book_from_town(
  edit self,
  opens: Minute,
  closes: Minute,
  id: LoadId = 7,
  due: Minute? = none,
) {
  pickup = Window { place: :marrow_city, opens, closes }
  delivery = Window { place: :cinder_bay, opens, closes: due else (closes + 7 * day) }
  @rig.book(lumber(id, pickup, delivery))
}

// The rig stayed where it had parked until `leaves`, in one line, and then worked the dock.
fn Trip.expect_stay(self, berth: Berth, leaves: Minute, work: Activity) {
  expect @turn.entries[..2] == [
    Entry { from: monday(20), to: leaves, activity: :parked(:marrow_city, berth) },
    Entry { from: leaves, to: leaves + 75, activity: work },
  ]
}

// When each payment was made and for how much, apart from fuel.
fn Trip.money(self) -> List<(Minute, Dollars)> {
  @turn.payments.filter(it => it.reason is not :fuel(_)).map(it => (it.at, it.amount))
}

const loading = Activity.loading(:marrow_city, 7)

test "with no time left, a step to where the rig is parked waits only in the yard" {
  berth = each(Berth.all)
  step = each(Step.go(:marrow_city), Step.rest(Rest { at: :marrow_city, hours: 1 }))
  var trip = parked_in_town(berth, Limit.shift.leaving(0))
  trip.order([step])
  trip.run_until(monday(21))
  expect trip.rig.route.is_empty() == (berth is not :yard)
  expect trip.rig.log.activity == :parked(:marrow_city, berth) and trip.rig.log.until == tuesday(6)
}

type Limit = day | shift | week

type Spare = Int where 0 <= it <= 100
type Delay = Int where 0 <= it <= 2100

// A driver who has `spare` minutes left of this limit, and has used at least `others` of the rest.
fn Limit.leaving(self, spare: Int, others: Used = Used {}) -> Used {
  match self {
    :day => {
      today = 660 - spare
      Used { today, shift: max(others.shift, today), week: max(others.week, today) }
    }
    :shift => Used { ..others, shift: 840 - spare }
    :week => Used { ..others, week: 3600 - spare }
  }
}

// The shift began on Monday at 08:00, and the lots at Marrow City and Twin Silos are full. The rig
// loads in the city until `loaded`, and is then to rest and deliver.
fn rest_after_loading(loaded: Minute, rest: Rest, week: Int = 9 * hour) -> Trip {
  arrival = loaded - 75
  var trip = nearing(:marrow_city, Used { shift: arrival - monday(8), week }, arrival)
  trip.full = [:marrow_city, :twin_silos]
  trip.book_from_town(arrival, arrival)
  trip.order([:pick_up(7), :rest(rest), :deliver(7)])
  trip
}

const city_or_silos = Rest { at: :marrow_city, fallbacks: [:twin_silos] }

// The rig's last line is a stay on the ramp at Marrow City, and it has paid for that alone.
fn Trip.expect_night_on_ramp(edit self, from: Minute, to: Minute) {
  @run_until(to)
  expect @turn.entries.last() == Entry { from, to, activity: :parked(:marrow_city, :ramp) }
  expect @money() == [(from, -250)] and @rig.log.activity is :driving(_, _)
}

test "a driver with no time left at a full lot takes its ramp, though a fallback remains" {
  var trip = rest_after_loading(monday(22, 15), city_or_silos)
  trip.expect_night_on_ramp(monday(22, 15), tuesday(8, 15))
  night = trip.only_night()
  expect night.full_lots.map(it => it.place) == [:marrow_city] and night.berth == :ramp
  expect words.night(night)
    .ends_with(" With no time to go on, you slept on the ramp and got a ticket.")
}

test "a driver whose week is used up at a full lot stays on its ramp for 34 hours, on one ticket" {
  var trip = rest_after_loading(monday(20), city_or_silos, week: 60 * hour)
  trip.expect_night_on_ramp(monday(20), wednesday(6))
}

test "a driver with no time left at a full lot stays on its ramp until the rest's set time" {
  var trip =
    rest_after_loading(monday(22, 15), Rest { ..city_or_silos, until: clock.stamp(tuesday(13)) })
  trip.expect_night_on_ramp(monday(22, 15), tuesday(13))
}

test "a driver who reaches a full fallback in their last minute takes the whole rest on its ramp" {
  var trip = nearing(:twin_silos, Limit.day.leaving(35))
  trip.full = [:marrow_city, :twin_silos]
  rest = Rest { at: :twin_silos, fallbacks: [:marrow_city, :big_als], hours: 12 }
  trip.order([:rest(rest), :go(:juniper)])
  trip.expect_night_on_ramp(monday(20, 35), tuesday(8, 35))
  night = trip.only_night()
  expect night.full_lots.map(it => it.place) == [:twin_silos, :marrow_city] and night.berth == :ramp
  expect words.night(night).contains("no time to go on")
}

test "a driver with a minute left sets off for the fallback, and is towed back" {
  var trip = rest_after_loading(monday(21, 59), city_or_silos)
  trip.run_until(tuesday(0))
  expect trip.money() == [(monday(22), -755)] and trip.payments().has((:recovery(1), -755))
  expect trip.rig.log.activity == :parked(:marrow_city, :yard)
}

test "a driver who has to go from a dock to their rest with no time left is recovered there" {
  fallbacks: List<Place> = if each(false, true) { [:marrow_city] } else { [] }
  var trip = rest_after_loading(monday(22, 15), Rest { at: :twin_silos, fallbacks })
  trip.run_until(tuesday(0))
  expect trip.money() == [(monday(22, 15), -750)] and trip.turn.nights.is_empty()
  expect trip.rig.log.activity == :parked(:marrow_city, :yard)
}

test "a rig that has worked a town's dock tries the lot when it leaves, and the account says so" {
  var trip = fresh_at(monday(14, 10))
  trip.book_from_town(monday(20), tuesday(0))
  trip.order([:pick_up(7), :rest(Rest { at: :marrow_city })])
  trip.run_until(monday(21, 14))
  expect trip.turn.entries.last()
    == Entry { from: monday(16, 24), to: monday(20), activity: :waiting(:marrow_city, 7) }

  trip.turn.lot.pass_time(monday(19, 5))
  _ = trip.turn.lot.admit(:passing(tuesday(5, 5)))
  trip.turn.now = monday(21, 15)
  trip.rig.take_turn(edit trip.turn)
  night = trip.only_night()
  expect night.full_lots.map(it => it.arrived) == [monday(21, 15)]
  expect words.night(night)
    == "You tried the lot at Marrow City at 21:15, and its last space had gone 2 h 10 min earlier. "
      + "With nowhere left to try, you slept on the ramp and got a ticket."
}

// A rig on its last road, which will have so many minutes of the day left when it arrives.
fn nearing_with(left: Int, place: Place, arrival: Minute) -> Trip {
  nearing(place, Limit.day.leaving(left, short_day), arrival)
}
