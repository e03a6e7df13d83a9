// Helpers that the tests of a rig's parts share. Each part's tests are beside it, as parking.tests
// is beside parking.stet.
import ../fixtures { lumber }
import ./clock { day, hour }
import ./forecast { Forecast }

// One rig on its own, with the usual delays. Each lot has one space. If the lot is listed as
// `full`, that space went at `filled_at`.
data Trip {
  rig: Rig = Rig("Mule", 0),
  full: List<Place> = [],
  filled_at: Minute = 0,
  turn: Turn = Turn { now: 0, luck: none, lot: Lot(1) },
}

fn Trip.move_to(edit self, now: Minute) {
  @turn.now = now
  if @rig.log.activity is not :parked(_, :lot) {
    @turn.lot = Lot(1)
    @turn.lot.pass_time(@filled_at)
    if @full.has(@rig.place()) { _ = @turn.lot.admit(:rig) }
  }
}

fn Trip.run_until(edit self, end: Minute) {
  while @rig.next_turn() is some(next) and next.minute <= end {
    @move_to(next.minute)
    @rig.take_turn(edit @turn)
  }

  @move_to(end)
}

fn Trip.order(edit self, steps: [Step], margin: Margin? = none) {
  @rig.set_route(edit @turn, steps, margin)
}

fn Trip.follow(edit self, steps: [Step], margin: Margin? = none) {
  @order(steps, margin)
  @run_until(@turn.now + 100_000)
}

// Books a load from Marrow City to Cinder Bay. Unless it's `due` sooner, there's a week to spare.
fn Trip.book_from_town(
  edit self,
  opens: Minute,
  closes: Minute,
  id: LoadId = 7,
  due: Minute? = none,
) {
  pickup = Window { place: :marrow_city, opens, closes }
  delivery = Window { place: :cinder_bay, opens, closes: due else (closes + 7 * day) }
  @rig.book(lumber(id, pickup, delivery))
}

// These are in the game's second week, which leaves room for the driving that came before.
fn monday(at_hour: Int, minutes: Int = 0) -> Minute { 7 * day + at_hour * hour + minutes }

fn tuesday(at_hour: Int, minutes: Int = 0) -> Minute { monday(at_hour, minutes) + day }

fn wednesday(at_hour: Int, minutes: Int = 0) -> Minute { tuesday(at_hour, minutes) + day }

const haul: List<Step> = [:pick_up(7), :deliver(7)]

const there_and_back: List<Step> = [:go(:port_ansel), :go(:marrow_city)]

const bedtime = Step.rest(Rest { at: :marrow_city, fallbacks: [:big_als, :twin_silos] })

const city_or_silos = Rest { at: :marrow_city, fallbacks: [:twin_silos] }

const loading = Activity.loading(:marrow_city, 7)

// How many minutes of each limit a driver has used.
data Used { today: Int = 9 * hour, shift: Int = 12 * hour, week: Int = 9 * hour }

const short_day = Used { today: 5 * hour, shift: 5 * hour, week: 5 * hour }

type Limit = day | shift | week

// A driver who has `spare` minutes left of this limit, and has used at least `others` of the rest.
fn Limit.leaving(self, spare: Int, others: Used = Used {}) -> Used {
  match self {
    :day => {
      today = 660 - spare
      Used { today, shift: max(others.shift, today), week: max(others.week, today) }
    }
    :shift => Used { ..others, shift: 840 - spare }
    :week => Used { ..others, week: 3600 - spare }
  }
}

// For generated tests: the minutes that are left of a limit, and the minutes since a rig parked.
type Spare = Int where 0 <= it <= 100
type Delay = Int where 0 <= it <= 2100

// A new rig, in the yard at Juniper Junction.
fn fresh_at(now: Minute) -> Trip {
  var trip = Trip { rig: Rig("Mule", now) }
  trip.move_to(now)
  trip
}

// A fresh rig that has booked load 7. Its pickup is 125 minutes away.
fn trip_with_load(opens: Minute = 0, closes: Minute = 5000, due: Minute = 5000) -> Trip {
  var trip = Trip {}
  trip.book_from_town(opens, closes, due: due)
  trip
}

// A rig on its last road, which will have used that much when it arrives.
fn nearing(place: Place, used: Used, arrival: Minute = monday(20)) -> Trip {
  var log = Logbook(:juniper, 0), earlier = used.week - used.today
  for days_ago in reverse 1..earlier.ceil_div(660) + 1 {
    (start, minutes) = (monday(8) - days_ago * day, min(earlier, 660))
    _ = log.begin(road_to(place, minutes), start, start + minutes)
    _ = log.begin(:parked(:juniper, :yard), start + minutes, none)
    earlier -= minutes
  }

  _ = log.begin(:waiting(:juniper, 0), arrival - used.shift, none)
  _ = log.begin(road_to(place, used.today), arrival - used.today, arrival)
  var trip = Trip { rig: Rig { name: "Mule", log } }
  trip.move_to(log.since)
  trip
}

fn road_to(place: Place, minutes: Int) -> Activity {
  :driving(Road { from: :juniper, to: place, miles: minutes }, 0)
}

// A rig on its last road, which will have so many minutes of the day left when it arrives.
fn nearing_with(left: Int, place: Place, arrival: Minute) -> Trip {
  nearing(place, Limit.day.leaving(left, short_day), arrival)
}

// Finishes the rig's last road, and parks in this kind of berth.
fn Trip.pull_in(edit self, berth: Berth) {
  @full = if berth is :ramp { [@rig.place()] } else { [] }
  @run_until(@rig.log.until else panic("it's on the road"))
  if berth is :yard { @rig.park(edit @turn, :yard) }
}

// A rig that parked at Marrow City on Monday at 20:00, with nothing in its records but any ticket.
fn parked_in_town(berth: Berth = :lot, used: Used = Used {}) -> Trip {
  var trip = nearing(:marrow_city, used)
  trip.pull_in(berth)
  trip.turn.entries.clear()
  trip.turn.payments.retain(it => it.reason is not :fuel(_))
  trip
}

// The shift began on Monday at 08:00, and the lots at Marrow City and Twin Silos are full. The rig
// loads in the city until `loaded`, and is then to rest and deliver.
fn rest_after_loading(loaded: Minute, rest: Rest, week: Int = 9 * hour) -> Trip {
  arrival = loaded - 75
  var trip = nearing(:marrow_city, Used { shift: arrival - monday(8), week }, arrival)
  trip.full = [:marrow_city, :twin_silos]
  trip.book_from_town(arrival, arrival)
  trip.order([:pick_up(7), :rest(rest), :deliver(7)])
  trip
}

fn Trip.payments(self) -> List<(Reason, Dollars)> {
  @turn.payments.map(it => (it.reason, it.amount))
}

// When each payment was made and for how much, apart from fuel.
fn Trip.money(self) -> List<(Minute, Dollars)> {
  @turn.payments.filter(it => it.reason is not :fuel(_)).map(it => (it.at, it.amount))
}

// Each finished stay, and its minutes.
fn Trip.stays(self) -> List<(Place, Berth, Int)> {
  @turn.entries.filter_map(entry => {
    :parked(place, berth) = entry.activity else return none
    (place, berth, entry.to - entry.from)
  })
}

fn Trip.only_night(self) -> Night {
  [night] = @turn.nights else panic("there was one night")
  night
}

fn lines_of(expected: Forecast) -> List<Entry> { expected.entries.map(((entry, _)) => entry) }

// The rig stayed where it had parked until `leaves`, in one line, and then worked the dock.
fn Trip.expect_stay(self, berth: Berth, leaves: Minute, work: Activity) {
  expect @turn.entries[..2] == [
    Entry { from: monday(20), to: leaves, activity: :parked(:marrow_city, berth) },
    Entry { from: leaves, to: leaves + 75, activity: work },
  ]
}

// The rig's last line is a stay on the ramp at Marrow City, and it has paid for that alone.
fn Trip.expect_night_on_ramp(edit self, from: Minute, to: Minute) {
  @run_until(to)
  expect @turn.entries.last() == Entry { from, to, activity: :parked(:marrow_city, :ramp) }
  expect @money() == [(from, -250)] and @rig.log.activity is :driving(_, _)
}
