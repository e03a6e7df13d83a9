// Checks the records of whole games as an inspector would. The checks are written from the rules in
// README.md and NOTES.md, and use none of the code that counts hours, spaces or money.
import ./api/words
import ./game/atlas { Place, Road }
import ./game/clock { Minute }
import ./game/crowd
import ./game/freight { Load }
import ./game/logbook { Activity, Berth, Entry }
import ./game/records { Night, Reason }
import ./game/route { Margin }
import ./seasons { Booking, Career, Season, Style, play_season }

// Checks one rig a minute at a time, and returns the most that it drove in a week.
fn audit_logbook(career: Career) -> Int {
  var minute = career.joined
  var rest = 0
  var today = 0
  var this_week = 0
  var busiest_week = 0
  var tows = List<Int>()
  var shift_began: Int? = none
  full_lots = career.nights.flat_map(night => night.full_lots)
  for index, entry in career.entries {
    expect entry.from == minute and (entry.to > minute or index == career.entries.size - 1)
    is_out_of_time = today == 660 or this_week == 3600 or minute - (shift_began else minute) >= 840
    if entry.activity is :towed(_) {
      expect is_out_of_time
      tows.push(minute)
    }

    // A driver who finds a lot full with no time left sleeps on its ramp, and the account says why.
    for full in full_lots.filter(it => it.arrived == minute) {
      if is_out_of_time { expect entry.activity == :parked(full.place, :ramp) }
    }

    left =
      max(0, min(min(660 - today, 3600 - this_week), 840 - (minute - (shift_began else minute))))
    for night in career.nights.filter(it => it.parked == minute) {
      audit_night(career, night, left)
      audit_story(career, night)
    }

    audit_margin(career, index, left)

    // Whatever a parked driver leaves for, they have time to drive.
    if rest > 0 and entry.activity is not :parked(_, _) {
      expect today < 660 and this_week < 3600 and minute - (shift_began else minute) < 840
    }

    while minute < entry.to {
      rest = if entry.activity is :parked(_, _) { rest + 1 } else { 0 }
      if rest == 0 and shift_began is none { shift_began = minute }
      if rest == 600 {
        today = 0
        shift_began = none
      }

      if rest == 2040 { this_week = 0 }
      minute += 1
      if entry.activity is :driving(_, _) {
        today += 1
        this_week += 1
        expect today <= 660
          and this_week <= 3600
          and shift_began is some(began)
          and minute - began <= 840
      }
    }

    busiest_week = max(busiest_week, this_week)
  }

  expect career.payments.filter(it => it.reason is :recovery(_)).map(it => it.at) == tows
  expect career.payments.sum(it => it.amount) == career.rig.balance
  busiest_week
}

// The margins that a driver had in some minute. There are two if a route was sent in it.
fn margins_at(career: Career, minute: Minute) -> List<Margin?> {
  earlier: Margin? = if career.margins.last_where(it => it.0 < minute) is some((_, margin)) {
    margin
  } else {
    none
  }

  [earlier] + career.margins.filter(it => it.0 == minute).map(it => it.1)
}

fn slow(road: Road) -> Int {
  road.miles * (if road.from.is_town or road.to.is_town { 150 } else { 105 }) / 100
}

// Checks why an account says that a driver with `left` minutes parked where they did.
fn audit_night(career: Career, night: Night, left: Int) {
  margins = margins_at(career, night.parked).filter_map(it => it)
  if night.short_stop is some(stop) {
    road = atlas.next_road(night.place, stop.toward)
    expect road.to == stop.toward and stop.minutes_left == left
    expect margins.any(margin => left < slow(road) + margin)
    expect night.berth is not :yard and night.no_time_to_go_on == (night.berth is :ramp)
  } else if margins.is_empty() or left == 0 or night.berth is not :ramp {
    expect night.no_time_to_go_on == (left == 0 and night.berth is :ramp)
  }
}

// What a story says of each full lot is borne out by the logbook. The rig was in that place, and it
// "reached" it only if it came off the road in that minute.
fn audit_story(career: Career, night: Night) {
  story = words.night(night)
  for full in night.full_lots {
    last =
      career.entries.last_where(it => it.from < full.arrived) else panic("it came from somewhere")
    expect last.to == full.arrived and last.activity.place() == full.place

    told = "{full.place.title} at {(last.to / 60 % 24).zero_pad(2)}:{(last.to % 60).zero_pad(2)}"
    expect story.contains(told)
    if story.contains("reached {told}") { expect last.activity is :driving(_, _) }
  }
}

fn is_unfinished(entry: Entry) -> Bool {
  entry.activity is :driving(road, traffic) and entry.to - entry.from < road.miles + traffic
}

// Checks that a line which began with `left` minutes is one that the driver's margin allows.
fn audit_margin(career: Career, index: Int, left: Int) {
  entry = career.entries[index]
  is_open = index == career.entries.size - 1
  expect margins_at(career, entry.from).any(given => {
    margin = given else return true
    match entry.activity {
      :driving(road, _) =>
        left >= slow(road) + margin and (margin < 60 or is_open or not is_unfinished(entry))
      :towed(_) => is_unfinished(career.entries[index - 1])
      else => true
    }
  })
}

// A rig gets from place to place only by driving the whole road, or behind a wrecker.
fn audit_movement(entries: [Entry]) {
  for i in 1..entries.size {
    (last, next) = (entries[i - 1], entries[i].activity)
    if last.activity is :driving(road, traffic) and last.to - last.from < road.miles + traffic {
      expect next == :towed(road.from) or next == :towed(road.to)
    } else {
      expect last.activity.place()
        == if next is :driving(onward, _) { onward.from } else { next.place() }
    }
  }
}

// A rig's stays in one kind of berth, including any that its player ended in their first minute.
fn stays(season: Season, career: Career, berth: Berth) -> List<Entry> {
  ended_at_once = season.interruptions
    .filter(it => it.owner == career.owner and it.entry.from == it.entry.to)
    .map(it => it.entry)
  (career.entries.filter(it => it.from < it.to) + ended_at_once).filter(
    it => it.activity == :parked(it.activity.place(), berth)
  )
}

// A rig's try for a space. Within a minute, `rank` is its place in line.
data Arrival { minute: Minute, rank: (Bool, Minute, Int), got_space: Bool }

fn Arrival.new(season: Season, career: Career, minute: Minute, got_space: Bool) -> Arrival {
  was_sent_from_dock = season.interruptions.any(it => {
    it.owner == career.owner and it.entry.to == minute and it.entry.activity is :waiting(_, _)
  })

  last = career.entries.last_where(it => it.from < minute) else panic("it came from somewhere")
  Arrival { minute, rank: (was_sent_from_dock, last.from, career.joined_after), got_space }
}

// How often a lot turned a rig away, and how often the time that two rigs set out decided which.
data Crowding { refusals: Int = 0, close_finishes: Int = 0 }

// Replays one lot's arrivals in order of time.
fn audit_lot(season: Season, place: Place) -> Crowding {
  var held = List<Entry>(), arrivals = List<Arrival>(), crowding = Crowding {}
  for career in season.careers {
    for stay in stays(season, career, :lot).filter(it => it.activity.place() == place) {
      held.push(stay)
      arrivals.push(Arrival(season, career, stay.from, true))
    }

    for full in career.nights.flat_map(night => night.full_lots.filter(it => it.place == place)) {
      arrivals.push(Arrival(season, career, full.arrived, false))
      crowding.refusals += 1
    }
  }

  late_exits =
    season.interruptions.map(it => it.entry).filter(it => it.activity == :parked(place, :lot))
  var passing = List<Minute>(), parked_passing = List<Minute>()
  for day in 1..=season.state.game().minute / 1440 {
    passing.append(crowd.arrivals(season.state.game().luck, place, day * 1440))
  }

  passing.append(crowd.arrivals(season.state.game().luck, place, 0).filter(it => it > 0))
  for minute in Set.of(passing + arrivals.map(it => it.minute)).keys().sorted() {
    var free = place.spaces
      - parked_passing.count(arrived => minute < arrived + 600)
      - held.count(it => it.from < minute < it.to)
      - late_exits.count(it => it.from < minute and it.to == minute)
    expect free >= 0
    for _ in 0..min(free, passing.count(it => it == minute)) {
      parked_passing.push(minute)
      free -= 1
    }

    line = arrivals.filter(it => it.minute == minute).sorted_by(it => it.rank)
    for ahead, arrival in line { expect arrival.got_space == (ahead < free) }
    if 0 < free < line.size and line[free - 1].rank.1 != line[free].rank.1 {
      crowding.close_finishes += 1
    }
  }

  crowding
}

// How far a line of the logbook took the rig under its own power.
fn miles_driven(entry: Entry) -> Int {
  :driving(road, traffic) = entry.activity else return 0
  road.miles * (entry.to - entry.from) / (road.miles + traffic)
}

// The time and the amount of each of some payments.
fn paid(career: Career, is_wanted: fn(Reason) -> Bool) -> List<(Minute, Int)> {
  career.payments.filter(it => is_wanted(it.reason)).map(it => (it.at, it.amount))
}

// Works out what the road should have cost, from the logbook and the prices in README.md.
fn audit_costs(season: Season, career: Career) {
  fuel = paid(career, it => it is :fuel(_))
  var miles = 0, recoveries = List<(Minute, Int)>()
  for index, entry in career.entries {
    if entry.activity is not :driving(_, _) {
      expect fuel.sum(((at, amount)) => if at <= entry.from { amount } else { 0 }) == -miles
    }

    if entry.activity is :towed(_) {
      last = career.entries[index - 1]
      behind = miles_driven(last)
      towed = if last.activity is :driving(road, _) { min(behind, road.miles - behind) } else { 0 }
      recoveries.push((entry.from, -750 - 5 * towed))
    }

    if index < career.entries.size - 1 { miles += miles_driven(entry) }
  }

  expect career.rig.miles == miles and fuel.sum(it => it.1) >= -miles
  expect paid(career, it => it is :recovery(_)) == recoveries
  expect paid(career, it => it is :ticket)
    == stays(season, career, :ramp).map(it => (it.from, -250)).sorted()
}

// Follows one booking to its end, and returns how many payments that accounts for.
fn audit_booking(booking: Booking, career: Career) -> Int {
  Load { id, pickup, delivery, pay, .. } = booking.load
  loadings = career.entries.filter(it => it.activity == :loading(pickup.place, id))
  unloadings = career.entries[..career.entries.size - 1].filter(
    it => it.activity == :unloading(delivery.place, id)
  )
  fees = paid(career, it => it == :forfeit(id))
  earned = paid(career, it => it is :delivery(load, _) and load.id == id)

  // It's picked up once and in time, or it's still waiting, or it costs one fee.
  is_waiting = career.rig.booked.has(booking.load)
  expect loadings.size + fees.size + (if is_waiting { 1 } else { 0 }) == 1
  expect loadings.all(it => max(pickup.opens, booking.at) <= it.from <= pickup.closes)
  for (at, amount) in fees {
    expect amount == -150 and at == (booking.given_up else pickup.closes + 1)
  }

  // Nobody still has a load to give up once its pickup has closed.
  if is_waiting { expect booking.given_up is not none }
  if booking.given_up is some(at) { expect at <= pickup.closes }

  expect unloadings.size <= loadings.size and unloadings.all(it => it.from >= delivery.opens)
  expect earned == unloadings.map(entry => {
    var tenths = 10
    while tenths > 3 and entry.from > delivery.closes + (10 - tenths) * 60 { tenths -= 1 }
    (entry.to, pay * tenths / 10)
  })

  fees.size + earned.size
}

fn audit_loads(season: Season) {
  // A load is booked again only once it has been given up, and never by the same player.
  for index, later in season.bookings {
    for earlier in season.bookings[..index].filter(it => it.load.id == later.load.id) {
      expect earlier.given_up is some(at) and at <= later.at and earlier.owner != later.owner
    }
  }

  for career in season.careers {
    bookings = season.bookings.filter(it => it.owner == career.owner)
    expect bookings.sum(it => audit_booking(it, career))
      == paid(career, it => it is :delivery(_, _) | :forfeit(_)).size
    expect career.rig.deliveries == paid(career, it => it is :delivery(_, _)).size
  }
}

fn audit(season: Season) {
  for career in season.careers {
    _ = audit_logbook(career)
    audit_movement(career.entries)
    audit_costs(season, career)
  }

  audit_loads(season)
  for place in Place.all { _ = audit_lot(season, place) }
}

test "every logbook, lot and payment passes an audit" (seed: u32) {
  audit(play_season(:long_haul, seed))
}

test "a game in which everyone races for one lot passes the audit" (seed: u32) {
  audit(play_season(:rush, seed))
}

test "a game whose routes have margins passes the audit" (seed: u32) {
  audit(play_season(:careful, seed))
}

test "a game whose players leave loads off their routes passes the audit" (seed: u32) {
  audit(play_season(:forgetful, seed))
}

test "a forgetful season has loads that are dropped on the road, at a dock, in a tow and parked" {
  season = play_season(:forgetful, 2)
  var doing = List<Activity>()
  for career in season.careers {
    for booking in season.bookings.filter(it => it.owner == career.owner and it.given_up is none) {
      for (at, _) in paid(career, it => it == :forfeit(booking.load.id)) {
        doing.extend(career.entries.filter(it => it.from < at < it.to).map(it => it.activity))
      }
    }
  }

  expect doing.any(it => it is :driving(_, _)) and doing.any(it => it is :towed(_))
  expect doing.any(it => it is :loading(_, _) | :unloading(_, _))
  expect Berth.all.all(berth => doing.any(it => it == :parked(it.place(), berth)))
}

test "a careful season has stops short in lots and on ramps, and searches that lack time" {
  nights = play_season(:careful, 1).careers.flat_map(it => it.nights)
  expect Set.of(nights.filter(it => it.short_stop is not none).map(it => it.berth)).size == 2
  expect nights.any(it => it.short_stop is none and it.no_time_to_go_on)
}

test "a season reaches the weekly limit, each way that a full lot can end, and a player who leaves" {
  season = play_season(:long_haul, 7)
  expect season.careers.map(audit_logbook).has(3600)
  expect audit_lot(season, :marrow_city).refusals > 0
  expect Set.of(season.careers.flat_map(it => it.nights.map(night => night.berth))).size == 3
  expect season.careers.size > season.state.rigs.size()
}

test "a season has loads that are canceled, booked again, missed, and delivered on time and late" {
  season = play_season(:long_haul, 5)
  ids = season.bookings.map(it => it.load.id)
  expect Set.of(ids).size < ids.size

  payments = season.careers.flat_map(it => it.payments)
  expect payments.count(it => it.reason is :forfeit(_))
    > season.bookings.count(it => it.given_up is not none)
  expect payments.any(it => it.reason is :delivery(load, _) and it.amount == load.pay)
  expect payments.any(it => it.reason is :delivery(load, _) and it.amount < load.pay)
}

test "a rush has rigs that reach the last space in the same minute" {
  expect audit_lot(play_season(:rush, 1), :marrow_city).close_finishes > 0
}

test "a game comes out the same however seldom the server advances it" (style: Style, seed: u32) {
  (often, seldom) = (play_season(style, seed, stride: 7), play_season(style, seed, stride: 600))
  expect often.careers == seldom.careers
}
