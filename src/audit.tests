// Checks the records of whole games as an inspector would. The checks are written from NOTES.md's
// rules, and use none of the code that counts hours or spaces.
import ./game/atlas { Place }
import ./game/clock { Minute }
import ./game/crowd
import ./game/logbook { Berth, Entry }
import ./seasons { Career, Season, Style, play_season }

// Checks one rig a minute at a time, and returns the most that it drove in a week.
fn audit_logbook(career: Career) -> Int {
  var minute = career.joined
  var rest = 0
  var today = 0
  var this_week = 0
  var busiest_week = 0
  var tows = List<Int>()
  var shift_began: Int? = none
  for index, entry in career.entries {
    expect entry.from == minute and (entry.to > minute or index == career.entries.size - 1)
    if entry.activity is :towed(_) {
      expect today == 660 or this_week == 3600 or minute - (shift_began else minute) >= 840
      tows.push(minute)
    }

    // Whatever a parked driver leaves for, they have time to drive.
    if rest > 0 and entry.activity is not :parked(_, _) {
      expect today < 660 and this_week < 3600 and minute - (shift_began else minute) < 840
    }

    while minute < entry.to {
      rest = if entry.activity is :parked(_, _) { rest + 1 } else { 0 }
      if rest == 0 and shift_began is none { shift_began = minute }
      if rest == 600 {
        today = 0
        shift_began = none
      }

      if rest == 2040 { this_week = 0 }
      minute += 1
      if entry.activity is :driving(_, _) {
        today += 1
        this_week += 1
        expect today <= 660
          and this_week <= 3600
          and shift_began is some(began)
          and minute - began <= 840
      }
    }

    busiest_week = max(busiest_week, this_week)
  }

  expect career.payments.filter(it => it.reason is :recovery(_)).map(it => it.at) == tows
  expect career.payments.sum(it => it.amount) == career.rig.balance
  busiest_week
}

// A rig gets from place to place only by driving the whole road, or behind a wrecker.
fn audit_movement(entries: [Entry]) {
  for i in 1..entries.size {
    (last, next) = (entries[i - 1], entries[i].activity)
    if last.activity is :driving(road, traffic) and last.to - last.from < road.miles + traffic {
      expect next == :towed(road.from) or next == :towed(road.to)
    } else {
      expect last.activity.place()
        == if next is :driving(onward, _) { onward.from } else { next.place() }
    }
  }
}

// A rig's stays in one kind of berth, including any that its player ended in their first minute.
fn stays(season: Season, career: Career, berth: Berth) -> List<Entry> {
  ended_at_once = season.interruptions
    .filter(it => it.owner == career.owner and it.entry.from == it.entry.to)
    .map(it => it.entry)
  (career.entries.filter(it => it.from < it.to) + ended_at_once).filter(
    it => it.activity == :parked(it.activity.place(), berth)
  )
}

// A rig's try for a space. Within a minute, `rank` is its place in line.
data Arrival { minute: Minute, rank: (Bool, Minute, Text), got_space: Bool }

fn Arrival.new(season: Season, career: Career, minute: Minute, got_space: Bool) -> Arrival {
  was_sent_from_dock = season.interruptions.any(it => {
    it.owner == career.owner and it.entry.to == minute and it.entry.activity is :waiting(_, _)
  })

  last = career.entries.last_where(it => it.from < minute) else panic("it came from somewhere")
  Arrival { minute, rank: (was_sent_from_dock, last.from, career.owner), got_space }
}

// How often a lot turned a rig away, and how often the time that two rigs set out decided which.
data Crowding { refusals: Int = 0, close_finishes: Int = 0 }

// Replays one lot's arrivals in order of time.
fn audit_lot(season: Season, place: Place) -> Crowding {
  var held = List<Entry>(), arrivals = List<Arrival>(), crowding = Crowding {}
  for career in season.careers {
    for stay in stays(season, career, :lot).filter(it => it.activity.place() == place) {
      held.push(stay)
      arrivals.push(Arrival(season, career, stay.from, true))
    }

    for full in career.nights.flat_map(night => night.full_lots.filter(it => it.place == place)) {
      arrivals.push(Arrival(season, career, full.arrived, false))
      crowding.refusals += 1
    }
  }

  late_exits =
    season.interruptions.map(it => it.entry).filter(it => it.activity == :parked(place, :lot))
  var passing = List<Minute>(), parked_passing = List<Minute>()
  for day in 1..=season.state.game().minute / 1440 {
    passing.append(crowd.arrivals(season.state.game().luck, place, day * 1440))
  }

  passing.append(crowd.arrivals(season.state.game().luck, place, 0).filter(it => it > 0))
  for minute in Set.of(passing + arrivals.map(it => it.minute)).keys().sorted() {
    var free = place.spaces
      - parked_passing.count(arrived => minute < arrived + 600)
      - held.count(it => it.from < minute < it.to)
      - late_exits.count(it => it.from < minute and it.to == minute)
    expect free >= 0
    for _ in 0..min(free, passing.count(it => it == minute)) {
      parked_passing.push(minute)
      free -= 1
    }

    line = arrivals.filter(it => it.minute == minute).sorted_by(it => it.rank)
    for ahead, arrival in line { expect arrival.got_space == (ahead < free) }
    if 0 < free < line.size and line[free - 1].rank.1 != line[free].rank.1 {
      crowding.close_finishes += 1
    }
  }

  crowding
}

fn audit(season: Season) {
  for career in season.careers {
    _ = audit_logbook(career)
    audit_movement(career.entries)
  }

  for place in Place.all { _ = audit_lot(season, place) }
}

test "every logbook and every lot passes an audit" (seed: u32) {
  audit(play_season(:long_haul, seed))
}

test "so do they when everyone races for one lot" (seed: u32) { audit(play_season(:rush, seed)) }

test "a season reaches the weekly limit, each way that a full lot can end, and a player who leaves" {
  season = play_season(:long_haul, 7)
  expect season.careers.map(audit_logbook).has(3600)
  expect audit_lot(season, :marrow_city).refusals > 0
  expect Set.of(season.careers.flat_map(it => it.nights.map(night => night.berth))).size == 3
  expect season.careers.size > season.state.rigs.size()
}

test "a rush has rigs that reach the last space in the same minute" {
  expect audit_lot(play_season(:rush, 1), :marrow_city).close_finishes > 0
}

test "a game comes out the same however seldom the server advances it" (style: Style, seed: u32) {
  (often, seldom) = (play_season(style, seed, stride: 7), play_season(style, seed, stride: 600))
  expect often.careers == seldom.careers
}
