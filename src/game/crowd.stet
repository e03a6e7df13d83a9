// The passing trucks that compete with the players for spaces. They pull in between 16:00 and
// 01:00, mostly in the middle of that, and sleep for ten hours. So they've all gone by noon, and a
// lot that nobody has visited for a while only has to replay the latest night.
import ./atlas { Place }
import ./clock { Minute, day, hour }
import ./lot { Lot }
import ./luck { Luck }

const stay = 10 * hour

// When each one arrives, in order, from the last noon to the next.
pub fn arrivals(luck: Luck, place: Place, now: Minute) -> List<Minute> {
  night = (now - 12 * hour).floor_div(day)
  var dice = luck.dice(:crowd, [Int(place), night])
  count = max(place.crowd + dice.between(-2, 2), 0)
  dusk = night * day + 16 * hour
  List.filled_by(count, _ => dusk + dice.between(0, 270) + dice.between(0, 270)).sorted()
}

// Brings a lot up to `now`. The passing trucks of that minute are ahead of its rigs.
pub fn catch_up(edit lot: Lot, luck: Luck, place: Place, now: Minute) {
  known_until = lot.now
  for arrival in arrivals(luck, place, now) {
    if known_until < arrival <= now {
      lot.pass_time(arrival)
      _ = lot.admit(:passing(arrival + stay))
    }
  }

  lot.pass_time(now)
}
