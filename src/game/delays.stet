// How long roads and docks take. Trucks in the same place in the same hour meet the same delay.
// Without a Luck, these give the usual time, for a forecast.
import ./atlas { Place, Road }
import ./clock { Minute, hour }
import ./luck { Luck }

// A clear road takes a minute a mile, and this is what traffic adds for a truck that sets out now.
pub fn traffic_minutes(luck: Luck?, road: Road, now: Minute) -> Int {
  // A wreck adds an hour at most to the worst usual traffic.
  claim if road.miles >= 0 { road.miles + result <= slow_minutes(road) + 60 }

  is_near_town = road.from.is_town or road.to.is_town
  usual = road.miles * slowdown_percent(now.floor_div(hour).floor_mod(24), is_near_town) / 100
  known = luck else return usual

  var dice = known.dice(:traffic, [Int(road.from), Int(road.to), now.floor_div(hour)])
  has_wreck = dice.below(800) < road.miles
  usual + if has_wreck { dice.between(10, 60) } else { 0 }
}

// How long a road takes in the worst usual traffic, which is without a wreck.
pub fn slow_minutes(road: Road) -> Int {
  claim if road.miles >= 0 {
    result == road.miles * (if road.from.is_town or road.to.is_town { 150 } else { 105 }) / 100
  }

  road.miles + if road.from.is_town or road.to.is_town { road.miles / 2 } else { road.miles / 20 }
}

// The slow minutes of all the roads on the shortest way to `goal`.
pub fn slow_minutes_between(from: Place, goal: Place) -> Int {
  var place = from, minutes = 0
  while place != goal {
    road = atlas.next_road(place, goal)
    minutes += slow_minutes(road)
    place = road.to
  }

  minutes
}

table slowdown_percent(hour_of_day: Int, is_near_town: Bool) -> Int {
  7..=8 or 16..=17 | true  => 50
  6..=19           | true  => 15
  6..=19           | false => 5
  _                | _     => 0
}

const usual_dock_minutes = 75

// How long it takes to load or unload a truck that's served now.
pub fn dock_minutes(luck: Luck?, place: Place, now: Minute) -> Int {
  known = luck else return usual_dock_minutes
  var dice = known.dice(:dock, [Int(place), now.floor_div(hour)])
  is_backed_up = dice.below(6) == 0
  if is_backed_up { dice.between(120, 240) } else { dice.between(45, 90) }
}
