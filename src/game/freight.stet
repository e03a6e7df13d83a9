// The loads. One is posted every quarter of an hour, and its id says which quarter, so the board
// is worked out from the time and needn't be stored.
import ./atlas { Place }
import ./clock { Minute, day, hour }
import ./luck { Luck }

pub type LoadId = Int
pub type Dollars = Int

// A truck is on time if it reaches the dock by `closes`, and isn't served before `opens`.
pub data Window { place: Place, opens: Minute, closes: Minute }

pub data Load { id: LoadId, cargo: Text, pickup: Window, delivery: Window, pay: Dollars }

const posting_gap = 15
const towns: List<Place> = Place.all.filter(place => place.is_town)

// Rush cargo pays a third more, and may leave no time for a night's sleep.
const rush_cargo: List<Text> = [
  "strawberries",
  "live bees",
  "cut flowers",
  "oysters",
  "a rock band's stage",
  "ballot papers",
]

const plain_cargo: List<Text> = [
  "lumber", "canned peaches", "tractor tires", "paper towels", "roof shingles", "dog food",
  "church pews", "steel coils", "garden gnomes", "mattresses", "road salt", "carousel horses",
]

fn generate(luck: Luck, id: LoadId) -> Load {
  var dice = luck.dice(:load, [id])
  [from, to] = dice.sample(towns, 2) else panic("there are at least two towns")
  miles = atlas.miles_between(from, to)
  is_rush = dice.below(4) == 0
  cargo = dice.choice(if is_rush { rush_cargo } else { plain_cargo }) else panic("there is cargo")

  opens = (id * posting_gap).round_up(hour) + dice.between(1, 12) * hour
  pickup = Window { place: from, opens, closes: opens + dice.between(4, 10) * hour }

  trip = (miles + miles / 4 + 2 * hour).round_up(hour)
  (delay, slack) = if is_rush { (0, 0) } else { (dice.between(0, 12), dice.between(10, 16)) }

  // No shift is long enough for this trip, so even a rush load has to allow for a sleep.
  needs_a_day = (from, to) is (:port_ansel, :cinder_bay) | (:cinder_bay, :port_ansel)
  usual_close = pickup.closes + trip + slack * hour
  delivery = Window {
    place: to,
    opens: opens + miles.round_up(hour) + delay * hour,
    closes: if needs_a_day { max(usual_close, opens + day) } else { usual_close },
  }

  rate = 200 + miles * dice.between(220, 320) / 100
  Load {
    id,
    cargo,
    pickup,
    delivery,
    pay: (if is_rush { rate * 4 / 3 } else { rate }).round_up(10),
  }
}

// No load with a lower id can still be picked up.
pub fn oldest_open_id(now: Minute) -> LoadId { (now - day).floor_div(posting_gap) }

// The loads that have been posted and can still be picked up, booked or not, oldest first.
pub fn open_loads(luck: Luck, now: Minute) -> List<Load> {
  var loads = List<Load>()
  for id in oldest_open_id(now)..=now.floor_div(posting_gap) {
    load = generate(luck, id)
    if now <= load.pickup.closes { loads.push(load) }
  }

  loads
}

// Each hour late, or part of one, costs a tenth of the pay, down to three tenths of it.
pub fn Load.pay_on_arrival(self, arrived: Minute) -> Dollars {
  claim if arrived <= @delivery.closes { result == @pay }
  claim if @pay >= 0 { @pay * 3 / 10 <= result <= @pay }
  claim every hours in 1..=7 {
    if (hours - 1) * 60 < arrived - @delivery.closes <= hours * 60 {
      result == @pay * (10 - hours) / 10
    }
  }

  claim if arrived - @delivery.closes > 7 * 60 { result == @pay * 3 / 10 }

  hours_late = max(arrived - @delivery.closes, 0).ceil_div(hour)
  @pay * max(10 - hours_late, 3) / 10
}
