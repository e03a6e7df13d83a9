// The orders that a player leaves for their driver.
import time { Timestamp }
import ./atlas { Place }
import ./clock { Minute, hour }

pub type Step = go(Place) | rest(Rest)

pub type RestHours = Int where 1 <= it <= 365 * 24

// The driver tries the lot `at`, and then each fallback in order.
pub data Rest {
  at: Place,
  fallbacks: List<Place> = [],
  hours: RestHours = 10,
  until: Timestamp? = none,
}

// When the rest is over, for a driver who has been resting since `began`.
pub fn Rest.end(self, began: Minute) -> Minute {
  rested = began + @hours * hour
  if @until is some(until) {
    max(rested, clock.minute_of(until.moment().round_up(1m)))
  } else {
    rested
  }
}
