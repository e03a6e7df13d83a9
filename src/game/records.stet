// What a player comes back to, apart from the logbook.
import ./atlas { Place }
import ./clock { Minute }
import ./freight { Dollars, Load, LoadId }
import ./logbook { Berth }

pub type Reason =
  | delivery(load: Load, arrived: Minute)
  | forfeit(LoadId)
  | fuel(miles: Int)
  | ticket
  | recovery(towed_miles: Int)

// A charge has a negative amount.
pub data Payment { at: Minute, place: Place, reason: Reason, amount: Dollars }

pub data FullLot { place: Place, arrived: Minute, last_space_went: Minute }

// The time that a driver had left when their margin kept them off a road, and where that road led.
pub data ShortStop { minutes_left: Int, toward: Place }

// A search for a space in which a lot was full or the driver stopped short, and where it ended. If
// that's the yard, the rig ran out of time on the way.
pub data Night {
  full_lots: List<FullLot>,
  parked: Minute,
  place: Place,
  berth: Berth,
  no_time_to_go_on: Bool = false,  // whether the driver took the ramp for want of time
  short_stop: ShortStop? = none,
}
