// What a player comes back to, apart from the logbook.
import ./atlas { Place }
import ./clock { Minute }
import ./freight { Dollars, Load, LoadId }
import ./logbook { Berth }

pub type Reason =
  | delivery(load: Load, arrived: Minute)
  | forfeit(LoadId)
  | fuel(miles: Int)
  | ticket
  | recovery(towed_miles: Int)

// A charge has a negative amount.
pub data Payment { at: Minute, place: Place, reason: Reason, amount: Dollars }

pub data FullLot { place: Place, arrived: Minute, last_space_went: Minute }

// A search for a space in which at least one lot was full, and where it ended. If that's the yard,
// the rig ran out of time on the way.
pub data Night {
  full_lots: List<FullLot>,
  parked: Minute,
  place: Place,
  berth: Berth,
  no_time_to_go_on: Bool = false,  // whether the driver took the ramp with no time left
}
