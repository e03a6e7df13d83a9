// What a player comes back to, apart from the logbook.
import ./atlas { Place }
import ./clock { Minute }
import ./freight { Dollars }

pub type Reason = fuel(miles: Int) | ticket | recovery(towed_miles: Int)

// A charge has a negative amount.
pub data Payment { at: Minute, place: Place, reason: Reason, amount: Dollars }
