// The orders that a player leaves for their driver.
import ./atlas { Place }

pub type Step = go(Place)
