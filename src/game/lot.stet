// A parking lot. Its time only moves forward, and it answers each truck at the minute that it
// arrives, so spaces go out in order of arrival.
import server/store
import ./clock { Minute }

pub type Truck = rig | passing(leaves: Minute)

pub type Lot {
  pub readonly spaces: Size,
  pub readonly now: Minute,
  pub readonly rigs: Size = 0,
  pub readonly passing: List<Minute> = [],  // when each passing truck will leave
  pub readonly last_taken: Minute? = none,
}
  claim @rigs + @passing.size <= @spaces
  claim every method { @now >= old @now and @spaces == old @spaces }

pub Lot is store.Row

pub fn Lot.new(spaces: Size) -> Lot { Lot { spaces, now: 0 } }

pub fn Lot.free_spaces(self) -> Int { @spaces - @rigs - @passing.size }

pub fn Lot.pass_time(edit self, now: Minute) {
  require now >= @now

  // Nobody loses a space before they're ready to go, or holds one afterward.
  claim @rigs == old @rigs and @passing == (old @passing).filter(leaves => leaves > now)

  @passing.retain(leaves => leaves > now)
  @now = now
}

// Returns whether the truck got a space.
pub fn Lot.admit(edit self, truck: Truck) -> Bool {
  // No space is kept back for a later truck, whoever is asking.
  claim result == (old @rigs + (old @passing).size < @spaces)

  // An arrival takes one space or none, and never someone else's.
  claim @rigs + @passing.size == old @rigs + (old @passing).size + if result { 1 } else { 0 }
  claim @rigs >= old @rigs and @passing[..(old @passing).size] == old @passing

  if @free_spaces() == 0 { return false }
  match truck {
    :rig => @rigs += 1
    :passing(leaves) => @passing.push(leaves)
  }

  @last_taken = @now
  true
}

pub fn Lot.release_rig(edit self) {
  require @rigs > 0

  @rigs -= 1
}
