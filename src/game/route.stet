// The orders that a player leaves for their driver.
import json { Json }
import time { Timestamp }
import ./atlas { Place }
import ./clock { Minute, hour }
import ./freight { LoadId }

pub type Step = go(Place) | pick_up(LoadId) | deliver(LoadId) | rest(Rest)
pub Step is Json

// The minutes that a driver keeps in hand, beyond those that a road may need.
pub type Margin = Int where 0 <= it <= 180

const longest_rest_hours = 365 * 24

pub type RestHours = Int where 1 <= it <= longest_rest_hours

// The driver tries the lot `at`, and then in order each fallback that they have time for.
pub data Rest {
  at: Place,
  fallbacks: List<Place> = [],
  hours: RestHours = 10,
  until: Timestamp? = none,
}

// The same rest at one of its fallbacks, with those that follow it.
pub fn Rest.from_fallback(self, index: Size) -> Rest {
  Rest { ..self, at: @fallbacks[index], fallbacks: @fallbacks[index + 1..] }
}

// The same rest from one of the lots that it names, or none if it doesn't name this one.
pub fn Rest.from_lot(self, place: Place) -> Rest? {
  if @fallbacks.find(place) is some(index) { return @from_fallback(index) }
  if @at == place { self } else { none }
}

// The same rest at the place where the driver has had to stop.
pub fn Rest.only_at(self, place: Place) -> Rest { Rest { ..self, at: place, fallbacks: [] } }

// When the rest is over, for a driver who has been resting since `began`.
pub fn Rest.end(self, began: Minute) -> Minute {
  rested = began + @hours * hour
  if @until is some(until) {
    max(rested, clock.minute_of(until.moment().round_up(1m)))
  } else {
    rested
  }
}

pub type Fault = not_booked | trailer_full | not_in_trailer | repeated_lot | too_far_off

// `step` counts from 1.
pub data BadStep { step: Int, fault: Fault }

// Fails unless a rig with these loads could take the steps in order. It doesn't look at windows or
// hours, since a player is free to gamble on those.
pub fn validate(steps: [Step], booked: [LoadId], in_trailer: LoadId?, now: Minute) {
  var waiting = Set.of(booked), trailer = in_trailer
  for index, step in steps {
    fault: Fault? = match step {
      :pick_up(id) if not waiting.has(id) => :not_booked
      :pick_up(_) if trailer is not none => :trailer_full
      :deliver(id) if trailer != id => :not_in_trailer
      :rest(rest) => rest.fault(now)
      :go(_) | :pick_up(_) | :deliver(_) => none
    }

    if fault is some(found) { fail BadStep { step: index + 1, fault: found } }
    if step is :deliver(_) { trailer = none }
    if step is :pick_up(id) {
      waiting.swap_remove(id)
      trailer = id
    }
  }
}

fn Rest.fault(self, now: Minute) -> Fault? {
  if @fallbacks.has(@at) or Set.of(@fallbacks).size < @fallbacks.size { return :repeated_lot }
  if @end(now) > now + longest_rest_hours * hour { :too_far_off } else { none }
}
