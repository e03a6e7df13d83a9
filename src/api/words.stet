// The game's events, as sentences for the player.
import ../game/clock { Minute, day, hour }
import ../game/logbook { Activity }
import ../game/records { FullLot, Night, Payment, ShortStop }

fn duration(minutes: Int) -> Text {
  if minutes < 60 { "{minutes} min" } else { "{minutes / 60} h {(minutes % 60).zero_pad(2)} min" }
}

fn time_of_day(at: Minute) -> Text { "{(at % day / hour).zero_pad(2)}:{(at % hour).zero_pad(2)}" }

pub fn activity(doing: Activity) -> Text {
  match doing {
    :driving(road, traffic) => {
      delay = if traffic > 0 { ", with {duration(traffic)} of traffic" } else { "" }
      "Driving from {road.from.title} toward {road.to.title}{delay}."
    }
    :waiting(place, _) => "Waiting for the dock at {place.title} to open."
    :loading(place, _) => "Loading at {place.title}."
    :unloading(place, _) => "Unloading at {place.title}."
    :towed(place) => "Out of time, and being recovered to the yard at {place.title}."
    :parked(place, :lot) => "Parked in the lot at {place.title}."
    :parked(place, :ramp) => "Parked on the ramp outside {place.title}."
    :parked(place, :yard) => "Parked in the yard at {place.title}."
  }
}

pub fn payment(paid: Payment) -> Text {
  place = paid.place.title
  match paid.reason {
    :delivery(load, arrived) => {
      minutes_late = arrived - load.delivery.closes
      timing = if minutes_late > 0 { "{duration(minutes_late)} late" } else { "on time" }
      "Delivered {load.cargo} from {load.pickup.place.title} to {place}, {timing}."
    }
    :forfeit(id) => "Fee for not picking up load {id}."
    :fuel(miles) => "Fuel for {miles.with_noun("mile", "miles")}."
    :ticket => "Ticket for parking on the ramp outside {place}."
    :recovery(0) => "Recovery at {place}."
    :recovery(miles) => "Recovery, with a {miles}-mile tow to {place}."
  }
}

pub fn night(account: Night) -> Text {
  (place, time) = (account.place.title, time_of_day(account.parked))
  ending = match account.berth {
    :lot => "At {time} you found a space at {place}."
    :ramp if account.no_time_to_go_on =>
      "With no time to go on, you slept on the ramp and got a ticket."
    :ramp => "With nowhere left to try, you slept on the ramp and got a ticket."
    :yard =>
      "Your time ran out before you found a space, and at {time} a wrecker left you at {place}."
  }

  var sentences = account.full_lots.map(full_lot)
  if account.short_stop is some(stop) { sentences.push(short_stop(stop)) }
  sentences.push(ending)
  sentences.join(" ")
}

fn short_stop(stop: ShortStop) -> Text {
  (left, next) = (duration(stop.minutes_left), stop.toward.title)
  "You stopped short with {left} left to drive, too little to risk the road to {next}."
}

fn full_lot(full: FullLot) -> Text {
  attempt = "You tried the lot at {full.place.title} at {time_of_day(full.arrived)}"
  missed_by = full.arrived - full.last_space_went
  if missed_by == 0 {
    return "{attempt}, and watched the truck ahead take the last space."
  }

  "{attempt}, and its last space had gone {duration(missed_by)} earlier."
}
