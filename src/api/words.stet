// The game's events, as sentences for the player.
import ../game/logbook { Activity }

fn duration(minutes: Int) -> Text {
  if minutes < 60 { "{minutes} min" } else { "{minutes / 60} h {(minutes % 60).zero_pad(2)} min" }
}

pub fn activity(doing: Activity) -> Text {
  match doing {
    :driving(road, traffic) => {
      delay = if traffic > 0 { ", with {duration(traffic)} of traffic" } else { "" }
      "Driving from {road.from.title} toward {road.to.title}{delay}."
    }
    :waiting(place, _) => "Waiting for the dock at {place.title} to open."
    :loading(place, _) => "Loading at {place.title}."
    :unloading(place, _) => "Unloading at {place.title}."
    :towed(place) => "Out of time, and being recovered to the yard at {place.title}."
    :parked(place, :lot) => "Parked in the lot at {place.title}."
    :parked(place, :ramp) => "Parked on the ramp outside {place.title}."
    :parked(place, :yard) => "Parked in the yard at {place.title}."
  }
}
