// The parts of replies that several routes send.
import json { Json }
import time { Timestamp }
import ../game/atlas { Place }
import ../game/clock { stamp }
import ../game/freight { Dollars, Load, LoadId, Window }

pub data WindowView { place: Place, opens: Timestamp, closes: Timestamp }

fn WindowView.new(window: Window) -> WindowView {
  WindowView { place: window.place, opens: stamp(window.opens), closes: stamp(window.closes) }
}

pub data LoadView is Json {
  id: LoadId,
  cargo: Text,
  pay: Dollars,
  miles: Int,
  pickup: WindowView,
  delivery: WindowView,
}

pub fn LoadView.new(load: Load) -> LoadView {
  Load { id, cargo, pickup, delivery, pay } = load
  miles = atlas.miles_between(pickup.place, delivery.place)
  LoadView { id, cargo, pay, miles, pickup: WindowView(pickup), delivery: WindowView(delivery) }
}
