// The parts of replies that several routes send.
import json { Json }
import time { Timestamp }
import ../game/atlas { Place }
import ../game/clock { stamp }
import ../game/freight { Dollars, Load, LoadId, Window }
import ../game/hours { Duty, Hours }
import ../game/logbook { Entry }
import ../game/records { Payment }
import ./words

pub data WindowView { place: Place, opens: Timestamp, closes: Timestamp }

fn WindowView.new(window: Window) -> WindowView {
  WindowView { place: window.place, opens: stamp(window.opens), closes: stamp(window.closes) }
}

pub data LoadView is Json {
  id: LoadId,
  cargo: Text,
  pay: Dollars,
  miles: Int,
  pickup: WindowView,
  delivery: WindowView,
}

pub fn LoadView.new(load: Load) -> LoadView {
  Load { id, cargo, pickup, delivery, pay } = load
  miles = atlas.miles_between(pickup.place, delivery.place)
  LoadView { id, cargo, pay, miles, pickup: WindowView(pickup), delivery: WindowView(delivery) }
}

pub data EntryView is Json {
  from: Timestamp,
  to: Timestamp,
  minutes: Int,
  duty: Duty,
  place: Place,
  remark: Text,
}

pub fn EntryView.new(entry: Entry) -> EntryView {
  Entry { from, to, activity } = entry
  EntryView {
    from: stamp(from),
    to: stamp(to),
    minutes: to - from,
    duty: activity.duty(),
    place: activity.place(),
    remark: words.activity(activity),
  }
}

// `to_drive` is the least of the other three.
pub data MinutesLeft { to_drive: Int, today: Int, in_shift: Int, this_week: Int }

pub fn MinutesLeft.new(hours: Hours) -> MinutesLeft {
  MinutesLeft {
    to_drive: hours.driving_left(),
    today: hours.left_today(),
    in_shift: hours.left_in_shift(),
    this_week: hours.left_this_week(),
  }
}

pub type PaymentKind = delivery | forfeit | fuel | ticket | recovery

pub data PaymentView { at: Timestamp, kind: PaymentKind, amount: Dollars, remark: Text }

pub fn PaymentView.new(payment: Payment) -> PaymentView {
  kind: PaymentKind = match payment.reason {
    :delivery(_, _) => :delivery
    :forfeit(_) => :forfeit
    :fuel(_) => :fuel
    :ticket => :ticket
    :recovery(_) => :recovery
  }

  PaymentView {
    at: stamp(payment.at),
    kind,
    amount: payment.amount,
    remark: words.payment(payment),
  }
}
