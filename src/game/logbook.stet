// The open page of a driver's logbook: what they're doing, since when, and the hours that they had
// when they began. It's the only way for a rig's time to pass, so it's what enforces the limits.
import server/store
import ./atlas { Place, Road }
import ./clock { Minute }
import ./freight { LoadId }
import ./hours { Duty, Hours }

// Where a rig is parked. The yard is free and never full, but a driver can't choose it.
pub type Berth = lot | ramp | yard

pub type Activity =
  | driving(road: Road, traffic_minutes: Int)
  | waiting(Place, LoadId)
  | loading(Place, LoadId)
  | unloading(Place, LoadId)
  | towed(to: Place)
  | parked(Place, Berth)

pub fn Activity.duty(self) -> Duty {
  claim (result is :driving) == (self is :driving(_, _))
  claim (result is :resting) == (self is :parked(_, _))

  match self {
    :driving(_, _) => :driving
    :waiting(_, _) | :loading(_, _) | :unloading(_, _) | :towed(_) => :working
    :parked(_, _) => :resting
  }
}

// Where the rig is, or where it's headed if it's moving.
pub fn Activity.place(self) -> Place {
  match self {
    :driving(road, _) => road.to
    :waiting(place, _) | :loading(place, _) | :unloading(place, _) => place
    :towed(place) | :parked(place, _) => place
  }
}

// A finished line of the logbook. It includes the minute `from`, and not the minute `to`.
pub data Entry { from: Minute, to: Minute, activity: Activity }

pub type Logbook {
  pub readonly activity: Activity,
  pub readonly since: Minute,
  pub readonly until: Minute?,  // It's none while the rig has nothing to do.
  pub readonly hours_before: Hours,
}
  // A drive always has an end, which is inside every limit.
  claim if @activity is :driving(_, _) {
    @until is some(end)
      and @hours_before.driven_today + end - @since <= 660
      and @hours_before.shift + end - @since <= 840
      and @hours_before.driven_this_week + end - @since <= 3600
  }

pub Logbook is store.Row

pub fn Logbook.new(place: Place, now: Minute) -> Logbook {
  Logbook { activity: :parked(place, :yard), since: now, until: none, hours_before: Hours() }
}

pub fn Logbook.hours_at(self, now: Minute) -> Hours {
  require @since <= now <= (@until else now)

  // Each minute of the open line counts as what it is.
  claim if @activity is :driving(_, _) {
    result.driven_today == @hours_before.driven_today + now - @since
      and result.driven_this_week == @hours_before.driven_this_week + now - @since
  }

  claim if @activity is not :parked(_, _) and now > @since {
    result.shift == @hours_before.shift + now - @since and result.rested == 0
  }

  // A shift that has begun runs on through a short rest.
  claim if @hours_before.shift > 0 and @hours_before.rested + now - @since < 600 {
    result.shift == @hours_before.shift + now - @since
  }

  claim if result.driven_today < @hours_before.driven_today or result.shift < @hours_before.shift {
    @activity is :parked(_, _) and @hours_before.rested + now - @since >= 600
  }

  claim if result.driven_this_week < @hours_before.driven_this_week {
    @activity is :parked(_, _) and @hours_before.rested + now - @since >= 2040
  }

  @hours_before.after(@activity.duty(), now - @since)
}

// The line that's still being written, as far as it has got.
pub fn Logbook.open_entry(self, now: Minute) -> Entry {
  Entry { from: @since, to: now, activity: @activity }
}

pub spec fn Logbook.covers(self, now: Minute) -> Bool { @since <= now <= (@until else now) }

pub spec fn Logbook.is_out_of_time(self, now: Minute) -> Bool {
  @covers(now) and @hours_at(now).driving_left() == 0
}

pub spec fn Logbook.is_parked_out_of_time(self, now: Minute) -> Bool {
  @activity is :parked(_, _) and @is_out_of_time(now)
}

// Turns to an activity, and returns the line that this finishes, if any. If it's the activity
// that's already open, only its end changes. A drive is cut short where the driver's time runs out.
pub fn Logbook.begin(edit self, activity: Activity, now: Minute, until: Minute?) -> Entry? {
  require @since <= now <= (@until else now)
  require if until is some(end) { now < end }
  require if activity is :driving(_, _) { until is not none and @hours_at(now).driving_left() > 0 }

  // A parked driver never leaves for a road or a dock with no time left to drive.
  proved require activity is :parked(_, _) or not @is_parked_out_of_time(now)

  // No minute is lost, logged twice, or logged as something that it wasn't.
  claim @activity == activity
  claim match result {
    some(entry) => entry.from == old @since
      and entry.from < entry.to
      and entry.to == now
      and @since == now
      and entry.activity == old @activity
    none => @since == old @since and (@since == now or activity == old @activity)
  }

  // Turning to something else gives no hours back.
  claim @hours_at(now) == (old self).hours_at(now)

  // A truck is stopped early only when it has no time left.
  claim @until == until
    or (activity is :driving(_, _) and @until is some(end) and @hours_at(end).driving_left() == 0)

  hours = @hours_at(now)
  end = if activity is :driving(_, _) {
    until.map(it => min(it, now + hours.driving_left()))
  } else {
    until
  }

  if activity == @activity {
    @until = end
    return none
  }

  finished = Entry { from: @since, to: now, activity: @activity }
  self = Logbook { activity, since: now, until: end, hours_before: hours }
  if finished.from < finished.to { finished } else { none }
}
