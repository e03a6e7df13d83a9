// Game time. It starts at the real time, and at a pace of 1 it stays there.
import time

// Minutes of game time since 1970.
pub type Minute = Int

pub const hour = 60
pub const day = 24 * hour

// Game minutes to each real minute.
pub type Pace = Int where 1 <= it <= 1440

pub data GameClock { started: Moment, first_minute: Minute, pace: Pace }

pub fn GameClock.new(now: Moment) -> GameClock {
  GameClock { started: now.round_down(1m), first_minute: minute_of(now), pace: 1 }
}

pub fn GameClock.minute_at(self, now: Moment) -> Minute {
  @first_minute + ((now - @started).ms() * @pace).floor_div(60_000)
}

// The real time at which a game minute begins.
pub fn GameClock.start_of(self, minute: Minute) -> Moment {
  @started + Duration.from_ms(((minute - @first_minute) * 60_000).ceil_div(@pace))
}

// A clock that goes on from this one at another pace, for a game that has reached `played`.
pub fn GameClock.at_pace(self, pace: Pace, now: Moment, played: Minute) -> GameClock {
  if pace == @pace { return self }

  // If the machine's clock has been set back, the new pace begins when it gets to where it was.
  started = max(now, max(@started, @start_of(played)))
  GameClock { started, first_minute: @minute_at(started), pace }
}

pub fn minute_of(moment: Moment) -> Minute { moment.ms().floor_div(60_000) }

// A game time as players see it.
pub fn stamp(minute: Minute) -> time.Timestamp {
  time.Timestamp.of(Moment.from_seconds(minute * 60))
}
