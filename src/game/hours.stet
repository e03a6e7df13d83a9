// The daily and weekly driving limits. Everything here is counted in minutes.
import server/store

pub const daily_limit = 11 * 60
pub const shift_limit = 14 * 60
pub const daily_rest = 10 * 60
pub const weekly_limit = 60 * 60
pub const weekly_rest = 34 * 60

pub type Duty = driving | working | resting

pub type Hours {
  pub readonly driven_today: Size = 0,
  pub readonly driven_this_week: Size = 0,
  // How long ago the day's first driving or work began. A short rest doesn't stop this clock.
  pub readonly shift: Size = 0,
  // How long the driver has now rested without a break.
  pub readonly rested: Size = 0,
}
  claim @driven_today <= 660 and @driven_this_week <= 3600

pub Hours is store.Row

pub fn Hours.new() -> Hours { Hours {} }

pub fn Hours.left_today(self) -> Int { daily_limit - @driven_today }

pub fn Hours.left_this_week(self) -> Int { weekly_limit - @driven_this_week }

// Work at a dock may go on after the shift has ended.
pub fn Hours.left_in_shift(self) -> Int { max(shift_limit - @shift, 0) }

pub fn Hours.driving_left(self) -> Int {
  claim result == max(0, min(min(660 - @driven_today, 840 - @shift), 3600 - @driven_this_week))

  min(min(@left_today(), @left_in_shift()), @left_this_week())
}

// The hours as they stand after some more minutes of one duty.
pub fn Hours.after(self, duty: Duty, minutes: Size) -> Hours {
  require duty is not :driving or minutes <= @driving_left()

  // All driving counts, and only a long enough unbroken rest clears a count.
  claim result.rested == if duty is :resting or minutes == 0 { @rested + minutes } else { 0 }
  claim if duty is :driving {
    result.driven_today == @driven_today + minutes
      and result.driven_this_week == @driven_this_week + minutes
  }

  claim if duty is :resting and minutes > 0 and result.rested >= 600 {
    result.driven_today == 0 and result.shift == 0
  } else {
    result.driven_today >= @driven_today
      and result.shift == if duty is :resting and @shift == 0 { 0 } else { @shift + minutes }
  }

  claim if duty is :resting and minutes > 0 and result.rested >= 2040 {
    result.driven_this_week == 0
  } else {
    result.driven_this_week >= @driven_this_week
  }

  // Nobody is at the wheel more than 14 hours after their shift began.
  claim if duty is :driving and minutes > 0 { result.shift <= 840 }

  if minutes == 0 { return self }
  match duty {
    :driving => Hours {
      driven_today: @driven_today + minutes,
      driven_this_week: @driven_this_week + minutes,
      shift: @shift + minutes,
      rested: 0,
    }
    :working => Hours { ..self, shift: @shift + minutes, rested: 0 }
    :resting => @after_rest(minutes)
  }
}

fn Hours.after_rest(self, minutes: Size) -> Hours {
  rested = @rested + minutes
  if rested >= weekly_rest { return Hours { rested } }
  if rested >= daily_rest { return Hours { driven_this_week: @driven_this_week, rested } }
  Hours { ..self, shift: if @shift == 0 { 0 } else { @shift + minutes }, rested }
}

// How much longer the driver has to rest before they may drive for some minutes, or at all.
pub fn Hours.rest_needed(self, minutes: Int = 1) -> Int {
  require 1 <= minutes <= daily_limit

  if @driving_left() >= minutes { return 0 }
  if @left_this_week() < minutes { weekly_rest - @rested } else { daily_rest - @rested }
}

// Whether this much rest, and no less, leaves the driver with the `needed` minutes to drive.
pub spec fn Hours.has_enough_after(self, rest: Int, needed: Int) -> Bool {
  @left_after(rest) >= needed and every less in 0..rest { @left_after(less) < needed }
}

// The time that a driver has left once they've rested for some more minutes.
spec fn Hours.left_after(self, rest: Int) -> Int {
  unbroken = if rest > 0 { @rested + rest } else { 0 }
  in_shift = if @shift == 0 { 840 } else { 840 - @shift - rest }
  today = if unbroken >= 600 { 660 } else { min(660 - @driven_today, in_shift) }
  this_week = if unbroken >= 2040 { 3600 } else { 3600 - @driven_this_week }
  max(0, min(today, this_week))
}

// That's what the game itself counts, for any rest that fits in a Size.
pub proof fn rest_gives_that_time(hours: Hours, rest: Size) {
  require max(hours.rested, hours.shift) + rest < 1 << 56
  claim hours.after(:resting, rest).driving_left() == hours.left_after(rest)
}
