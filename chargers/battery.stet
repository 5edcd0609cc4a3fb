// Battery levels and charging curves. Energy is an exact percentage of the robot's own battery.

pub module

import json { Json }

pub type Percent = Decimal(3)
pub type Level = Percent where 0 <= it <= 100

// The percentage that's gained or used in a minute.
pub type Rate = Percent where 0 < it <= 100

pub const full: Level = 100

// The battery gains `per_minute` in each minute that it begins below `up_to`, unless an earlier
// step applies.
pub data Step { up_to: Level, per_minute: Rate }

pub Step is Json

// How one model of robot charges on one type of dock.
pub type Curve = List<Step> where rises_to_full(it), "the steps' up_to must rise, and end at 100"

fn rises_to_full(steps: [Step]) -> Bool {
  var reached: Level = 0
  for step in steps {
    if step.up_to <= reached { return false }
    reached = step.up_to
  }

  reached == full
}

// Returns the level after using `energy`. An empty battery can't get any emptier.
pub fn drained(level: Level, energy: Percent) -> Level {
  require energy >= 0

  if energy >= level { 0 } else { level - energy }
}

// Returns the level after charging for `minutes`.
pub fn charged(curve: Curve, from: Level, minutes: Size) -> Level {
  claim result >= from
  claim result == after_minutes(curve, from, minutes)

  var level = from, minutes_left = minutes
  for done, step in curve {
    invariant 0 <= minutes_left <= minutes
    invariant level == after_minutes(curve, from, minutes - minutes_left)
    invariant minutes_left == 0 or every earlier in curve[..done] { earlier.up_to <= level }

    spent = min(minutes_left, step.minutes_between(level, step.up_to))
    proof rate_is_steady(curve, done, from, minutes - minutes_left, spent)
    level = step.after(level, spent)
    minutes_left -= spent
  }

  level
}

// Returns the fewest minutes of charging that reach `target`.
pub fn minutes_to_reach(curve: Curve, from: Level, target: Level) -> Size {
  claim after_minutes(curve, from, result) >= target
  claim every fewer in 0..result { after_minutes(curve, from, fewer) < target } by {
    longer_charge_is_no_lower(curve, from, fewer, result - 1)
  }

  var level = from, minutes = 0
  for done, step in curve {
    invariant minutes >= 0 and level == after_minutes(curve, from, minutes)
    invariant minutes == 0 or after_minutes(curve, from, minutes - 1) < target
    invariant level >= target or every earlier in curve[..done] { earlier.up_to <= level }

    spent = step.minutes_between(level, min(step.up_to, target))
    proof rate_is_steady(curve, done, from, minutes, spent)
    proof rate_is_steady(curve, done, from, minutes, max(spent - 1, 0))
    level = step.after(level, spent)
    minutes += spent
  }

  minutes
}

// Returns the top of the curve's last fast step. That's full for a curve that doesn't slow. Neither
// a gentle start on an empty battery nor a small dip from a peak counts as slowing.
pub fn slows_at(curve: Curve) -> Level {
  claim any step in curve { step.up_to == result and is_fast(curve, step) }
  claim has_slowed(curve, result)

  fastest = curve.max_by(step => step.per_minute) else panic("a curve has a step")
  last = curve.max_by(step => (step.per_minute * 10 >= fastest.per_minute * 9, step.up_to))
    else panic("a curve has a step")
  last.up_to
}

fn Step.minutes_between(self, from: Level, to: Level) -> Size {
  if from >= to { 0 } else { (to - from).units.ceil_div(@per_minute.units) }
}

fn Step.after(self, from: Level, minutes: Size) -> Level { min(from + @per_minute * minutes, full) }

// The step's rate is at least nine tenths of the curve's fastest.
spec fn is_fast(curve: Curve, step: Step) -> Bool {
  every other in curve { step.per_minute * 10 >= other.per_minute * 9 }
}

// No fast step is left above this level.
pub spec fn has_slowed(curve: Curve, level: Level) -> Bool {
  every step in curve {
    if is_fast(curve, step) { step.up_to <= level }
  }
}

// What a curve means: a minute gains the rate at the level where it began, up to a full battery.
pub spec fn after_a_minute(curve: Curve, level: Level) -> Level {
  step = curve.first_where(each => level < each.up_to) else return level
  min(level + step.per_minute, full)
}

// The level after charging a minute at a time, which `charged` works out a step at a time.
pub spec fn after_minutes(curve: Curve, from: Level, minutes: Int) -> Level {
  claim result >= from

  if minutes <= 0 {
    from
  } else {
    after_a_minute(curve, after_minutes(curve, from, minutes - 1))
  }
}

pub proof fn longer_charge_is_no_lower(curve: Curve, from: Level, shorter: Size, longer: Size) {
  require shorter <= longer
  claim after_minutes(curve, from, shorter) <= after_minutes(curve, from, longer)
}

// The rate stays the same for as long as each minute begins in the same step.
proof fn rate_is_steady(curve: Curve, position: Size, from: Level, elapsed: Size, more: Size) {
  spec level = after_minutes(curve, from, elapsed)

  require position < curve.size
  require more == 0 or every earlier in curve[..position] { earlier.up_to <= level }
  require more <= curve[position].minutes_between(level, curve[position].up_to)

  claim after_minutes(curve, from, elapsed + more).units
    == min(level.units + curve[position].per_minute.units * more, full.units)

  if more > 0 { rate_is_steady(curve, position, from, elapsed, more - 1) }
}
