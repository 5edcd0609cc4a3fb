// Battery levels and charging curves. Energy is an exact percentage of the robot's own battery.

pub module

import json { Json }

pub type Percent = Decimal(3)
pub type Level = Percent where 0 <= it <= 100

// The percentage that's gained or used in a minute.
pub type Rate = Percent where 0 < it <= 100

pub const full: Level = 100

// The battery gains `per_minute` in each minute that it begins below `up_to`, unless an earlier
// step applies.
pub data Step { up_to: Level, per_minute: Rate }

pub Step is Json

// How one model of robot charges on one type of dock.
pub type Curve = List<Step> where rises_to_full(it), "the steps' up_to must rise, and end at 100"

fn rises_to_full(steps: [Step]) -> Bool {
  var reached: Level = 0
  for step in steps {
    if step.up_to <= reached { return false }
    reached = step.up_to
  }

  reached == full
}

// Returns the level after using `energy`. An empty battery can't get any emptier.
pub fn drained(level: Level, energy: Percent) -> Level {
  require energy >= 0

  if energy >= level { 0 } else { level - energy }
}

// Returns the level after charging for `minutes`.
pub fn charged(curve: Curve, from: Level, minutes: Size) -> Level {
  claim result >= from
  claim result.units == units_after(curve, from.units, minutes)

  var level = from, minutes_left = minutes
  for done, step in curve {
    invariant units_after(curve[done..], level.units, minutes_left)
      == units_after(curve, from.units, minutes)

    spent = min(minutes_left, step.minutes_between(level, step.up_to))
    level = step.after(level, spent)
    minutes_left -= spent
  }

  level
}

// Returns the fewest minutes of charging that reach `target`.
pub fn minutes_to_reach(curve: Curve, from: Level, target: Level) -> Size {
  var level = from, minutes = 0
  for step in curve {
    spent = step.minutes_between(level, min(step.up_to, target))
    level = step.after(level, spent)
    minutes += spent
  }

  minutes
}

// Returns the level from which charging is never again at the curve's fastest rate. That's full
// for a curve that doesn't slow. A gentle start on an empty battery doesn't count as slowing.
pub fn slows_at(curve: Curve) -> Level {
  claim any before in curve {
    before.up_to == result and every step in curve {
      if step.up_to > result { step.per_minute < before.per_minute }
    }
  }

  fastest = curve.max_by(step => (step.per_minute, step.up_to)) else panic("a curve has a step")
  fastest.up_to
}

fn Step.minutes_between(self, from: Level, to: Level) -> Size {
  if from >= to { 0 } else { (to - from).units.ceil_div(@per_minute.units) }
}

fn Step.after(self, from: Level, minutes: Size) -> Level { min(from + @per_minute * minutes, full) }

pub proof fn longer_charge_is_no_lower(curve: Curve, from: Level, shorter: Size, longer: Size) {
  require shorter <= longer
  claim charged(curve, from, shorter) <= charged(curve, from, longer)

  units_rise_with_time(curve, from.units, shorter, longer)
}

// What `charged` returns, in thousandths of a percent, and in a form that suits induction.
spec fn units_after(steps: [Step], from: Int, minutes: Int) -> Int {
  claim if from <= full.units and minutes >= 0 { result >= from }
  claim if from <= full.units and minutes == 0 { result == from }

  step = steps.first() else return from
  spent = min(minutes, max(step.up_to.units - from, 0).ceil_div(step.per_minute.units))
  units_after(steps[1..], min(from + step.per_minute.units * spent, full.units), minutes - spent)
}

proof fn units_rise_with_time(steps: [Step], from: Int, shorter: Int, longer: Int) {
  require from <= full.units, 0 <= shorter <= longer
  claim units_after(steps, from, shorter) <= units_after(steps, from, longer)

  if steps.first() is some(step) {
    spent = max(step.up_to.units - from, 0).ceil_div(step.per_minute.units)
    if spent <= shorter {
      next = min(from + step.per_minute.units * spent, full.units)
      units_rise_with_time(steps[1..], next, shorter - spent, longer - spent)
    }
  }
}
