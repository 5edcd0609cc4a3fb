// A robot that's left in its zone works until it has to stop, and then waits. Whatever looks ahead
// to such a robot's level works it out here.
part of site

// A robot with no dock has no drive to save energy for, so it works down to its reserve.
fn Site.stopping_level(self, robot: Size) -> Percent {
  @rules.reserve + (@robots[robot].cheapest_drive else 0)
}

// After a minute's work from `level`, the robot could still reach its nearest dock with its
// reserve.
pub spec fn Site.can_work(self, robot: Size, level: Percent) -> Bool {
  @robots.get(robot) is some(details)
    and level >= details.drain.working + (details.cheapest_drive else 0) + @rules.reserve
}

// Returns how long the robot can work from `level`, and still reach its nearest dock with its
// reserve.
pub fn Site.minutes_of_work(self, robot: Size, level: Level) -> Size {
  claim (result > 0) == @can_work(robot, level)

  usable = level - @stopping_level(robot)
  if usable <= 0 { 0 } else { usable.units / @robots[robot].drain.working.units }
}

// Returns the robot's level after it works for as many of these minutes as it can, and waits for
// the rest.
pub fn Site.level_in_zone(self, robot: Size, from: Level, minutes: Size) -> Level {
  drain = @robots[robot].drain
  worked = min(minutes, @minutes_of_work(robot, from))
  battery.drained(from, drain.working * worked + drain.waiting * (minutes - worked))
}

// Returns the most minutes that the robot could spend in its zone, and still have `floor` left.
// That's none if it would never fall below that.
internal fn Site.minutes_above(self, robot: Size, from: Level, floor: Percent) -> Size? {
  require from >= floor

  drain = @robots[robot].drain
  worked = @minutes_of_work(robot, from)
  left_to_wait_on = from - floor - drain.working * worked
  if left_to_wait_on < 0 { return (from - floor).units / drain.working.units }
  if drain.waiting == 0 { none } else { worked + left_to_wait_on.units / drain.waiting.units }
}

// Returns the level that the robot needs, to be within reach of a dock after this long in its zone.
// That may be more than a whole battery.
internal fn Site.level_to_stay_in_reach(self, robot: Size, minutes: Size) -> Percent {
  drain = @robots[robot].drain
  if drain.waiting * minutes <= @rules.reserve {
    return (@robots[robot].cheapest_drive else 0) + drain.waiting * minutes
  }

  // It has only its reserve to wait on, since it works off anything above that.
  waited = @rules.reserve.units / drain.waiting.units
  @stopping_level(robot) + drain.working * (minutes - waited)
}
