// The drive to a dock, and the levels that a robot charges to there.
part of site

// The energy for a drive, which may be more than a whole battery.
pub type Cost = Percent where 0 <= it <= 144_000

// The drive between a robot's zone and a dock, which is the same each way, and how it charges
// there: by the curve, up to its model's limit.
pub data Route { minutes: Minutes, cost: Cost, curve: Curve, limit: Level }

// What a limit means: the curve is followed as far as the limit, and a level above it is kept.
pub spec fn Route.after_minutes(self, from: Level, minutes: Int) -> Level {
  if from >= @limit { from } else { min(battery.after_minutes(@curve, from, minutes), @limit) }
}

// Returns the level after this many minutes on the dock.
pub fn Route.charged(self, from: Level, minutes: Size) -> Level {
  claim result == @after_minutes(from, minutes)

  min(battery.charged(@curve, from, minutes), max(from, @limit))
}

// Returns the fewest minutes on the dock that reach `target`, or the limit if that's lower.
pub fn Route.minutes_toward(self, from: Level, target: Level) -> Size {
  battery.minutes_to_reach(@curve, from, min(target, @limit))
}

// The robot is kept for more than the minutes that it's owed, though it has reached a limit.
pub fn Route.is_overstay(self, from: Level, minutes_owed: Size, minutes: Size) -> Bool {
  @limit < battery.full and minutes > minutes_owed and @charged(from, minutes - 1) >= @limit
}

// Returns the lowest level at which a charge from `level_in` has gained more than the drive there
// and the drive back use. That's above the limit if no charge is enough.
pub fn Route.gainful_level(self, level_in: Level) -> Percent { level_in + @cost * 2 + 0.001 }

// Returns the level at which the robot could drive back from this dock and work, or its limit if
// that's lower.
pub fn Site.useful_level(self, robot: Size, route: Route) -> Level {
  min(route.cost + @robots[robot].drain.working + @stopping_level(robot), route.limit)
}

// Returns the level from which a robot on this route is nearly full, and its charging has slowed.
pub fn Site.bumping_level(self, route: Route) -> Level {
  max(@rules.nearly_full, battery.slows_at(route.curve))
}
