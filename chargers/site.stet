// A warehouse that has been checked, with its names looked up. From here on, a robot or a dock is
// known by its position in the warehouse's list, and a time by its minute of the shift.

pub module

import ./battery { Curve, Level, Percent }
import ./clock { ClockTime, Minutes }
import ./hours { Hours }
import ./warehouse { Demand, Dock, Drain, Rules, Shift, Warehouse }

part site/checking, site/meaning, site/problem

pub type Site {
  pub readonly shift: Shift,
  pub readonly rules: Rules,
  pub readonly docks: List<Dock>,
  pub readonly hours: List<Hours>,      // By dock.
  pub readonly docks_in_service: Size,  // How many aren't closed all shift.
  pub readonly robots: List<Robot>,
  pub readonly needed: List<u32>,  // How many robots have to be working in each minute.
}
  claim @needed.size == @shift.minutes
  claim are_hours_of(@hours, @shift, @docks)
  claim every robot in @robots { robot.routes.size == @docks.size }
  claim every robot in @robots { robot.has_time_to_stay(@rules, @hours) }
  claim every j in 0..@robots.size {
    every i in 0..j {
      if @robots[i].on_dock is some(one) and @robots[j].on_dock is some(other) {
        one.dock != other.dock
      }
    }
  }
  claim every robot in @robots { is_cheapest(robot.cheapest_drive, robot.routes) }
  claim every robot in @robots {
    every each in robot.routes {
      if each is some(route) { route.cost == robot.drain.driving * route.minutes }
    }
  }

pub data Robot {
  name: Text,
  level: Level,  // At the start of the shift.
  drain: Drain,
  // By dock, and none for a dock that it can't use, or that's closed all shift.
  routes: List<Route?>,
  cheapest_drive: Cost?,  // The energy to reach its nearest dock, if it has one.
  on_dock: OnDock?,
}

// The dock that a robot is on as the plan starts, and how long it has been there.
pub data OnDock { dock: Size, minutes: Minutes }

// The energy for a drive, which may be more than a whole battery.
pub type Cost = Percent where 0 <= it <= 144_000

// The drive between a robot's zone and a dock, which is the same each way, and how it charges
// there: by the curve, up to its model's limit.
pub data Route { minutes: Minutes, cost: Cost, curve: Curve, limit: Level }

// Returns none if the robot can't use the dock.
pub fn Site.route(self, robot: Size, dock: Size) -> read Route? {
  // Every rule about a booking finds its route here, so a slip would otherwise change them too.
  claim if @robots.get(robot) is some(details) and dock < details.routes.size {
    result == details.routes[dock]
  } else {
    result is none
  }

  if robot >= @robots.size or dock >= @robots[robot].routes.size { return none }
  @robots[robot].routes[dock]
}

pub fn Site.robots_on_docks(self) -> Size { @robots.count(robot => robot.on_dock is not none) }

// After a minute's work from `level`, the robot could still reach its nearest dock with its
// reserve.
pub spec fn Site.can_work(self, robot: Size, level: Percent) -> Bool {
  @robots.get(robot) is some(details)
    and level >= details.drain.working + (details.cheapest_drive else 0) + @rules.reserve
}

// Returns how long the robot can work from `level`, and still reach its nearest dock with its
// reserve.
pub fn Site.minutes_of_work(self, robot: Size, level: Level) -> Size {
  claim (result > 0) == @can_work(robot, level)

  usable = level - @stopping_level(robot)
  if usable <= 0 { 0 } else { usable.units / @robots[robot].drain.working.units }
}

// Returns the robot's level after it works for as many of these minutes as it can, and waits for
// the rest.
pub fn Site.level_in_zone(self, robot: Size, from: Level, minutes: Size) -> Level {
  drain = @robots[robot].drain
  worked = min(minutes, @minutes_of_work(robot, from))
  battery.drained(from, drain.working * worked + drain.waiting * (minutes - worked))
}

// Returns the level from which a robot on this route is nearly full, and its charging has slowed.
pub fn Site.bumping_level(self, route: Route) -> Level {
  max(@rules.nearly_full, battery.slows_at(route.curve))
}

// Returns the level at which the robot could drive back from this dock and work, or its limit if
// that's lower.
pub fn Site.useful_level(self, robot: Size, route: Route) -> Level {
  min(route.cost + @robots[robot].drain.working + @stopping_level(robot), route.limit)
}

// What a limit means: the curve is followed as far as the limit, and a level above it is kept.
pub spec fn Route.after_minutes(self, from: Level, minutes: Int) -> Level {
  if from >= @limit { from } else { min(battery.after_minutes(@curve, from, minutes), @limit) }
}

// Returns the level after this many minutes on the dock.
pub fn Route.charged(self, from: Level, minutes: Size) -> Level {
  claim result == @after_minutes(from, minutes)

  min(battery.charged(@curve, from, minutes), max(from, @limit))
}

// Returns the fewest minutes on the dock that reach `target`, or the limit if that's lower.
pub fn Route.minutes_toward(self, from: Level, target: Level) -> Size {
  battery.minutes_to_reach(@curve, from, min(target, @limit))
}

// The robot is kept for more than the minutes that it's owed, though it has reached a limit.
pub fn Route.is_overstay(self, from: Level, minutes_owed: Size, minutes: Size) -> Bool {
  @limit < battery.full and minutes > minutes_owed and @charged(from, minutes - 1) >= @limit
}

// Returns the lowest level at which a charge from `level_in` has gained more than the drive there
// and the drive back use. That's above the limit if no charge is enough.
pub fn Route.gainful_level(self, level_in: Level) -> Percent { level_in + @cost * 2 + 0.001 }

// A robot with no dock has no drive to save energy for, so it works down to its reserve.
fn Site.stopping_level(self, robot: Size) -> Percent {
  @rules.reserve + (@robots[robot].cheapest_drive else 0)
}

// If it starts on a dock, it will be free to leave by the time that closes or the shift ends.
pub spec fn Robot.has_time_to_stay(self, rules: Rules, open: [Hours]) -> Bool {
  start = @on_dock else return true
  until = open.get(start.dock)?.open_until(0) else return false
  start.dock < @routes.size
    and @routes[start.dock] is some(route)
    and start.minutes + until >= rules.min_charge_minutes
    and route.after_minutes(@level, until) >= route.cost * 2
}

spec fn are_hours_of(open: [Hours], shift: Shift, docks: [Dock]) -> Bool {
  open.size == docks.size
    and every dock, each in open { each.shift == shift and each.dock == docks[dock] }
}

spec fn is_cheapest(cheapest: Cost?, routes: [Route?]) -> Bool {
  cost = cheapest else return every each in routes { each is none }
  (any each in routes { each is some(route) and route.cost == cost }) and every each in routes {
    if each is some(route) { route.cost >= cost }
  }
}
