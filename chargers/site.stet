// A warehouse that has been checked, with its names looked up. From here on, a robot or a dock is
// known by its position in the warehouse's list, and a time by its minute of the shift.

pub module

import ./battery { Curve, Level, Percent }
import ./clock { ClockTime, Minutes }
import ./hours { Hours }
import ./warehouse { Demand, Dock, Drain, Rules, Shift, Warehouse }

part site/checking, site/meaning, site/problem, site/route, site/zone

pub type Site {
  pub readonly shift: Shift,
  pub readonly rules: Rules,
  pub readonly docks: List<Dock>,
  pub readonly hours: List<Hours>,      // By dock.
  pub readonly docks_in_service: Size,  // How many aren't closed all shift.
  pub readonly robots: List<Robot>,
  pub readonly needed: List<u32>,  // How many robots have to be working in each minute.
}
  claim @needed.size == @shift.minutes
  claim are_hours_of(@hours, @shift, @docks)
  claim every robot in @robots { robot.routes.size == @docks.size }
  claim every robot in @robots { robot.has_time_to_stay(@rules, @hours) }
  claim every j in 0..@robots.size {
    every i in 0..j {
      if @robots[i].on_dock is some(one) and @robots[j].on_dock is some(other) {
        one.dock != other.dock
      }
    }
  }
  claim every robot in @robots { is_cheapest(robot.cheapest_drive, robot.routes) }
  claim every robot in @robots {
    every each in robot.routes {
      if each is some(route) { route.cost == robot.drain.driving * route.minutes }
    }
  }

pub data Robot {
  name: Text,
  level: Level,  // At the start of the shift.
  drain: Drain,
  // By dock, and none for a dock that it can't use, or that's closed all shift.
  routes: List<Route?>,
  cheapest_drive: Cost?,  // The energy to reach its nearest dock, if it has one.
  on_dock: OnDock?,
}

// The dock that a robot is on as the plan starts, and how long it has been there.
pub data OnDock { dock: Size, minutes: Minutes }

// Returns none if the robot can't use the dock.
pub fn Site.route(self, robot: Size, dock: Size) -> read Route? {
  // Every rule about a booking finds its route here, so a slip would otherwise change them too.
  claim if @robots.get(robot) is some(details) and dock < details.routes.size {
    result == details.routes[dock]
  } else {
    result is none
  }

  if robot >= @robots.size or dock >= @robots[robot].routes.size { return none }
  @robots[robot].routes[dock]
}

pub fn Site.robots_on_docks(self) -> Size { @robots.count(robot => robot.on_dock is not none) }

// If it starts on a dock, it will be free to leave by the time that closes or the shift ends.
pub spec fn Robot.has_time_to_stay(self, rules: Rules, open: [Hours]) -> Bool {
  start = @on_dock else return true
  until = open.get(start.dock)?.open_until(0) else return false
  start.dock < @routes.size
    and @routes[start.dock] is some(route)
    and start.minutes + until >= rules.min_charge_minutes
    and route.after_minutes(@level, until) >= route.cost * 2
}

spec fn are_hours_of(open: [Hours], shift: Shift, docks: [Dock]) -> Bool {
  open.size == docks.size
    and every dock, each in open { each.shift == shift and each.dock == docks[dock] }
}

spec fn is_cheapest(cheapest: Cost?, routes: [Route?]) -> Bool {
  cost = cheapest else return every each in routes { each is none }
  (any each in routes { each is some(route) and route.cost == cost }) and every each in routes {
    if each is some(route) { route.cost >= cost }
  }
}
