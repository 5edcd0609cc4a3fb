// A warehouse that has been checked, with its names looked up. From here on, a robot or a dock is
// known by its position in the warehouse's list, and a time by its minute of the shift.

pub module

import ./battery { Curve, Level, Percent }
import ./clock { ClockTime, Minutes }
import ./hours { Hours }
import ./warehouse { Demand, Dock, Drain, Rules, Shift, Warehouse }

pub type Site {
  pub readonly shift: Shift,
  pub readonly rules: Rules,
  pub readonly docks: List<Dock>,
  pub readonly hours: List<Hours>,      // By dock.
  pub readonly docks_in_service: Size,  // How many aren't closed all shift.
  pub readonly robots: List<Robot>,
  pub readonly needed: List<u32>,  // How many robots have to be working in each minute.
}
  claim @needed.size == @shift.minutes
  claim are_hours_of(@hours, @shift, @docks)
  claim every robot in @robots { robot.routes.size == @docks.size }
  claim every robot in @robots { robot.has_time_to_stay(@rules, @hours) }
  claim every j in 0..@robots.size {
    every i in 0..j {
      if @robots[i].on_dock is some(one) and @robots[j].on_dock is some(other) {
        one.dock != other.dock
      }
    }
  }
  claim every robot in @robots { is_cheapest(robot.cheapest_drive, robot.routes) }
  claim every robot in @robots {
    every each in robot.routes {
      if each is some(route) { route.cost == robot.drain.driving * route.minutes }
    }
  }

pub data Robot {
  name: Text,
  level: Level,  // At the start of the shift.
  drain: Drain,
  // By dock, and none for a dock that it can't use, or that's closed all shift.
  routes: List<Route?>,
  cheapest_drive: Cost?,  // The energy to reach its nearest dock, if it has one.
  on_dock: OnDock?,
}

// The dock that a robot is on as the plan starts, and how long it has been there.
pub data OnDock { dock: Size, minutes: Minutes }

// The energy for a drive, which may be more than a whole battery.
pub type Cost = Percent where 0 <= it <= 144_000

// The drive between a robot's zone and a dock, which is the same each way, and how it charges
// there: by the curve, up to its model's limit.
pub data Route { minutes: Minutes, cost: Cost, curve: Curve, limit: Level }

pub type Problem =
  | repeated_robot(Text)
  | repeated_dock(Text)
  | unknown_model(robot: Text, model: Text)
  | unknown_zone(robot: Text, zone: Text)
  | unknown_dock(zone: Text, dock: Text)
  | limit_below_nearly_full(model: Text)
  | no_demand_at_start(ClockTime)
  | repeated_demand(ClockTime)
  | demand_outside_shift(ClockTime)
  | closed_outside_shift(dock: Text, from: ClockTime)
  | bad_start(robot: Text, dock: Text, fault: StartFault)

// Why a robot can't be on a dock as the plan starts.
pub type StartFault =
  | unknown_dock
  | unusable_dock
  | closed
  | taken(by: Text)
  | stays_past_closing(ClockTime)
  | stays_past_shift

pub StartFault is Shown {
  fn text(self) -> Text {
    match self {
      :unknown_dock => "which isn't in docks"
      :unusable_dock => "which it can't use"
      :closed => "which is closed when the shift starts"
      :taken(robot) => "and so is robot {robot}"
      :stays_past_closing(time) => "and would have to stay past its closing at {time}"
      :stays_past_shift => "and would have to stay past the end of the shift"
    }
  }
}

pub Problem is Shown {
  fn text(self) -> Text {
    match self {
      :repeated_robot(name) => "two robots are named {name}"
      :repeated_dock(name) => "two docks are named {name}"
      :unknown_model(robot, model) => "robot {robot} is of model {model}, which isn't in models"
      :unknown_zone(robot, zone) => "robot {robot} is in zone {zone}, which isn't in travel_minutes"
      :unknown_dock(zone, dock) => "zone {zone} has a travel time to {dock}, which isn't in docks"
      :limit_below_nearly_full(model) => "model {model} has a charge_limit below nearly_full"
      :no_demand_at_start(time) => "there's no demand from {time}, when the shift starts"
      :repeated_demand(time) => "there are two demands from {time}"
      :demand_outside_shift(time) => "the demand from {time} is outside the shift"
      :closed_outside_shift(dock, time) => "dock {dock} is closed from {time}, outside the shift"
      :bad_start(robot, dock, fault) => "robot {robot} is on dock {dock}, {fault}"
    }
  }
}

// Fails with a Problem if the parts of the warehouse don't fit together.
pub fn Site.new(given: Warehouse) -> Site fails Problem {
  claim succeeds == fits_together(given)
  claim if succeeds { result.describes(given) }

  check_names(given)
  check_closures(given)
  check_limits(given)
  open = given.docks.map(dock => Hours(given.shift, dock, given.rules.min_charge_minutes))
  var robots = List<Robot>()
  for robot in given.robots { robots.push(look_up(given, open, robot)) }

  check_no_dock_is_shared(given.robots)
  Site {
    shift: given.shift,
    rules: given.rules,
    docks: given.docks,
    hours: open,
    docks_in_service: open.count(each => each.is_ever_open),
    robots,
    needed: needed_by_minute(given.shift, given.demand),
  }
}

// Returns none if the robot can't use the dock.
pub fn Site.route(self, robot: Size, dock: Size) -> read Route? {
  // Every rule about a booking finds its route here, so a slip would otherwise change them too.
  claim if @robots.get(robot) is some(details) and dock < details.routes.size {
    result == details.routes[dock]
  } else {
    result is none
  }

  if robot >= @robots.size or dock >= @robots[robot].routes.size { return none }
  @robots[robot].routes[dock]
}

pub fn Site.robots_on_docks(self) -> Size { @robots.count(robot => robot.on_dock is not none) }

// After a minute's work from `level`, the robot could still reach its nearest dock with its
// reserve.
pub spec fn Site.can_work(self, robot: Size, level: Percent) -> Bool {
  @robots.get(robot) is some(details)
    and level >= details.drain.working + (details.cheapest_drive else 0) + @rules.reserve
}

// Returns how long the robot can work from `level`, and still reach its nearest dock with its
// reserve.
pub fn Site.minutes_of_work(self, robot: Size, level: Level) -> Size {
  claim (result > 0) == @can_work(robot, level)

  usable = level - @stopping_level(robot)
  if usable <= 0 { 0 } else { usable.units / @robots[robot].drain.working.units }
}

// Returns the robot's level after it works for as many of these minutes as it can, and waits for
// the rest.
pub fn Site.level_in_zone(self, robot: Size, from: Level, minutes: Size) -> Level {
  drain = @robots[robot].drain
  worked = min(minutes, @minutes_of_work(robot, from))
  battery.drained(from, drain.working * worked + drain.waiting * (minutes - worked))
}

// Returns the level from which a robot on this route is nearly full, and its charging has slowed.
pub fn Site.bumping_level(self, route: Route) -> Level {
  max(@rules.nearly_full, battery.slows_at(route.curve))
}

// Returns the level at which the robot could drive back from this dock and work, or its limit if
// that's lower.
pub fn Site.useful_level(self, robot: Size, route: Route) -> Level {
  min(route.cost + @robots[robot].drain.working + @stopping_level(robot), route.limit)
}

// What a limit means: the curve is followed as far as the limit, and a level above it is kept.
pub spec fn Route.after_minutes(self, from: Level, minutes: Int) -> Level {
  if from >= @limit { from } else { min(battery.after_minutes(@curve, from, minutes), @limit) }
}

// Returns the level after this many minutes on the dock.
pub fn Route.charged(self, from: Level, minutes: Size) -> Level {
  claim result == @after_minutes(from, minutes)

  min(battery.charged(@curve, from, minutes), max(from, @limit))
}

// Returns the fewest minutes on the dock that reach `target`, or the limit if that's lower.
pub fn Route.minutes_toward(self, from: Level, target: Level) -> Size {
  battery.minutes_to_reach(@curve, from, min(target, @limit))
}

// The robot is kept for more than the minutes that it's owed, though it has reached a limit.
pub fn Route.is_overstay(self, from: Level, minutes_owed: Size, minutes: Size) -> Bool {
  @limit < battery.full and minutes > minutes_owed and @charged(from, minutes - 1) >= @limit
}

// Returns the lowest level at which a charge from `level_in` has gained more than the drive there
// and the drive back use. That's above the limit if no charge is enough.
pub fn Route.gainful_level(self, level_in: Level) -> Percent { level_in + @cost * 2 + 0.001 }

// A robot with no dock has no drive to save energy for, so it works down to its reserve.
fn Site.stopping_level(self, robot: Size) -> Percent {
  @rules.reserve + (@robots[robot].cheapest_drive else 0)
}

fn check_names(given: Warehouse) {
  claim succeeds == names_fit(given)

  var robots = Set<Text>(), docks = Set<Text>()
  for done, robot in given.robots {
    invariant given.robots[..done].all_distinct(each => each.name)
    invariant every each in given.robots[..done] { robots.has(each.name) }
    invariant every name in robots { given.robots[..done].any(each => each.name == name) }

    if not robots.add(robot.name) { fail Problem.repeated_robot(robot.name) }
  }

  for done, dock in given.docks {
    invariant given.docks[..done].all_distinct(each => each.name)
    invariant every each in given.docks[..done] { docks.has(each.name) }
    invariant every name in docks { given.docks[..done].any(each => each.name == name) }

    if not docks.add(dock.name) { fail Problem.repeated_dock(dock.name) }
  }

  for zone, travel in given.travel_minutes {
    for dock, _ in travel {
      if not docks.has(dock) { fail Problem.unknown_dock(zone, dock) }
    }
  }
}

fn check_closures(given: Warehouse) {
  claim succeeds == closures_fit(given)

  for dock in given.docks {
    for period in dock.closed {
      if given.shift.starts_at.minutes_until(period.from) >= given.shift.minutes {
        fail Problem.closed_outside_shift(dock.name, period.from)
      }
    }
  }
}

fn check_limits(given: Warehouse) {
  claim succeeds == limits_fit(given)

  for name, model in given.models {
    if model.charge_limit < given.rules.nearly_full { fail Problem.limit_below_nearly_full(name) }
  }
}

fn check_no_dock_is_shared(robots: [warehouse.Robot]) {
  claim succeeds == no_dock_is_shared(robots)

  for done, robot in robots {
    start = robot.on_dock else continue
    if robots[..done].first_where(each => each.on_dock is some(other) and other.dock == start.dock)
        is some(first) {
      fail Problem.bad_start(robot.name, start.dock, :taken(first.name))
    }
  }
}

fn look_up(given: Warehouse, open: [Hours], robot: warehouse.Robot) -> Robot {
  proved require are_hours_of(open, given.shift, given.docks)
  claim succeeds == robot_fits(given, robot)
  claim if succeeds {
    result.describes(given, robot) and result.has_time_to_stay(given.rules, open)
  }

  model = given.models.get(robot.model) else fail Problem.unknown_model(robot.name, robot.model)
  travel =
    given.travel_minutes.get(robot.zone) else fail Problem.unknown_zone(robot.name, robot.zone)
  routes = open.map(each => route_to(each, model, travel))
  cheapest_drive = routes.filter_map(route => route?.cost).min()

  var on_dock: OnDock? = none
  if robot.on_dock is some(start) {
    dock = given.docks.find_where(each => each.name == start.dock)
      else fail Problem.bad_start(robot.name, start.dock, :unknown_dock)
    minutes_owed = given.rules.min_charge_minutes - start.minutes
    if start_fault(open[dock], routes[dock], robot.level, minutes_owed) is some(fault) {
      fail Problem.bad_start(robot.name, start.dock, fault)
    }

    on_dock = OnDock { dock, minutes: start.minutes }
  }

  Robot {
    name: robot.name,
    level: robot.level,
    drain: model.drain,
    routes,
    cheapest_drive,
    on_dock,
  }
}

fn start_fault(open: Hours, way: Route?, level: Level, minutes_owed: Int) -> StartFault? {
  if open.is_closed_at(0) { return :closed }
  route = way else return :unusable_dock
  until = open.open_until(0)
  if until >= minutes_owed and route.charged(level, until) >= route.cost * 2 {
    none
  } else if until < open.shift.minutes {
    :stays_past_closing(open.shift.starts_at.plus(until))
  } else {
    :stays_past_shift
  }
}

fn route_to(open: Hours, model: warehouse.Model, travel: Map<Text, Minutes>) -> Route? {
  if not open.is_ever_open { return none }
  curve = try model.curves.get(open.dock.kind)
  minutes = try travel.get(open.dock.name)
  Route { minutes, cost: model.drain.driving * minutes, curve, limit: model.charge_limit }
}

fn needed_by_minute(shift: Shift, demand: [Demand]) -> List<u32> {
  claim succeeds == demand_fits(shift, demand)
  claim if succeeds {
    result.size == shift.minutes and follows_demand(result, shift, demand)
  }

  var changes = Map<Int, u32>()
  for done, change in demand {
    invariant every from, count in changes {
      any each in demand[..done] {
        shift.starts_at.minutes_until(each.from) == from and each.robots == count
      }
    }

    minute = shift.starts_at.minutes_until(change.from)
    if minute >= shift.minutes { fail Problem.demand_outside_shift(change.from) }
    if changes.has(minute) { fail Problem.repeated_demand(change.from) }
    changes[minute] = change.robots
  }

  var robots = changes.get(0) else fail Problem.no_demand_at_start(shift.starts_at)
  var needed = List<u32>()
  spec var since = 0
  for minute in 0..shift.minutes {
    invariant 0 <= since <= minute and changes.get(since) == robots
    invariant every later in since + 1..minute { not changes.has(later) }

    if changes.get(minute) is some(changed) {
      robots = changed
      spec since = minute
    }

    needed.push(robots)
  }

  needed
}

// The warehouse has none of the faults that a Problem stands for.
pub spec fn fits_together(given: Warehouse) -> Bool {
  names_fit(given)
    and closures_fit(given)
    and limits_fit(given)
    and demand_fits(given.shift, given.demand)
    and no_dock_is_shared(given.robots)
    and every robot in given.robots { robot_fits(given, robot) }
}

spec fn no_dock_is_shared(robots: [warehouse.Robot]) -> Bool {
  every j in 0..robots.size {
    every i in 0..j {
      if robots[i].on_dock is some(one) and robots[j].on_dock is some(other) {
        one.dock != other.dock
      }
    }
  }
}

// Its model and zone exist. If it starts on a dock, it can use that for as long as it has to stay.
spec fn robot_fits(given: Warehouse, robot: warehouse.Robot) -> Bool {
  model = given.models.get(robot.model) else return false
  travel = given.travel_minutes.get(robot.zone) else return false
  start = robot.on_dock else return true
  dock = given.docks.first_where(each => each.name == start.dock) else return false
  curve = model.curves.get(dock.kind) else return false
  drive = travel.get(dock.name) else return false
  both_drives = model.drain.driving * drive * 2
  if both_drives > max(robot.level, model.charge_limit) { return false }
  not hours.is_closed(given.shift, dock, 0) and every closing in 0..=given.shift.minutes {
    if hours.is_next_closing(given.shift, dock, 0, closing) {
      start.minutes + closing >= given.rules.min_charge_minutes
        and battery.after_minutes(curve, robot.level, closing) >= both_drives
    }
  }
}

spec fn names_fit(given: Warehouse) -> Bool {
  given.robots.all_distinct(robot => robot.name)
    and given.docks.all_distinct(dock => dock.name)
    and every _, travel in given.travel_minutes {
      every name, _ in travel {
        any dock in given.docks { dock.name == name }
      }
    }
}

spec fn closures_fit(given: Warehouse) -> Bool {
  every dock in given.docks {
    every each in dock.closed {
      given.shift.starts_at.minutes_until(each.from) < given.shift.minutes
    }
  }
}

spec fn limits_fit(given: Warehouse) -> Bool {
  every _, model in given.models { given.rules.nearly_full <= model.charge_limit }
}

spec fn demand_fits(shift: Shift, demand: [Demand]) -> Bool {
  demand.all_distinct(each => each.from)
    and (any each in demand { each.from == shift.starts_at })
    and every each in demand { shift.starts_at.minutes_until(each.from) < shift.minutes }
}

// The site has the engineer's rules and demand, and the same robots and docks in the same order.
pub spec fn Site.describes(self, given: Warehouse) -> Bool {
  @shift == given.shift
    and @rules == given.rules
    and @docks == given.docks
    and follows_demand(@needed, given.shift, given.demand)
    and @robots.size == given.robots.size
    and every i in 0..@robots.size { @robots[i].describes(given, given.robots[i]) }
}

// Each minute needs as many robots as the latest demand that has begun by then.
spec fn follows_demand(needed: [u32], shift: Shift, demand: [Demand]) -> Bool {
  every minute, robots in needed {
    any latest in demand {
      latest.robots == robots and is_in_force(latest, minute, shift, demand)
    }
  }
}

spec fn is_in_force(latest: Demand, minute: Int, shift: Shift, demand: [Demand]) -> Bool {
  began = shift.starts_at.minutes_until(latest.from)
  began <= minute and every other in demand {
    not (began < shift.starts_at.minutes_until(other.from) <= minute)
  }
}

// The robot has a route to just those docks that its model has a curve for and its zone has a
// travel time to, unless they're closed all shift. Its drains, curves, limit and costs are what the
// engineer's figures say.
spec fn Robot.describes(self, given: Warehouse, robot: warehouse.Robot) -> Bool {
  @name == robot.name
    and @level == robot.level
    and (@on_dock is none) == (robot.on_dock is none)
    and (if @on_dock is some(found) and robot.on_dock is some(named) {
      found.minutes == named.minutes
        and found.dock < given.docks.size
        and given.docks[found.dock].name == named.dock
    })
    and given.models.get(robot.model) is some(model)
    and given.travel_minutes.get(robot.zone) is some(travel)
    and @drain == model.drain
    and is_cheapest(@cheapest_drive, @routes)
    and @routes.size == given.docks.size
    and every i, dock in given.docks {
      if @routes[i] is some(route) {
        not hours.is_closed_all_shift(given.shift, dock)
          and model.curves.get(dock.kind) is some(curve)
          and route.curve == curve
          and route.limit == model.charge_limit
          and travel.get(dock.name) is some(minutes)
          and route.minutes == minutes
          and route.cost == model.drain.driving * minutes
      } else {
        not model.curves.has(dock.kind)
          or not travel.has(dock.name)
          or hours.is_closed_all_shift(given.shift, dock)
      }
    }
}

// If it starts on a dock, it will be free to leave by the time that closes or the shift ends.
pub spec fn Robot.has_time_to_stay(self, rules: Rules, open: [Hours]) -> Bool {
  start = @on_dock else return true
  until = open.get(start.dock)?.open_until(0) else return false
  start.dock < @routes.size
    and @routes[start.dock] is some(route)
    and start.minutes + until >= rules.min_charge_minutes
    and route.after_minutes(@level, until) >= route.cost * 2
}

spec fn are_hours_of(open: [Hours], shift: Shift, docks: [Dock]) -> Bool {
  open.size == docks.size
    and every dock, each in open { each.shift == shift and each.dock == docks[dock] }
}

spec fn is_cheapest(cheapest: Cost?, routes: [Route?]) -> Bool {
  cost = cheapest else return every each in routes { each is none }
  (any each in routes { each is some(route) and route.cost == cost }) and every each in routes {
    if each is some(route) { route.cost >= cost }
  }
}
