// Checks the engineer's input, and looks up its names.
part of site

// Fails with a Problem if the parts of the warehouse don't fit together.
pub fn Site.new(given: Warehouse) -> Site fails Problem {
  claim succeeds == fits_together(given)
  claim if succeeds { result.describes(given) }

  check_names(given)
  check_closures(given)
  check_limits(given)
  open = given.docks.map(dock => Hours(given.shift, dock, given.rules.min_charge_minutes))
  var robots = List<Robot>()
  for robot in given.robots { robots.push(look_up(given, open, robot)) }

  check_no_dock_is_shared(given.robots)
  Site {
    shift: given.shift,
    rules: given.rules,
    docks: given.docks,
    hours: open,
    docks_in_service: open.count(each => each.is_ever_open),
    robots,
    needed: needed_by_minute(given.shift, given.demand),
  }
}

fn check_names(given: Warehouse) {
  claim succeeds == names_fit(given)

  var robots = Set<Text>(), docks = Set<Text>()
  for done, robot in given.robots {
    invariant given.robots[..done].all_distinct(each => each.name)
    invariant every each in given.robots[..done] { robots.has(each.name) }
    invariant every name in robots { given.robots[..done].any(each => each.name == name) }

    if not robots.add(robot.name) { fail Problem.repeated_robot(robot.name) }
  }

  for done, dock in given.docks {
    invariant given.docks[..done].all_distinct(each => each.name)
    invariant every each in given.docks[..done] { docks.has(each.name) }
    invariant every name in docks { given.docks[..done].any(each => each.name == name) }

    if not docks.add(dock.name) { fail Problem.repeated_dock(dock.name) }
  }

  for zone, travel in given.travel_minutes {
    for dock, _ in travel {
      if not docks.has(dock) { fail Problem.unknown_dock(zone, dock) }
    }
  }
}

fn check_closures(given: Warehouse) {
  claim succeeds == closures_fit(given)

  for dock in given.docks {
    for period in dock.closed {
      if given.shift.starts_at.minutes_until(period.from) >= given.shift.minutes {
        fail Problem.closed_outside_shift(dock.name, period.from)
      }
    }
  }
}

fn check_limits(given: Warehouse) {
  claim succeeds == limits_fit(given)

  for name, model in given.models {
    if model.charge_limit < given.rules.nearly_full { fail Problem.limit_below_nearly_full(name) }
  }
}

fn check_no_dock_is_shared(robots: [warehouse.Robot]) {
  claim succeeds == no_dock_is_shared(robots)

  for done, robot in robots {
    start = robot.on_dock else continue
    if robots[..done].first_where(each => each.on_dock is some(other) and other.dock == start.dock)
        is some(first) {
      fail Problem.bad_start(robot.name, start.dock, :taken(first.name))
    }
  }
}

fn look_up(given: Warehouse, open: [Hours], robot: warehouse.Robot) -> Robot {
  proved require are_hours_of(open, given.shift, given.docks)
  claim succeeds == robot_fits(given, robot)
  claim if succeeds {
    result.describes(given, robot) and result.has_time_to_stay(given.rules, open)
  }

  model = given.models.get(robot.model) else fail Problem.unknown_model(robot.name, robot.model)
  travel =
    given.travel_minutes.get(robot.zone) else fail Problem.unknown_zone(robot.name, robot.zone)
  routes = open.map(each => route_to(each, model, travel))
  cheapest_drive = routes.filter_map(route => route?.cost).min()

  var on_dock: OnDock? = none
  if robot.on_dock is some(start) {
    dock = given.docks.find_where(each => each.name == start.dock)
      else fail Problem.bad_start(robot.name, start.dock, :unknown_dock)
    minutes_owed = given.rules.min_charge_minutes - start.minutes
    if start_fault(open[dock], routes[dock], robot.level, minutes_owed) is some(fault) {
      fail Problem.bad_start(robot.name, start.dock, fault)
    }

    on_dock = OnDock { dock, minutes: start.minutes }
  }

  Robot {
    name: robot.name,
    level: robot.level,
    drain: model.drain,
    routes,
    cheapest_drive,
    on_dock,
  }
}

fn start_fault(open: Hours, way: Route?, level: Level, minutes_owed: Int) -> StartFault? {
  if open.is_closed_at(0) { return :closed }
  route = way else return :unusable_dock
  until = open.open_until(0)
  if until >= minutes_owed and route.charged(level, until) >= route.cost * 2 {
    none
  } else if until < open.shift.minutes {
    :stays_past_closing(open.shift.starts_at.plus(until))
  } else {
    :stays_past_shift
  }
}

fn route_to(open: Hours, model: warehouse.Model, travel: Map<Text, Minutes>) -> Route? {
  if not open.is_ever_open { return none }
  curve = try model.curves.get(open.dock.kind)
  minutes = try travel.get(open.dock.name)
  Route { minutes, cost: model.drain.driving * minutes, curve, limit: model.charge_limit }
}

fn needed_by_minute(shift: Shift, demand: [Demand]) -> List<u32> {
  claim succeeds == demand_fits(shift, demand)
  claim if succeeds {
    result.size == shift.minutes and follows_demand(result, shift, demand)
  }

  var changes = Map<Int, u32>()
  for done, change in demand {
    invariant every from, count in changes {
      any each in demand[..done] {
        shift.starts_at.minutes_until(each.from) == from and each.robots == count
      }
    }

    minute = shift.starts_at.minutes_until(change.from)
    if minute >= shift.minutes { fail Problem.demand_outside_shift(change.from) }
    if changes.has(minute) { fail Problem.repeated_demand(change.from) }
    changes[minute] = change.robots
  }

  var robots = changes.get(0) else fail Problem.no_demand_at_start(shift.starts_at)
  var needed = List<u32>()
  spec var since = 0
  for minute in 0..shift.minutes {
    invariant 0 <= since <= minute and changes.get(since) == robots
    invariant every later in since + 1..minute { not changes.has(later) }

    if changes.get(minute) is some(changed) {
      robots = changed
      spec since = minute
    }

    needed.push(robots)
  }

  needed
}
