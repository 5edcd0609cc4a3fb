// What the input has to be, and what it means. These check the code in checking.stet, so they're
// kept apart from it.
part of site

// The warehouse has none of the faults that a Problem stands for.
pub spec fn fits_together(given: Warehouse) -> Bool {
  names_fit(given)
    and closures_fit(given)
    and limits_fit(given)
    and demand_fits(given.shift, given.demand)
    and no_dock_is_shared(given.robots)
    and every robot in given.robots { robot_fits(given, robot) }
}

spec fn no_dock_is_shared(robots: [warehouse.Robot]) -> Bool {
  every j in 0..robots.size {
    every i in 0..j {
      if robots[i].on_dock is some(one) and robots[j].on_dock is some(other) {
        one.dock != other.dock
      }
    }
  }
}

// Its model and zone exist. If it starts on a dock, it can use that for as long as it has to stay.
spec fn robot_fits(given: Warehouse, robot: warehouse.Robot) -> Bool {
  model = given.models.get(robot.model) else return false
  travel = given.travel_minutes.get(robot.zone) else return false
  start = robot.on_dock else return true
  dock = given.docks.first_where(each => each.name == start.dock) else return false
  curve = model.curves.get(dock.kind) else return false
  drive = travel.get(dock.name) else return false
  both_drives = model.drain.driving * drive * 2
  if both_drives > max(robot.level, model.charge_limit) { return false }
  not hours.is_closed(given.shift, dock, 0) and every closing in 0..=given.shift.minutes {
    if hours.is_next_closing(given.shift, dock, 0, closing) {
      start.minutes + closing >= given.rules.min_charge_minutes
        and battery.after_minutes(curve, robot.level, closing) >= both_drives
    }
  }
}

spec fn names_fit(given: Warehouse) -> Bool {
  given.robots.all_distinct(robot => robot.name)
    and given.docks.all_distinct(dock => dock.name)
    and every _, travel in given.travel_minutes {
      every name, _ in travel {
        any dock in given.docks { dock.name == name }
      }
    }
}

spec fn closures_fit(given: Warehouse) -> Bool {
  every dock in given.docks {
    every each in dock.closed {
      given.shift.starts_at.minutes_until(each.from) < given.shift.minutes
    }
  }
}

spec fn limits_fit(given: Warehouse) -> Bool {
  every _, model in given.models { given.rules.nearly_full <= model.charge_limit }
}

spec fn demand_fits(shift: Shift, demand: [Demand]) -> Bool {
  demand.all_distinct(each => each.from)
    and (any each in demand { each.from == shift.starts_at })
    and every each in demand { shift.starts_at.minutes_until(each.from) < shift.minutes }
}

// The site has the engineer's rules and demand, and the same robots and docks in the same order.
pub spec fn Site.describes(self, given: Warehouse) -> Bool {
  @shift == given.shift
    and @rules == given.rules
    and @docks == given.docks
    and follows_demand(@needed, given.shift, given.demand)
    and @robots.size == given.robots.size
    and every i in 0..@robots.size { @robots[i].describes(given, given.robots[i]) }
}

// Each minute needs as many robots as the latest demand that has begun by then.
spec fn follows_demand(needed: [u32], shift: Shift, demand: [Demand]) -> Bool {
  every minute, robots in needed {
    any latest in demand {
      latest.robots == robots and is_in_force(latest, minute, shift, demand)
    }
  }
}

spec fn is_in_force(latest: Demand, minute: Int, shift: Shift, demand: [Demand]) -> Bool {
  began = shift.starts_at.minutes_until(latest.from)
  began <= minute and every other in demand {
    not (began < shift.starts_at.minutes_until(other.from) <= minute)
  }
}

// The robot has a route to just those docks that its model has a curve for and its zone has a
// travel time to, unless they're closed all shift. Its drains, curves, limit and costs are what the
// engineer's figures say.
spec fn Robot.describes(self, given: Warehouse, robot: warehouse.Robot) -> Bool {
  @name == robot.name
    and @level == robot.level
    and (@on_dock is none) == (robot.on_dock is none)
    and (if @on_dock is some(found) and robot.on_dock is some(named) {
      found.minutes == named.minutes
        and found.dock < given.docks.size
        and given.docks[found.dock].name == named.dock
    })
    and given.models.get(robot.model) is some(model)
    and given.travel_minutes.get(robot.zone) is some(travel)
    and @drain == model.drain
    and is_cheapest(@cheapest_drive, @routes)
    and @routes.size == given.docks.size
    and every i, dock in given.docks {
      if @routes[i] is some(route) {
        not hours.is_closed_all_shift(given.shift, dock)
          and model.curves.get(dock.kind) is some(curve)
          and route.curve == curve
          and route.limit == model.charge_limit
          and travel.get(dock.name) is some(minutes)
          and route.minutes == minutes
          and route.cost == model.drain.driving * minutes
      } else {
        not model.curves.has(dock.kind)
          or not travel.has(dock.name)
          or hours.is_closed_all_shift(given.shift, dock)
      }
    }
}
