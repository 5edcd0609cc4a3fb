// Small warehouses for the tests to start from.
import json
import ./battery { Level, Step }
import ./clock { ClockTime }
import ./warehouse { Closure, Demand, Dock, Drain, Model, OnDock, Robot, Rules, Shift, Warehouse }

// Returns the time at this minute of the sample shift, which starts at 12:00.
pub fn at(minute: Size) -> ClockTime { ClockTime { since_midnight: 12 * 60 }.plus(minute) }

// Two hours with one dock, and a robot at each of these levels, none of which is needed. A robot
// uses 0.5% a minute at work, and the drive takes 2 minutes and 2%. It gains 2% a minute up to 80%,
// and then 0.5%.
pub fn one_dock(levels: [Level]) -> Warehouse {
  curve = [Step { up_to: 80, per_minute: 2 }, Step { up_to: 100, per_minute: 0.5 }]
  var tote = Model { drain: Drain { working: 0.5, driving: 1, waiting: 0 }, curves: Map() }
  tote.curves["fast"] = curve

  var given = Warehouse {
    shift: Shift { starts_at: at(0), minutes: 120 },
    rules: Rules { reserve: 10, nearly_full: 80, min_charge_minutes: 10 },
    demand: [Demand { from: at(0), robots: 0 }],
    models: Map(),
    docks: [Dock { name: "D1", kind: "fast" }],
    travel_minutes: Map(),
    robots: [],
  }

  given.models["tote"] = tote
  set_travel(edit given, "north", "D1", 2)
  for i, level in levels {
    given.robots.push(Robot { name: "R{i + 1}", model: "tote", zone: "north", level })
  }

  given
}

pub fn set_travel(edit given: Warehouse, zone: Str, dock: Str, minutes: clock.Minutes) {
  given.travel_minutes.get_or_insert(zone, Map()).put(dock, minutes)
}

pub fn close(edit given: Warehouse, dock: Size, from: Size, minutes: warehouse.Period) {
  given.docks[dock].closed.push(Closure { from: given.shift.starts_at.plus(from), minutes })
}

pub fn put_on_dock(edit given: Warehouse, robot: Size, dock: Size, minutes: clock.Minutes) {
  given.robots[robot].on_dock = OnDock { dock: given.docks[dock].name, minutes }
}

// Gives every model this limit.
pub fn with_limit(take given: Warehouse, limit: Level) -> Warehouse {
  for _, edit model in given.models { model.charge_limit = limit }
  given
}

pub fn without_first_dock(take given: Warehouse) -> Warehouse {
  gone = given.docks.remove(0)
  for _, edit travel in given.travel_minutes { _ = travel.swap_remove(gone.name) }
  given
}

const three_robots: Str = embed "../examples/three-robots.json"

// The example with just its first robots, of Bolek, Lolek and Tola, at these levels. None is
// needed.
pub fn from_example(levels: [Level]) -> Warehouse {
  var given = json.decode_strict<Warehouse>(three_robots)
  given.demand = [Demand { from: given.shift.starts_at, robots: 0 }]
  given.robots.truncate(levels.size)
  for i, level in levels { given.robots[i].level = level }
  given
}

// The same with a second dock, which is as near as the first but charges more slowly.
pub fn with_slow_dock(levels: [Level]) -> Warehouse {
  var given = from_example(levels)
  given.docks.push(Dock { name: "D2", kind: "standard" })
  set_travel(edit given, "north", "D2", 2)
  for _, edit tote in given.models {
    tote.curves["standard"] = [Step { up_to: 100, per_minute: 1 }]
  }

  given
}

// The example with a second fast dock, this many minutes away.
pub fn with_fast_dock(levels: [Level], drive: clock.Minutes) -> Warehouse {
  var given = from_example(levels)
  given.docks.push(Dock { name: "D2", kind: "fast" })
  set_travel(edit given, "north", "D2", drive)
  given
}
