// The warehouses that tests start from, and ways to change them.
import json
import ./battery { Curve, Level, Step }
import ./clock { ClockTime }
import ./warehouse { Closure, Demand, Dock, OnDock, Robot, Warehouse }

pub const three_robots_json: Str = embed "../examples/three-robots.json"
pub const sixty_robots_json: Str = embed "../examples/warehouse.json"

pub fn sixty_robots() -> Warehouse { json.decode_strict<Warehouse>(sixty_robots_json) }

// With `round` figures, the reserve is 10%, the drive uses 2%, and waiting uses nothing.
pub type Figures = as_written | round

// The three-robot example, but with a robot at each of these levels, and this many needed
// throughout. The first three are Bolek, Lolek and Tola.
//
// It's two hours with one dock, D1, and a minimum charge of 10 minutes. A robot uses 0.5% a minute
// at work, and gains 2% a minute up to 80%, which is nearly full, and then 0.5%. As it's written,
// the reserve is 15%, the drive takes 2 minutes and 1%, and waiting uses 0.01% a minute.
pub fn example(
  levels: [Level],
  figures: Figures = :as_written,
  needed: u32 = 0,
  waiting: Level? = none,
) -> Warehouse {
  var given = json.decode_strict<Warehouse>(three_robots_json)
  given.demand = [Demand { from: at(0), robots: needed }]
  given.robots = List.filled_by(levels.size, i => {
    name: Text = given.robots.get(i)?.name else "R{i + 1}"
    Robot { ..given.robots[0], name, level: levels[i] }
  })

  edit tote = given.models.get("tote") else panic("the example has a tote")
  if figures is :round {
    given.rules.reserve = 10
    tote.drain.driving = 1
    tote.drain.waiting = 0
  }

  if waiting is some(drain) { tote.drain.waiting = drain }
  given
}

// Returns the time at this minute of the example's shift, which starts at 13:00.
pub fn at(minute: Size) -> ClockTime { ClockTime { since_midnight: 13 * 60 }.plus(minute) }

pub fn set_travel(edit given: Warehouse, zone: Str, dock: Str, minutes: clock.Minutes) {
  given.travel_minutes.get_or_insert(zone, Map()).put(dock, minutes)
}

// Moves the robot to a zone of its own, this many minutes from D1.
pub fn move_south(edit given: Warehouse, robot: Size, drive: clock.Minutes) {
  set_travel(edit given, "south", "D1", drive)
  given.robots[robot].zone = "south"
}

pub fn close(edit given: Warehouse, dock: Size, from: Size, minutes: warehouse.Period) {
  given.docks[dock].closed.push(Closure { from: given.shift.starts_at.plus(from), minutes })
}

pub fn put_on_dock(edit given: Warehouse, robot: Size, dock: Size, minutes: clock.Minutes) {
  given.robots[robot].on_dock = OnDock { dock: given.docks[dock].name, minutes }
}

pub fn with_d1_closed(take given: Warehouse, from: Size, minutes: warehouse.Period) -> Warehouse {
  close(edit given, dock: 0, from, minutes)
  given
}

// The first robot has been on D1 for this many minutes, the second on D2, and so on up to `count`.
pub fn with_docked(take given: Warehouse, minutes: clock.Minutes, count: Size = 1) -> Warehouse {
  for robot in 0..count { put_on_dock(edit given, robot, dock: robot, minutes) }
  given
}

// Makes Lolek a lifter, which is like the example's tote, and so can use only D1.
pub fn with_lifter(take given: Warehouse, waiting: Level = 0.01) -> Warehouse {
  var lifter = example([]).models.get("tote") else panic("the example has a tote")
  lifter.drain.waiting = waiting
  given.models["lifter"] = lifter
  given.robots[1].model = "lifter"
  given
}

// Gives every model this limit.
pub fn with_limit(take given: Warehouse, limit: Level) -> Warehouse {
  for _, edit model in given.models { model.charge_limit = limit }
  given
}

// Gives every model this curve for that type of dock.
pub fn with_curve(take given: Warehouse, curve: Curve, kind: Str = "fast") -> Warehouse {
  for _, edit model in given.models { model.curves[kind] = curve }
  given
}

pub fn flat_curve(per_minute: battery.Rate) -> Curve { [Step { up_to: 100, per_minute }] }

// Adds another dock like D1, this many minutes away. The second is D2, and so on.
pub fn with_fast_dock(take given: Warehouse, drive: clock.Minutes = 2) -> Warehouse {
  with_dock(given, "fast", drive)
}

// Adds a dock that gives 1% a minute all the way to full.
pub fn with_slow_dock(take given: Warehouse, drive: clock.Minutes = 2) -> Warehouse {
  with_curve(with_dock(given, "standard", drive), flat_curve(1), "standard")
}

pub fn with_dock(take given: Warehouse, kind: Str, drive: clock.Minutes) -> Warehouse {
  name = "D{given.docks.size + 1}"
  given.docks.push(Dock { name, kind })
  set_travel(edit given, "north", name, drive)
  given
}

pub fn without_first_dock(take given: Warehouse) -> Warehouse {
  gone = given.docks.remove(0)
  for _, edit travel in given.travel_minutes { _ = travel.swap_remove(gone.name) }
  given
}
