import ./samples { at, example, set_travel }
import ./warehouse { Demand }

test "a robot has a route only to a compatible dock that its zone can drive to" {
  var given = example([50], :round)
  given.docks.push(Dock { name: "wrong type", kind: "pallet" })
  given.docks.push(Dock { name: "walled off", kind: "fast" })
  given.docks.push(Dock { name: "far", kind: "fast" })
  set_travel(edit given, "north", "wrong type", 1)
  set_travel(edit given, "north", "far", 7)

  robot = Site(given).robots[0]
  expect robot.routes.map(route => route?.minutes) == [2, none, none, 7]
  expect robot.routes[3]?.cost == 7
  expect robot.cheapest_drive == 2
}

test "demand may be in any order, and run past midnight" {
  var given = example([], :round)
  given.shift = Shift { starts_at: at(658), minutes: 5 }
  given.demand = [Demand { from: at(661), robots: 9 }, Demand { from: at(658), robots: 4 }]
  expect Site(given).needed == [4, 4, 4, 9, 9]
}

test "demand has to start with the shift, stay inside it and not repeat" {
  var given = example([], :round)
  given.demand = [Demand { from: at(1), robots: 1 }]
  expect Site(given) fails Problem.no_demand_at_start(at(0))
  given.demand = [Demand { from: at(0), robots: 1 }, Demand { from: at(120), robots: 1 }]
  expect Site(given) fails Problem.demand_outside_shift(at(120))
  given.demand = [Demand { from: at(0), robots: 1 }, Demand { from: at(0), robots: 2 }]
  expect Site(given) fails Problem.repeated_demand(at(0))
}

test "a name can't be repeated" {
  var given = example([50], :round)
  expect Site(Warehouse {
    ..given,
    robots: given.robots + given.robots,
  }) fails Problem.repeated_robot("Bolek")

  expect Site(Warehouse { ..given, docks: given.docks + given.docks }) fails Problem.repeated_dock(
    "D1"
  )
}

test "a name has to refer to something" {
  given = example([50], :round)
  expect Site(Warehouse { ..given, models: Map() }) fails Problem.unknown_model("Bolek", "tote")
  expect Site(Warehouse { ..given, travel_minutes: Map() }) fails Problem.unknown_zone(
    "Bolek",
    "north",
  )
  expect Site(Warehouse { ..given, docks: [] }) fails Problem.unknown_dock("north", "D1")
}

test "a robot on a dock needs the time to gain the energy for both of its drives" {
  var given = example([0], :round)
  samples.put_on_dock(edit given, robot: 0, dock: 0, minutes: 30)
  given.shift.minutes = 2
  expect Site(given).robots[0].on_dock == OnDock { dock: 0, minutes: 30 }
  samples.close(edit given, dock: 0, from: 1, minutes: 1)
  expect Site(given) fails Problem.bad_start("Bolek", "D1", :stays_past_closing(at(1)))
}

test "a robot can't start on a dock that a full battery couldn't take it from and back to" {
  var given = example([100], :round)
  samples.put_on_dock(edit given, robot: 0, dock: 0, minutes: 30)
  set_travel(edit given, "north", "D1", 50)
  expect Site(given).robots[0].on_dock is not none
  set_travel(edit given, "north", "D1", 51)
  expect Site(given) fails Problem.bad_start("Bolek", "D1", :stays_past_shift)
}

test "a robot can't start on a dock that its zone has no drive to" {
  var given = example([50], :round)
  given.docks.push(Dock { name: "D2", kind: "fast" })
  samples.put_on_dock(edit given, robot: 0, dock: 1, minutes: 30)
  expect Site(given) fails Problem.bad_start("Bolek", "D2", :unusable_dock)
}

test "a limit can't be below nearly full, even in a model that no robot has" {
  given = samples.with_limit(example([]), 79.999)
  expect Site(given) fails Problem.limit_below_nearly_full("tote")
}

test "a robot can't start on a dock if it would have to charge past its limit to drive away and back" {
  var given = example([50], :round)
  samples.put_on_dock(edit given, robot: 0, dock: 0, minutes: 30)
  set_travel(edit given, "north", "D1", 45)
  expect Site(samples.with_limit(given, 90)).robots[0].on_dock is not none

  given = samples.with_limit(given, 89.999)
  expect Site(given) fails Problem.bad_start("Bolek", "D1", :stays_past_shift)
  given.robots[0].level = 90
  expect Site(given).robots[0].on_dock is not none
}

test "a robot in its zone is above a level for just as long as is foreseen" (
  one: Level,
  other: Level,
) {
  checked = Site(example([50], waiting: each(Level(0), 0.07, 2)))
  from = max(one, other)
  floor = min(one, other)
  if checked.minutes_above(0, from, floor) is some(minutes) {
    expect checked.level_in_zone(0, from, minutes) >= floor
    expect floor == 0 or checked.level_in_zone(0, from, minutes + 1) < floor
  } else {
    expect checked.level_in_zone(0, from, 100_000) >= floor
  }
}

test "to stay within reach for longer than its reserve lasts, a robot needs the energy to work" {
  checked = Site(example([50], waiting: 0.5))
  expect [0, 30, 40].map(minutes => checked.level_to_stay_in_reach(0, minutes)) == [1, 16, 21]
  expect checked.level_in_zone(0, 21, 40) == 1
}
