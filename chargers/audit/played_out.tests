// Plans generated warehouses, and plays each plan out on the model of the floor.
import ../battery { Percent }
import ../chargers
import ../samples { at }
import ../warehouse { Demand, Warehouse }
import ./floor { model_of, to_nearest_dock }
import ./generator { generate, with_random_closings, with_random_docked, with_random_limits }

fn audit(given: Warehouse) { floor.audit(given, chargers.plan(given)) }

test "a plan plays out as it predicts, in a busy warehouse" (seed: u32) {
  audit(generate(seed, is_extreme: false))
}

test "a plan plays out as it predicts, with extreme numbers" (seed: u32) {
  audit(generate(seed, is_extreme: true))
}

test "a plan plays out as it predicts, when docks close" (seed: u32, is_extreme: Bool) {
  audit(with_random_closings(generate(seed, is_extreme), seed))
}

test "a plan plays out as it predicts, when robots start on docks" (seed: u32, is_extreme: Bool) {
  given = generate(seed, is_extreme)
  audit(with_random_docked(given, seed))
  audit(with_random_docked(with_random_closings(given, seed), seed))
}

test "a plan plays out as it predicts, when models have limits" (seed: u32, is_extreme: Bool) {
  given = with_random_limits(generate(seed, is_extreme), seed)
  audit(given)
  audit(with_random_docked(with_random_closings(given, seed), seed))
}

// Here a robot at its limit can be too low to work, and many reach it within their minimum charge.
test "a plan plays out as it predicts, when robots start around their limit" (seed: u32) {
  var given = generate(seed, is_extreme: false)
  given.rules.nearly_full = 30
  given.rules.reserve = each(5, 28)
  for i, edit robot in given.robots { robot.level = Percent.units(26_000 + i * 1000) }
  audit(with_random_docked(samples.with_limit(given, 30), seed))
}

// These robots could be bumped soon after they plug in, while their trips have gained little.
test "a plan plays out as it predicts, when robots start just short of nearly full" (seed: u32) {
  var given = generate(seed, is_extreme: false)
  given.shift.minutes = 240
  given.rules.min_charge_minutes = 1
  given.demand = [Demand { from: at(0), robots: 0 }]
  for edit robot in given.robots { robot.level = given.rules.nearly_full - 1 }
  audit(given)
}

// Here a nearly full robot can be too low to work, whether it's the newcomer or the one on the
// dock.
test "a plan plays out as it predicts, when the reserve is just short of nearly full" (seed: u32) {
  var given = generate(seed, is_extreme: false)
  given.rules.reserve = given.rules.nearly_full - 0.5
  for i, edit robot in given.robots {
    robot.level = if i % 2 == 0 { given.rules.nearly_full } else { given.rules.reserve }
  }

  audit(given)
}

// Here a robot that has stopped can often wait out the shift, but not drive far, on what it has
// above its reserve.
test "a plan plays out as it predicts, when robots start just above reserve" (seed: u32) {
  var given = with_random_closings(generate(seed, is_extreme: false), seed)
  for _, edit model in given.models { model.drain.waiting = 0.005 }
  for i, edit robot in given.robots { robot.level = given.rules.reserve + Percent.units(i * 700) }
  audit(given)
}

// No charge fits in these shifts, and the robots drop out of reach a minute apart.
test "a plan plays out as it predicts, when robots run flat around the shift's end" (seed: u32) {
  var given = generate(seed, is_extreme: false)
  given.shift.minutes = each(1..=4)
  given.rules.min_charge_minutes = 5
  given.demand.truncate(1)
  for robot in 0..given.robots.size {
    drive = to_nearest_dock(given, robot) else continue
    given.robots[robot].level = drive + model_of(given, robot).drain.waiting * robot
  }

  audit(given)
}
