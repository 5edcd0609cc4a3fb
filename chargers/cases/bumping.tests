// When a nearly full robot is unplugged for a newcomer, and which one is.
import ../battery { Step }
import ../booking { Booking }
import ../chargers { plan, plan_using }
import ../clock
import ../samples {
  at, example, flat_curve, set_travel, with_curve, with_docked, with_fast_dock, with_limit,
}
import ../strategy { Strategy }
import ../warehouse { Demand, Warehouse }
import ./views { first_end, turns }

// Bolek and Lolek are both just short of nearly full, and neither will last the shift.
fn nearly_full_pair(drive: clock.Minutes, minimum: warehouse.Period) -> Warehouse {
  var given = example([79, 79])
  given.shift.minutes = 180
  given.rules.min_charge_minutes = minimum
  set_travel(edit given, "north", "D1", drive)
  given
}

test "a robot is bumped as soon as it's nearly full and its charging has slowed" {
  first = plan(example([22, 40], :round)).bookings[0]
  expect first.ending == :bumped(1)
  expect (first.unplugs_at, first.back_at, first.level_out) == (32, 34, 80)
}

test "a robot isn't bumped before its minimum charge" {
  var given = example([22, 40], :round)
  given.rules.min_charge_minutes = 45
  expect turns(given)[0] == (0, 2, 47)
}

test "a nearly full robot isn't bumped until its charging slows" {
  var given = example([22, 40], :round)
  given.rules.nearly_full = 60
  expect plan(given).bookings[0].level_out == 80
}

test "a robot whose charging has slowed isn't bumped until it's nearly full" {
  var given = example([22, 40], :round)
  given.rules.nearly_full = 85
  expect plan(given).bookings[0].level_out == 85
}

test "a robot on a flat curve is never bumped" {
  given = with_curve(example([22, 40], :round), flat_curve(2))
  expect plan(given).bookings[0].ending == :full
}

test "a robot isn't bumped while it charges at nine tenths of its fastest rate or more" {
  given = with_docked(example([81, 40]), minutes: 30)
  fastest = Step { up_to: 80, per_minute: 2 }
  curves: List<battery.Curve> = [
    [Step { up_to: 5, per_minute: 2.001 }, Step { up_to: 100, per_minute: 2 }],
    [fastest, Step { up_to: 100, per_minute: 1.8 }],
  ]

  for curve in curves {
    expect not plan(with_curve(given, curve)).bookings.any(each => each.ending is :bumped(_))
  }

  slower = with_curve(given, [fastest, Step { up_to: 100, per_minute: 1.799 }])
  expect first_end(slower) == (2, 84.598, :bumped(1))
}

test "a robot isn't bumped during a slow step between two fast ones" {
  curve = [
    Step { up_to: 80, per_minute: 2 },
    Step { up_to: 85, per_minute: 0.5 },
    Step { up_to: 90, per_minute: 1.8 },
    Step { up_to: 100, per_minute: 0.5 },
  ]

  given = with_curve(with_docked(example([81, 40]), minutes: 30), curve)
  expect first_end(given) == (11, 90.4, :bumped(1))
}

test "a robot isn't bumped until it would get back fit to work" {
  var given = example([60, 70], :round)
  given.rules.reserve = 79

  // It needs 2% to drive back, 0.5% to work for a minute, and 2% to reach the dock again.
  first = plan_using(given, Strategy { shortest_turn: 35 }).bookings[0]
  expect (first.ending, first.level_out) == (:bumped(1), 83.5)
}

test "a robot is bumped as soon as its trip has paid for itself, and breaking even isn't enough" {
  made = plan(nearly_full_pair(drive: 10, minimum: each(10, 11)))
  expect made.bookings[0] == Booking {
    robot: 0,
    dock: 0,
    leaves_at: 0,
    plugs_in_at: 10,
    unplugs_at: 22,
    back_at: 32,
    level_in: 74,
    level_out: 84.5,
    ending: :bumped(1),
  }

  expect made.levels[32][0] == 79.5
}

test "a longer drive takes longer to pay for" {
  made = plan(nearly_full_pair(drive: 20, minimum: 10))
  first = made.bookings[0]
  expect (first.robot, first.leaves_at, first.plugs_in_at, first.level_in) == (0, 0, 20, 69)
  expect first.unplugs_at >= 43 and made.levels[43][0] == 89.5
}

test "a short minimum charge doesn't let a robot be bumped at a loss" {
  made = plan(nearly_full_pair(drive: 6, minimum: 5))
  first = made.bookings[0]
  expect (first.robot, first.leaves_at, first.plugs_in_at, first.level_in) == (0, 0, 6, 76)
  expect first.unplugs_at >= 13 and made.levels[13][0] == 82.5
}

test "a robot is bumped in the first minute that the rules allow, whatever the drive and minimum" {
  drive = each(0..=25)
  minimum = each(1..=30)
  made = plan_using(nearly_full_pair(drive, minimum), Strategy {})
  first = made.bookings[0]
  expect first.ending == :bumped(1)
  for minute in first.plugs_in_at..=first.unplugs_at {
    level = made.levels[minute][0]
    level_back = level - made.site.robots[0].drain.driving * drive
    may_be_bumped = minute >= first.plugs_in_at + minimum and level >= 80 and level_back > 79
    expect may_be_bumped == (minute == first.unplugs_at)
  }
}

test "every trip pays for itself when sixty robots start nearly full" {
  var given = samples.sixty_robots()
  given.rules.min_charge_minutes = 5
  for edit robot in given.robots { robot.level = 80 }
  made = plan(given)
  expect made.bookings.any(trip => trip.ending is :bumped(_))
  for trip in made.bookings {
    left = trip.leaves_at else panic("no robot starts on a dock")
    driven = (trip.plugs_in_at - left) + (trip.back_at - trip.unplugs_at)
    expect trip.level_out - trip.level_in > made.site.robots[trip.robot].drain.driving * driven
  }
}

test "a robot is bumped below its limit, and has left by itself at it" {
  expect first_end(with_limit(example([22, 40], :round), 80.001)) == (32, 80, :bumped(1))
  expect first_end(with_limit(example([22, 40], :round), 80)) == (32, 80, :at_limit)
}

test "nobody is bumped for a robot that will last the shift" {
  expect plan(example([22, 75], :round)).bookings[0].ending == :full
}

test "nobody is bumped for a robot that's nearly full, even one that has had to stop" {
  var given = example([60, 81], :round)
  given.rules.reserve = 75
  samples.move_south(edit given, robot: 1, drive: 6)
  made = plan_using(given, Strategy { shortest_turn: 35 })
  expect made.activities[0][1] == :waiting
  expect made.bookings.first_items(2).map(each => (each.robot, each.plugs_in_at))
    == [(0, 2), (1, 37)]
  expect made.bookings[0].ending == :turn_over
}

test "a robot isn't said to be bumped by one that stays put after all" {
  var given = with_docked(example([85, 15.9]), minutes: 30)
  given.shift.minutes = 40
  made = plan(given)
  expect made.below_reserve == []
  expect made.bookings.map(each => (each.robot, each.ending)) == [(0, :turn_unused)]
}

test "of two robots that start on docks the fuller is bumped, whichever dock is listed first" {
  var given = with_docked(with_fast_dock(example([81, 97, 40])), minutes: 30, count: 2)
  if each(false, true) { given.docks.reverse() }
  [bolek, lolek, ..] = plan(given).bookings else panic("both are booked")
  expect (lolek.unplugs_at, lolek.level_out, lolek.ending) == (2, 98, :bumped(2))
  expect bolek.ending == :full
}

test "the emptier of two robots on docks is bumped, if that makes a better plan" {
  // All three are needed from 13:20, and only D1 is fast enough for Tola to last the shift by then.
  var given = with_docked(with_fast_dock(example([81, 97, 40])), minutes: 30, count: 2)
  given.demand.push(Demand { from: at(20), robots: 3 })
  given.docks[1].kind = "standard"
  slower = [Step { up_to: 80, per_minute: 1 }, Step { up_to: 100, per_minute: 0.5 }]
  given = with_curve(given, slower, "standard")
  if each(false, true) { given.docks.reverse() }
  made = plan(given)
  expect made.shortfalls == [] and made.bookings[0].ending == :bumped(2)
}
