import ./audit/generator { generate, with_random_closings, with_random_docked }
import ./dispatch
import ./site { Site }
import ./strategy { Strategy }
import ./warnings

fn harm_of(played: Schedule) -> (Size, Size, Int) {
  missed = warnings.shortfalls(played.site.needed, played.activities).sum(it => it.robot_minutes)
  (warnings.stranded(played).size, warnings.below_reserve(played).size, missed)
}

// That's why `plan` needn't keep the plans as they were first played.
test "dropping trips makes a plan better, and changes nothing for other robots" (seed: u32) {
  set_time_limit(120s)
  var given =
    with_random_docked(with_random_closings(generate(seed, is_extreme: false), seed), seed)
  for i, edit robot in given.robots {
    if i % 3 == 2 and robot.on_dock is none { robot.level = given.rules.reserve + 1 }
  }

  for _, edit model in given.models { model.drain.waiting = 0.005 }
  using = Strategy { heeds_demand: each(false, true), shortest_turn: each(0, 35) }
  var before = Schedule(Site(given))
  while before.now() < given.shift.minutes {
    dispatch.dispatch(edit before, using)
    before.advance()
  }

  var after = copy before
  drop_needless_trips(edit after)
  expect after.bookings == before.bookings or harm_of(after) < harm_of(before)
  for robot in 0..given.robots.size {
    trips = before.bookings.count(trip => trip.robot == robot)
    if after.bookings.count(trip => trip.robot == robot) == trips {
      expect after.levels.map(row => row[robot]) == before.levels.map(row => row[robot])
    }
  }
}
