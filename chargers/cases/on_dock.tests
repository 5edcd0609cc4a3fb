// What becomes of a robot that starts on a dock. bumping.tests has which of several is bumped.
import ../chargers { plan }
import ../samples { at, example, with_docked, with_slow_dock }
import ../warehouse { Demand }
import ../warnings { BelowReserve, Shortfall }
import ./views { first_to_leave, turns }

test "a robot on a dock is ranked by its level" {
  expect plan(with_docked(example([35, 14, 60]), minutes: 4)).ranking
    == plan(example([35, 14, 60])).ranking
}

test "a full robot on a dock is unplugged at once, if it has had its minimum" {
  made = plan(with_docked(example([100]), minutes: each(10, 30)))
  first = made.bookings[0]
  expect (first.plugs_in_at, first.unplugs_at, first.back_at, first.ending) == (0, 0, 2, :full)
  expect made.levels[2] == [99]
  expect turns(with_docked(example([100]), minutes: 9))[0] == (0, 0, 1)
}

test "an empty robot on a dock goes on charging, and isn't stranded" {
  given = with_docked(example([0], needed: 1), minutes: 30)
  made = plan(given)
  expect made.activities[0] == [:charging]
  expect made.below_reserve == [BelowReserve { robot: 0, from: 0, lowest: 0 }]
  expect made.stranded == []
}

test "a robot on a dock may finish its minimum just as the dock closes" {
  var given = with_docked(example([70]), minutes: 4)
  samples.close(edit given, dock: 0, from: 6, minutes: 30)
  first = plan(given).bookings[0]
  expect (first.unplugs_at, first.level_out, first.ending) == (6, 80.5, :dock_closes)
}

test "a robot on a dock that's needed has the rest of its minimum, and goes back to work" {
  given = with_docked(example([70], needed: 1), minutes: 4)
  made = plan(given)
  first = made.bookings[0]
  expect (first.unplugs_at, first.level_out, first.ending) == (6, 80.5, :needed)
  expect made.activities.find([:working]) == 8
  expect made.shortfalls == [Shortfall { from: 0, until: 8, most_missing: 1, robot_minutes: 8 }]
}

test "a robot on a dock is unplugged at once for a short rush that has begun" {
  var given = with_docked(example([40], needed: 1), minutes: 30)
  given.demand.push(Demand { from: at(20), robots: 0 })
  first = plan(given).bookings[0]
  expect (first.unplugs_at, first.ending) == (0, :needed)
}

test "when a rush needs one of two robots on docks, the fuller goes back and the other stays" {
  var given = with_docked(with_slow_dock(example([60, 70])), minutes: 30, count: 2)
  given.demand.push(Demand { from: at(20), robots: 1 })
  expect plan(given).bookings.first_items(2).map(each => (each.back_at, each.ending))
    == [(52, :full), (20, :needed)]
}

test "a robot on a dock gives way once it has had its minimum, counting what it's had" {
  [first, second, ..] =
    plan(with_docked(example([85, 14]), minutes: 4)).bookings else panic("both are booked")
  expect (first.robot, first.unplugs_at, first.level_out) == (0, 6, 88)
  expect (second.robot, second.leaves_at, second.plugs_in_at, second.level_in) == (1, 4, 6, 12.96)

  // That charge hasn't paid for two drives.
  sooner = plan(with_docked(example([85, 14]), minutes: 30)).bookings[1]
  expect (sooner.robot, sooner.plugs_in_at) == (1, 2)
}

test "a robot on a dock lets another have a turn, though it's far from full" {
  [first, second, ..] =
    plan(with_docked(example([30, 14]), minutes: 4)).bookings else panic("both are booked")
  expect (first.unplugs_at, first.ending, second.robot, second.plugs_in_at) == (6, :turn_over, 1, 6)
}

test "a robot stays on its dock if the one that needs a turn has a free dock to go to" {
  made = plan(with_docked(with_slow_dock(example([30, 14])), minutes: 30))
  expect made.bookings[0].ending == :full
  expect first_to_leave(made) == [(1, 1, 2, 13)]
}

test "when one robot needs a turn, only the fuller of two on docks makes way" {
  given = with_docked(with_slow_dock(example([30, 78, 14])), minutes: 30, count: 2)
  expect plan(given).bookings.first_items(2).map(each => each.ending) == [:full, :turn_over]
}
