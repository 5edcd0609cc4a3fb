// Whether a robot is sent to charge at all, or stays put.
import ../battery { Level }
import ../chargers { plan }
import ../samples { at, example, set_travel, with_fast_dock, with_limit }
import ../warehouse { Demand }
import ../warnings { BelowReserve, Stranded }
import ./views { minutes_missed }

test "a robot isn't sent to a dock that it can't reach or use" {
  made = plan(samples.with_dock(example([1.999], :round), "pallet", drive: 0))
  expect made.bookings == []
  expect made.stranded == [Stranded { robot: 0, from: 0 }]
  expect made.below_reserve == [BelowReserve { robot: 0, from: 0, lowest: 1.999 }]
}

test "a robot plugs in as it leaves, if its dock is no drive away" {
  var given = example([14])
  set_travel(edit given, "north", "D1", 0)
  first = plan(given).bookings[0]
  expect (first.leaves_at, first.plugs_in_at, first.level_in) == (0, 0, 14)
  expect (first.unplugs_at, first.back_at, first.level_out, first.ending) == (73, 73, 100, :full)
}

test "a robot that can still work isn't sent to a free dock while it's nearly full" {
  made = plan(example([81], :round))
  expect made.bookings[0].leaves_at is some(left) and made.levels[left][0] == 79.5
}

test "a robot that's still working isn't sent so far that it would fall below reserve" {
  given = with_fast_dock(example([20, 24], :round), drive: 15)
  expect plan(given).activities[0] == [:driving_to_dock, :working]
}

test "a robot that has stopped may spend its reserve on the drive, if waiting would spend it too" {
  first = plan(example([11], :round, waiting: 0.009)).bookings[0]
  expect (first.leaves_at, first.level_in) == (0, 9)
  expect plan(example([11], :round, needed: each(0, 1), waiting: 0.008)).bookings == []
}

test "a robot stays put if that keeps the reserve that a long drive would spend" {
  var given = with_fast_dock(example([20]), drive: 15)
  given.shift.minutes = 40
  samples.close(edit given, dock: 0, from: 5, minutes: 100)
  made = plan(given)
  expect made.bookings == [] and made.levels[40] == [15.68]
}

test "a needed robot stays put though its dock is near, and a lower reserve gets it charged" {
  var given = example([15.5], needed: 1, waiting: 0)
  given.shift.minutes = 480
  made = plan(given)
  expect made.bookings == [] and made.below_reserve == [] and minutes_missed(made) == 480

  given.rules.reserve = 14.5
  charged = plan(given)
  first = charged.bookings[0]
  expect (first.leaves_at, first.plugs_in_at, first.level_in) == (0, 2, 14.5)
  expect charged.below_reserve == []
}

test "a robot doesn't stay put for its reserve's sake if that would strand it" {
  // It would end the shift with 18.8%, and its drive takes 19.5%.
  var given = example([20])
  set_travel(edit given, "north", "D1", 39)
  made = plan(given)
  expect made.stranded == [] and made.below_reserve.size == 1
}

test "a robot that can last through the rush isn't sent to charge until it's over" {
  var given = example([60], :round)
  given.demand += [Demand { from: at(13), robots: 1 }, Demand { from: at(60), robots: 0 }]
  made = plan(given)
  expect made.bookings[0].leaves_at == 60
  expect made.shortfalls == []
}

test "a robot isn't kept at work until it's too late for the charge that would save its reserve" {
  // It has to stop after 116 minutes, and no charge fits if it leaves after 78.
  var given = example([70], :round, needed: 1, waiting: 0.6)
  given.rules.min_charge_minutes = 40
  expect plan(given).below_reserve == []
}

test "a needed robot charges once, when only a distant dock is open in time" {
  limit = each(Level(80), 90, 100)
  var given = with_limit(with_fast_dock(example([25]), drive: 10), limit)
  given.shift.minutes = 480
  given.demand[0].robots = 1
  for _, edit tote in given.models { tote.drain.working = 0.1 }
  samples.close(edit given, dock: 0, from: 0, minutes: 120)
  made = plan(given)
  expect made.bookings.size == 1 and made.below_reserve == []
  expect minutes_missed(made) <= 50
}

test "a plan that gives up work for one robot's reserve doesn't top up another that's needed" {
  // The first has to go long before it stops, and the second can last the shift.
  var given = example([70, 79], :round, needed: 2, waiting: 0.6)
  given.rules.min_charge_minutes = 40
  made = plan(given)
  expect made.below_reserve == []
  expect made.bookings.map(each => each.robot) == [0]
}
