import ./battery { Step }
import ./samples { example }
import ./clock
import ./warehouse

fn visit(robot: Size, minutes: Size) -> Visit { Visit { robot, dock: 0, minutes, ending: :full } }

fn Schedule.advance_to(edit self, minute: Size) {
  while @now() < minute { @advance() }
}

test "a robot drives to its dock, charges, drives back and works" {
  var schedule = Schedule(Site(example([50], :round)))
  schedule.book(visit(0, 10))
  schedule.advance_to(15)

  expect [0, 2, 12, 14, 15].map(minute => schedule.levels[minute][0]) == [50, 48, 68, 66, 65.5]
  expect [1, 2, 11, 12, 13, 14].map(minute => schedule.activities[minute][0])
    == [:driving_to_dock, :charging, :charging, :driving_back, :driving_back, :working]
  expect schedule.bookings[0].level_in == 48 and schedule.bookings[0].level_out == 68
}

test "a robot stops work while it can still reach a dock with its reserve" {
  var schedule = Schedule(Site(example([13], :round)))
  schedule.advance_to(3)
  expect schedule.activities.map(row => row[0]) == [:working, :working, :waiting]
  expect schedule.level(0) == 12
}

test "the next robot may arrive just as the dock comes free, and no sooner" {
  var schedule = Schedule(Site(example([50, 50], :round)))
  schedule.book(visit(0, 10))
  schedule.advance_to(9)
  expect not schedule.allows(visit(1, 10))
  schedule.advance()
  expect schedule.allows(visit(1, 10))
  expect not schedule.allows(visit(0, 10))
}

test "a visit needs the energy for the drive, and has to fit between the minimum and the shift's end" {
  schedule = Schedule(Site(example([2, 1.999], :round)))
  expect schedule.allows(visit(0, 10)) and schedule.allows(visit(0, 118))
  expect not schedule.allows(visit(0, 9)) and not schedule.allows(visit(0, 119))
  expect not schedule.allows(visit(1, 10))
}

test "a visit needs a dock that the robot can use" {
  var given = example([50], :round)
  given.docks[0].kind = "pallet"
  expect not Schedule(Site(given)).allows(Visit { ..visit(0, 10), dock: each(0, 1) })
}

test "a visit has to gain more than its two drives use" {
  var given = example([30], :round)
  samples.set_travel(edit given, "north", "D1", 30)
  schedule = Schedule(Site(given))
  expect schedule.allows(visit(0, 31)) and not schedule.allows(visit(0, each(14, 15, 30)))
}

test "a newcomer bumps a robot only once it's nearly full" {
  var schedule = Schedule(Site(example([52, 50], :round)))
  schedule.book(visit(0, 40))
  schedule.advance_to(14)
  expect not schedule.allows(visit(1, 10))
  schedule.advance()
  expect schedule.allows(visit(1, 10))

  schedule.book(visit(1, 10))
  first = schedule.bookings[0]
  expect (first.unplugs_at, first.back_at, first.level_out, first.ending)
    == (17, 19, 80, :bumped(1))
}

test "a robot on a flat curve isn't bumped, even once it's full" {
  given = samples.with_curve(example([82, 50], :round), samples.flat_curve(2))
  var schedule = Schedule(Site(given))
  schedule.book(visit(0, 40))
  schedule.advance_to(20)
  expect schedule.level(0) == 100
  expect not schedule.allows(visit(1, 10))
}

test "a robot that arrives nearly full still gets its minimum charge" {
  var schedule = Schedule(Site(example([90, 50], :round)))
  schedule.book(visit(0, 20))
  schedule.advance_to(9)
  expect not schedule.allows(visit(1, 10))
  schedule.advance()
  expect schedule.allows(visit(1, 10))
}

test "a newcomer bumps a robot only once its trip has paid for itself" {
  var given = example([90, 20], :round)
  samples.move_south(edit given, robot: 0, drive: 4)
  given.rules.min_charge_minutes = 3

  // In the shorter shift, the drive back ends after it, and still counts in full.
  given.shift.minutes = each(120, 24)
  var schedule = Schedule(Site(given))
  schedule.book(visit(0, 20))
  schedule.advance_to(18)
  expect not schedule.allows(visit(1, 3))
  schedule.advance()
  expect schedule.allows(visit(1, 3))

  schedule.book(visit(1, 3))
  first = schedule.bookings[0]
  expect (first.unplugs_at, first.back_at, first.level_in, first.level_out) == (21, 25, 86, 94.5)
}

// Two robots at this level, of which the first starts on the dock.
fn with_one_docked(level: Level, minutes: clock.Minutes) -> warehouse.Warehouse {
  samples.with_docked(example([level, level], :round), minutes)
}

test "a stay covers the rest of the minimum, and the energy for two drives" {
  (minutes_had, shortest) = each((4, 6), (30, 2))
  schedule = Schedule(Site(with_one_docked(0, minutes_had)))
  expect schedule.allows_stay(visit(0, shortest))
    and not schedule.allows_stay(visit(0, shortest - 1))
  expect not schedule.allows_stay(visit(1, 10))
}

test "a stay can't be moved into the past, or once another robot has booked the dock" {
  var schedule = Schedule(Site(with_one_docked(50, minutes: 30)))
  schedule.advance_to(5)
  expect schedule.allows_stay(visit(0, 5)) and not schedule.allows_stay(visit(0, 4))
  schedule.change_stay(visit(0, 7))
  schedule.book(visit(1, 10))
  expect not schedule.allows_stay(visit(0, 8))
}

test "a robot that starts on a dock isn't bumped until it could drive to its zone and back" {
  var given = with_one_docked(85, minutes: 30)
  samples.move_south(edit given, robot: 0, drive: 45)
  schedule = Schedule(Site(given))
  expect schedule.bumped(0, 9, 1) is none and schedule.bumped(0, 10, 1)?.level_out == 90
}

test "a visit or a stay can go on at the limit only for the minimum, and has to say that it's there" {
  at_limit = Visit { ..visit(0, 10), ending: :at_limit }
  sent = Schedule(Site(samples.with_limit(example([70], :round), 80)))
  expect sent.allows(at_limit)
  expect not sent.allows(Visit { ..at_limit, minutes: 11 }) and not sent.allows(visit(0, 10))

  docked = Schedule(Site(samples.with_limit(with_one_docked(60, minutes: 30), 80)))
  expect docked.allows_stay(at_limit)
  expect not docked.allows_stay(Visit { ..at_limit, minutes: each(9, 11) })
}
