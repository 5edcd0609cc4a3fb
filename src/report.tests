import /chargers/samples { at, one_dock }
import /chargers/warehouse { Demand }

test "the report leads with shortfalls and with robots in trouble" {
  var given = one_dock([90, 1.5])
  given.shift.minutes = 10
  given.demand.push(Demand { from: at(4), robots: 3 })

  expect text(chargers.plan(given)) == """
    2 robots and 1 dock, from 12:00 to 12:10

    Too few robots working
    From   Until  Most missing  Robot-minutes
    12:04  12:10             2             12

    Below reserve
    Robot  From   Lowest
    R2     12:00    1.5%

    Unable to reach any dock
    Robot  From
    R2     12:00

    Ranking at 12:00
    Robot  Level  Minutes until out of reach
    R2      1.5%                     already
    R1     90.0%                         176

    Bookings: none

    Predicted levels
    Robot  12:00  12:10
    R1     90.0%  85.0%
    R2      1.5%   1.5%

    """
}

test "the report doesn't say that others need a turn when nobody takes one" {
  // Lolek goes to D2, so the next robot on D1 is Bolek again.
  report = text(chargers.plan(samples.with_slow_dock([20, 20])))
  [first, second, ..] =
    report.lines().filter(line => line.starts_with("D1")) else panic("D1 has two bookings")
  expect first.contains("Bolek") and second.contains("Bolek")
  expect first.contains("13:02-13:14") and first.ends_with("others were expected")
}

test "the report says that the dock closes" {
  var given = samples.from_example([14])
  samples.close(edit given, dock: 0, from: 20, minutes: 100)
  expect text(chargers.plan(given))
    .contains("D1    Bolek  13:00   13:02-13:20  13:22  13.0%  49.0%  the dock closes\n")
}

test "a dock that's closed all shift is left out of the report" {
  var given = samples.with_slow_dock([14, 35, 60])
  samples.close(edit given, dock: 1, from: 0, minutes: 120)
  expect text(chargers.plan(given)) == text(chargers.plan(samples.from_example([14, 35, 60])))
}
