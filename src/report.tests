import /chargers/clock { ClockTime }
import /chargers/samples { at, example, with_slow_dock }
import /chargers/warehouse { Demand }

test "the report leads with shortfalls and with robots in trouble" {
  var given = example([90, 1.5], :round)
  given.shift.minutes = 10
  given.demand.push(Demand { from: at(4), robots: 3 })

  expect text(chargers.plan(given)) == """
    2 robots and 1 dock, from 13:00 to 13:10

    Too few robots working
    From   Until  Most missing  Robot-minutes
    13:04  13:10             2             12

    Below reserve
    Robot  From   Lowest
    Lolek  13:00    1.5%

    Unable to reach any dock
    Robot  From
    Lolek  13:00

    Ranking at 13:00
    Robot  Level  Minutes until out of reach
    Lolek   1.5%                     already
    Bolek  90.0%                         176

    Bookings: none

    Predicted levels
    Robot  13:00  13:10
    Bolek  90.0%  85.0%
    Lolek   1.5%   1.5%

    """
}

test "the report doesn't say that others need a turn when nobody takes one" {
  // Lolek goes to D2, so the next robot on D1 is Bolek again.
  report = text(chargers.plan(with_slow_dock(example([20, 20]))))
  [first, second, ..] =
    report.lines().filter(line => line.starts_with("D1")) else panic("D1 has two bookings")
  expect first.contains("Bolek") and second.contains("Bolek")
  expect first.contains("13:02-13:14") and first.ends_with("others were expected")
}

test "the report says that the dock closes" {
  var given = example([14])
  samples.close(edit given, dock: 0, from: 20, minutes: 100)
  expect text(chargers.plan(given))
    .contains("D1    Bolek  13:00   13:02-13:20  13:22  13.0%  49.0%  the dock closes\n")
}

test "a dock that's closed all shift is left out of the report" {
  var given = with_slow_dock(example([14, 35, 60]))
  samples.close(edit given, dock: 1, from: 0, minutes: 120)
  expect text(chargers.plan(given)) == text(chargers.plan(example([14, 35, 60])))
}

test "the report's times go on past midnight" {
  var given = example([14])
  given.shift.starts_at = ClockTime { since_midnight: 23 * 60 + 30 }
  given.demand[0].from = given.shift.starts_at
  made = chargers.plan(samples.with_d1_closed(given, from: 40, minutes: 80))
  expect made.bookings.size == 1

  report = text(made)
  expect report.starts_with("1 robot and 1 dock, from 23:30 to 01:30\n")
  expect report.contains("D1    Bolek  23:30   23:32-00:10  00:12  13.0%  83.0%  the dock closes\n")
}

test "a dock whose type is misspelled is counted, though no robot can use it" {
  var given = example([60])
  given.docks[0].kind = "Fast"
  report = text(chargers.plan(given))
  expect report.starts_with("1 robot and 1 dock,") and report.contains("Bookings: none\n")
  expect report.contains("Below reserve\nRobot  From   Lowest\nBolek  14:31   14.7%\n")
  expect report.contains("Unable to reach any dock\nRobot  From\nBolek  13:00\n")
}
