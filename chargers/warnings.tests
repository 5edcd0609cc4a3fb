import ./samples { example }
import ./schedule { Visit }
import ./site { Site }
import ./warehouse { Warehouse }

fn without_charging(given: Warehouse) -> Schedule {
  var played = Schedule(Site(given))
  for _ in 0..given.shift.minutes { played.advance() }
  played
}

test "short minutes in a row make one period" {
  one_working: List<Activity> = [:working, :charging, :waiting, :driving_back, :driving_to_dock]
  expect shortfalls([2, 4, 1, 0, 3], List.filled(5, one_working)) == [
    Shortfall { from: 0, until: 2, most_missing: 3, robot_minutes: 4 },
    Shortfall { from: 4, until: 5, most_missing: 2, robot_minutes: 2 },
  ]
}

test "a robot is named once it's below reserve, and not for being at it" {
  expect below_reserve(without_charging(example([50, 10, 9.999], :round)))
    == [BelowReserve { robot: 2, from: 0, lowest: 9.999 }]
}

test "a robot that waits too long falls below reserve, and then is stranded" {
  played = without_charging(example([12, 100], :round, waiting: 0.125))
  expect below_reserve(played) == [BelowReserve { robot: 0, from: 17, lowest: 0 }]
  expect stranded(played) == [Stranded { robot: 0, from: 81 }]
}

test "a robot is stranded only if it's out of reach by the end of the shift" {
  var given = example([12], :round, waiting: 0.125)
  given.shift.minutes = each(81, 82)
  expect stranded(without_charging(given)) == [Stranded { robot: 0, from: 81 }]
  given.shift.minutes = 80
  expect stranded(without_charging(given)) == []
}

test "a robot that's on a trip at the end isn't stranded, however low it is" {
  var played = Schedule(Site(example([2], :round)))
  played.book(Visit { robot: 0, dock: 0, minutes: 10, ending: :full })
  played.advance()
  expect played.level(0) == 1
  expect stranded(played) == []
}

test "a robot with no compatible dock is stranded from the start" {
  var given = example([100], :round)
  given.docks[0].kind = "pallet"
  expect stranded(without_charging(given)) == [Stranded { robot: 0, from: 0 }]
}
