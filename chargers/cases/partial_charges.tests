// When a charge is cut short for the rush, or for other robots' turns.
import ../battery { Step }
import ../booking { Booking }
import ../chargers { plan, plan_using }
import ../samples { at, example, set_travel, with_curve }
import ../strategy { Strategy }
import ../warehouse { Demand }
import ./views { minutes_missed, turns }

test "a robot with the dock to itself charges until it's full" {
  var given = example([22], :round)
  given.shift.minutes = 100
  expect plan(given).bookings == [
    Booking {
      robot: 0,
      dock: 0,
      leaves_at: 0,
      plugs_in_at: 2,
      unplugs_at: 72,
      back_at: 74,
      level_in: 20,
      level_out: 100,
      ending: :full,
    },
  ]
}

test "a robot gives up its dock in time to be back for the rush" {
  var given = example([22], :round)
  given.demand.push(Demand { from: at(30), robots: 1 })
  made = plan(given)
  expect made.bookings.map(each => (each.back_at, each.level_out, each.ending))
    == [(30, 72, :needed)]
  expect made.shortfalls == []
}

test "a robot that can't last goes in the rush, and takes only what the shift needs" {
  given = example([50], :round, needed: 1)
  [only] = plan(given).bookings else panic("one charge is enough")
  expect only.ending == :needed and only.level_out < 50
}

test "a charge isn't cut short for a rush that will be over before the robot is back" {
  var given = example([11], :round, waiting: 0.1)
  given.demand = [Demand { from: at(0), robots: 1 }, Demand { from: at(10), robots: 0 }]
  expect plan(given).bookings[0].ending == :full

  // It does come back for the next one.
  given.demand.push(Demand { from: at(50), robots: 1 })
  expect plan(given).bookings.map(each => (each.back_at, each.ending)) == [(50, :needed)]
}

test "a charge isn't cut short for work if the robot can't be back before the shift ends" {
  var given = example([11], :round, needed: 1, waiting: 0.1)
  given.shift.minutes = each(12..=14)
  expect plan(given).bookings.map(trip => (trip.unplugs_at, trip.ending))
    == [(given.shift.minutes, :shift_over)]
}

test "a tiny peak early in a curve doesn't cut charges short" {
  var given = example([25])
  given.shift.minutes = 480
  given.demand[0].robots = 1
  set_travel(edit given, "north", "D1", 8)
  usual = [Step { up_to: 80, per_minute: 2 }, Step { up_to: 100, per_minute: 0.5 }]
  made = plan(with_curve(given, [Step { up_to: 5, per_minute: 2.001 }] + usual))
  expect made.bookings == plan(given).bookings
  expect minutes_missed(made) <= 142
}

test "robots that run low together take short turns, so that none has to stop" {
  made = plan(example([25, 25, 25], :round))
  expect made.bookings.first_items(2).map(each => each.ending) == [:turn_over, :turn_over]
  expect made.bookings[0].level_out < 50
  expect not made.activities.any(row => row.has(:waiting))
  expect made.below_reserve == []
}

test "turns are shorter when everyone has to charge before a rush" {
  var given = example([20, 45, 45], :round)
  expect plan_using(given, Strategy {}).bookings[0].unplugs_at == 33

  // That leaves 48 minutes to share between the two turns that come before the last robot's.
  given.demand.push(Demand { from: at(50), robots: 3 })
  expect plan_using(given, Strategy {}).bookings[0].unplugs_at == 26
}

test "robots take just enough for the shift, if that gets them all charged before the rush" {
  var given = example([14, 33, 55], :round)
  given.demand.push(Demand { from: at(60), robots: 3 })
  made = plan(given)
  expect made.shortfalls == []
  expect made.bookings.map(each => each.robot) == [0, 1, 2]
  expect plan_using(given, Strategy {}).shortfalls != []
}

test "a charge is cut short for another robot only if that one's minimum charge would fit" {
  var given = example([12, 12], :round)
  given.shift.minutes = 22
  expect turns(given) == [(0, 2, 12), (1, 12, 22)]

  given.shift.minutes = 21
  expect plan(given).bookings.map(each => (each.unplugs_at, each.ending)) == [(21, :shift_over)]
}

test "a stranded robot doesn't shorten anyone's turn" {
  expect turns(example([22, 0], :round))[0] == (0, 2, 72)
}
