import ./battery { Step }
import ./samples {
  at, example, flat_curve, set_travel, with_curve, with_d1_closed, with_docked, with_fast_dock,
  with_lifter, with_limit, with_slow_dock,
}
import ./warehouse { Demand, Dock }
import ./cases/views { first_end, first_to_leave, minutes_missed, turns }

// Returns one strategy's plan, for a case that a better plan would otherwise hide.
pub fn plan_using(given: Warehouse, using: Strategy) -> Plan fails site.Problem {
  plan_with(Site(given), using)
}

test "a robot with the dock to itself charges until it's full" {
  var given = example([22], :round)
  given.shift.minutes = 100
  expect plan(given).bookings == [
    Booking {
      robot: 0,
      dock: 0,
      leaves_at: 0,
      plugs_in_at: 2,
      unplugs_at: 72,
      back_at: 74,
      level_in: 20,
      level_out: 100,
      ending: :full,
    },
  ]
}

test "the most urgent robot goes first, and the next arrives as it leaves" {
  [first, second, ..] = turns(example([60, 22], :round)) else panic("both robots are booked")
  expect first.0 == 1 and second.0 == 0 and second.1 == first.2
}

test "a longer drive doesn't let a robot jump the queue" {
  var given = example([20, 40, 79], :round)
  samples.move_south(edit given, robot: 2, drive: 8)
  expect turns(given).map(turn => turn.0).first_items(2) == [0, 1]
}

test "a robot isn't sent to a dock that it can't reach or use" {
  made = plan(samples.with_dock(example([1.999], :round), "pallet", drive: 0))
  expect made.bookings == []
  expect made.stranded == [Stranded { robot: 0, from: 0 }]
  expect made.below_reserve == [BelowReserve { robot: 0, from: 0, lowest: 1.999 }]
}

test "a robot that's still working isn't sent so far that it would fall below reserve" {
  given = with_fast_dock(example([20, 24], :round), drive: 15)
  expect plan(given).activities[0] == [:driving_to_dock, :working]
}

test "a robot that can still work isn't sent to a free dock while it's nearly full" {
  made = plan(example([81], :round))
  expect made.bookings[0].leaves_at is some(left) and made.levels[left][0] == 79.5
}

test "a robot that has stopped may spend its reserve on the drive, if waiting would spend it too" {
  first = plan(example([11], :round, waiting: 0.009)).bookings[0]
  expect (first.leaves_at, first.level_in) == (0, 9)
  expect plan(example([11], :round, needed: each(0, 1), waiting: 0.008)).bookings == []
}

test "a warehouse with no robots or no docks still gets a plan" {
  var given = example([], :round, needed: 1)
  expect plan(given).shortfalls
    == [Shortfall { from: 0, until: 120, most_missing: 1, robot_minutes: 120 }]

  given = Warehouse { ..example([20], :round), demand: given.demand, docks: [] }
  for _, edit travel in given.travel_minutes { travel.clear() }
  expect plan(given).shortfalls
    == [Shortfall { from: 20, until: 120, most_missing: 1, robot_minutes: 100 }]
}

test "a robot gives up its dock in time to be back for the rush" {
  var given = example([22], :round)
  given.demand.push(Demand { from: at(30), robots: 1 })
  made = plan(given)
  expect made.bookings.map(each => (each.back_at, each.level_out, each.ending))
    == [(30, 72, :needed)]
  expect made.shortfalls == []
}

test "a robot that can last through the rush isn't sent to charge until it's over" {
  var given = example([60], :round)
  given.demand += [Demand { from: at(13), robots: 1 }, Demand { from: at(60), robots: 0 }]
  made = plan(given)
  expect made.bookings[0].leaves_at == 60
  expect made.shortfalls == []
}

test "a robot that can't last goes in the rush, and takes only what the shift needs" {
  given = example([50], :round, needed: 1)
  [only] = plan(given).bookings else panic("one charge is enough")
  expect only.ending == :needed and only.level_out < 50
}

test "a charge isn't cut short for a rush that will be over before the robot is back" {
  var given = example([11], :round, waiting: 0.1)
  given.demand = [Demand { from: at(0), robots: 1 }, Demand { from: at(10), robots: 0 }]
  expect plan(given).bookings[0].ending == :full

  // It does come back for the next one.
  given.demand.push(Demand { from: at(50), robots: 1 })
  expect plan(given).bookings.map(each => (each.back_at, each.ending)) == [(50, :needed)]
}

test "a charge isn't cut short for work if the robot can't be back before the shift ends" {
  var given = example([11], :round, needed: 1, waiting: 0.1)
  given.shift.minutes = each(12..=14)
  expect plan(given).bookings.map(trip => (trip.unplugs_at, trip.ending))
    == [(given.shift.minutes, :shift_over)]
}

test "a charge is cut short for another robot only if that one's minimum charge would fit" {
  var given = example([12, 12], :round)
  given.shift.minutes = 22
  expect turns(given) == [(0, 2, 12), (1, 12, 22)]

  given.shift.minutes = 21
  expect plan(given).bookings.map(each => (each.unplugs_at, each.ending)) == [(21, :shift_over)]
}

test "robots that run low together take short turns, so that none has to stop" {
  made = plan(example([25, 25, 25], :round))
  expect made.bookings.first_items(2).map(each => each.ending) == [:turn_over, :turn_over]
  expect made.bookings[0].level_out < 50
  expect not made.activities.any(row => row.has(:waiting))
  expect made.below_reserve == []
}

test "turns are shorter when everyone has to charge before a rush" {
  var given = example([20, 45, 45], :round)
  expect plan_using(given, Strategy {}).bookings[0].unplugs_at == 33

  // That leaves 48 minutes to share between the two turns that come before the last robot's.
  given.demand.push(Demand { from: at(50), robots: 3 })
  expect plan_using(given, Strategy {}).bookings[0].unplugs_at == 26
}

test "a stranded robot doesn't shorten anyone's turn" {
  expect turns(example([22, 0], :round))[0] == (0, 2, 72)
}

test "nine docks get sixty robots through the afternoon rush" {
  made = plan(samples.sixty_robots())
  expect made.shortfalls == [] and made.below_reserve == [] and made.stranded == []
}

test "the plan is the least harmful of the strategies' plans, when the rush comes early" {
  set_time_limit(120s)
  var given = samples.sixty_robots()
  given.demand[1].robots = 58
  given.demand[1].from = given.shift.starts_at.plus(60)
  harms = strategy.all.map(using => plan_with(Site(given), using).harm()).sorted()
  expect plan(given).harm() == harms[0]
  expect harms[0] < plan_using(given, Strategy {}).harm()
}

fn minutes_worked(made: Plan) -> Int { made.activities.sum(row => row.count(it => it == :working)) }

test "the reserve outranks the rush" {
  given = example([12, 20, 40], :round, needed: 3, waiting: 0.1)
  made = plan(given)
  expect made.below_reserve == [] and made.stranded == []

  // Another plan gets half an hour more work done, at the cost of one robot's reserve.
  others = strategy.all.map(using => plan_with(made.site, using))
  expect others.any(other => {
    other.stranded == []
      and other.below_reserve.size == 1
      and minutes_worked(other) >= minutes_worked(made) + 30
  })

  for other in others.filter(each => each.below_reserve == []) {
    expect minutes_worked(other) <= minutes_worked(made)
  }
}

test "a robot isn't kept at work until it's too late for the charge that would save its reserve" {
  // It has to stop after 116 minutes, and no charge fits if it leaves after 78.
  var given = example([70], :round, needed: 1, waiting: 0.6)
  given.rules.min_charge_minutes = 40
  expect plan(given).below_reserve == []
}

test "two robots below reserve are better than one that's stranded" {
  var given = example([12, 12, 30], :round, needed: 1, waiting: 0.5)
  given.rules.min_charge_minutes = 20
  made = plan(given)
  expect made.stranded == [] and made.below_reserve.size == 2

  others = strategy.all.map(using => plan_with(made.site, using))
  expect others.any(other => {
    other.stranded.size == 1 and other.below_reserve.size == 1 and other.shortfalls == []
  })
}

test "robots take just enough for the shift, if that gets them all charged before the rush" {
  var given = example([14, 33, 55], :round)
  given.demand.push(Demand { from: at(60), robots: 3 })
  made = plan(given)
  expect made.shortfalls == []
  expect made.bookings.map(each => each.robot) == [0, 1, 2]
  expect plan_using(given, Strategy {}).shortfalls != []
}

test "a robot that drops out of reach just as the shift ends is listed as stranded" {
  var given = example([1.04])
  given.shift.minutes = 5
  expect plan(given).levels[5] == [0.99]
  expect plan(given).stranded == [Stranded { robot: 0, from: 5 }]

  given.robots[0].level = 1.05
  expect plan(given).levels[5] == [1]
  expect plan(given).stranded == []
}

test "a robot leaves a dock to one that would be stranded without it" {
  made = plan(with_lifter(with_slow_dock(example([1, 1]))))
  expect made.stranded == []
  expect first_to_leave(made) == [(0, 1, 2, 0), (1, 0, 2, 0)]
}

test "a robot leaves a dock to one that would fall below reserve without it" {
  made = plan(with_lifter(with_slow_dock(example([16, 16]))))
  expect made.below_reserve == []
  expect first_to_leave(made) == [(0, 1, 2, 15), (1, 0, 2, 15)]
}

test "a robot leaves a dock to one that's still at work" {
  given = with_lifter(with_slow_dock(example([17, 18], needed: 2)))
  expect plan(given).below_reserve == []
}

test "a robot keeps the faster dock if leaving it would make the plan no better" {
  expect first_to_leave(plan(with_lifter(with_slow_dock(example([20, 60]))))) == [(0, 0, 2, 19)]
}

test "a robot that waiting would strand goes ahead of one that can wait, and keeps its rank" {
  made = plan(with_lifter(example([2, 2.5]), waiting: 0.2))
  expect made.stranded == []
  expect made.bookings[0].robot == 1
  expect made.ranking == [Rank { robot: 0, minutes_left: 2 }, Rank { robot: 1, minutes_left: 3 }]
}

test "a robot doesn't go ahead if that would make the plan no better" {
  made = plan(with_lifter(example([2, 6]), waiting: 0.2))
  expect made.stranded == []
  expect made.bookings[0].robot == 0
}

test "one plan can both let a robot go ahead and leave it its dock" {
  made = plan(with_lifter(with_slow_dock(example([1, 2.5, 2])), waiting: 0.2))
  expect made.stranded == []
  expect first_to_leave(made) == [(0, 1, 2, 0), (1, 0, 2, 1.5)]
}

test "a robot spends its reserve to leave a dock to one whose other dock is closed" {
  var given = with_fast_dock(with_slow_dock(example([16, 16.2]), drive: 3))
  given = with_lifter(given, waiting: 2)
  samples.close(edit given, dock: 2, from: 0, minutes: 60)
  made = plan(given)
  expect made.stranded == []
  expect first_to_leave(made) == [(0, 1, 3, 14.5), (1, 0, 2, 15.2)]
}

test "a robot gets its turn at the good dock, when its other dock is closed or far away" {
  var closed = with_fast_dock(example([20, 24]))
  samples.close(edit closed, dock: 1, from: 0, minutes: 60)
  for given in [closed, with_fast_dock(example([20, 24]), drive: 20)] {
    expect plan(given).below_reserve == []
    expect turns(given).first_items(2).map(turn => (turn.0, turn.1)) == [(0, 2), (1, 16)]
  }
}

test "a robot stays put if that keeps the reserve that a long drive would spend" {
  var given = with_fast_dock(example([20]), drive: 15)
  given.shift.minutes = 40
  samples.close(edit given, dock: 0, from: 5, minutes: 100)
  made = plan(given)
  expect made.bookings == [] and made.levels[40] == [15.68]
}

test "a robot doesn't stay put for its reserve's sake if that would strand it" {
  // It would end the shift with 18.8%, and its drive takes 19.5%.
  var given = example([20])
  set_travel(edit given, "north", "D1", 39)
  made = plan(given)
  expect made.stranded == [] and made.below_reserve.size == 1
}

test "a needed robot charges once, when only a distant dock is open in time" {
  limit = each(Level(80), 90, 100)
  var given = with_limit(with_fast_dock(example([25]), drive: 10), limit)
  given.shift.minutes = 480
  given.demand[0].robots = 1
  for _, edit tote in given.models { tote.drain.working = 0.1 }
  samples.close(edit given, dock: 0, from: 0, minutes: 120)
  made = plan(given)
  expect made.bookings.size == 1 and made.below_reserve == []
  expect minutes_missed(made) <= 50
}

test "a plan that gives up work for one robot's reserve doesn't top up another that's needed" {
  // The first has to go long before it stops, and the second can last the shift.
  var given = example([70, 79], :round, needed: 2, waiting: 0.6)
  given.rules.min_charge_minutes = 40
  made = plan(given)
  expect made.below_reserve == []
  expect made.bookings.map(each => each.robot) == [0]
}

test "a tiny peak early in a curve doesn't cut charges short" {
  var given = example([25])
  given.shift.minutes = 480
  given.demand[0].robots = 1
  set_travel(edit given, "north", "D1", 8)
  usual = [Step { up_to: 80, per_minute: 2 }, Step { up_to: 100, per_minute: 0.5 }]
  made = plan(with_curve(given, [Step { up_to: 5, per_minute: 2.001 }] + usual))
  expect made.bookings == plan(given).bookings
  expect minutes_missed(made) <= 142
}
