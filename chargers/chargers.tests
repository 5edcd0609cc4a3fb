// Which of the strategies' plans is returned, and what it reports. The planner's choices within a
// plan are tested by topic, in cases/.
import ./samples { example }

// Returns one strategy's plan, for a case that a better plan would otherwise hide.
pub fn plan_using(given: Warehouse, using: Strategy) -> Plan fails site.Problem {
  plan_with(Site(given), using)
}

fn minutes_worked(made: Plan) -> Int { made.activities.sum(row => row.count(it => it == :working)) }

test "a warehouse with no robots or no docks still gets a plan" {
  var given = example([], :round, needed: 1)
  expect plan(given).shortfalls
    == [Shortfall { from: 0, until: 120, most_missing: 1, robot_minutes: 120 }]

  given = Warehouse { ..example([20], :round), demand: given.demand, docks: [] }
  for _, edit travel in given.travel_minutes { travel.clear() }
  expect plan(given).shortfalls
    == [Shortfall { from: 20, until: 120, most_missing: 1, robot_minutes: 100 }]
}

test "a robot that drops out of reach just as the shift ends is listed as stranded" {
  var given = example([1.04])
  given.shift.minutes = 5
  expect plan(given).levels[5] == [0.99]
  expect plan(given).stranded == [Stranded { robot: 0, from: 5 }]

  given.robots[0].level = 1.05
  expect plan(given).levels[5] == [1]
  expect plan(given).stranded == []
}

test "nine docks get sixty robots through the afternoon rush" {
  made = plan(samples.sixty_robots())
  expect made.shortfalls == [] and made.below_reserve == [] and made.stranded == []
}

test "the plan is the least harmful of the strategies' plans, when the rush comes early" {
  set_time_limit(120s)
  var given = samples.sixty_robots()
  given.demand[1].robots = 58
  given.demand[1].from = given.shift.starts_at.plus(60)
  harms = strategy.all.map(using => plan_with(Site(given), using).harm()).sorted()
  expect plan(given).harm() == harms[0]
  expect harms[0] < plan_using(given, Strategy {}).harm()
}

test "the reserve outranks the rush" {
  given = example([12, 20, 40], :round, needed: 3, waiting: 0.1)
  made = plan(given)
  expect made.below_reserve == [] and made.stranded == []

  // Another plan gets half an hour more work done, at the cost of one robot's reserve.
  others = strategy.all.map(using => plan_with(made.site, using))
  expect others.any(other => {
    other.stranded == []
      and other.below_reserve.size == 1
      and minutes_worked(other) >= minutes_worked(made) + 30
  })

  for other in others.filter(each => each.below_reserve == []) {
    expect minutes_worked(other) <= minutes_worked(made)
  }
}

test "two robots below reserve are better than one that's stranded" {
  var given = example([12, 12, 30], :round, needed: 1, waiting: 0.5)
  given.rules.min_charge_minutes = 20
  made = plan(given)
  expect made.stranded == [] and made.below_reserve.size == 2

  others = strategy.all.map(using => plan_with(made.site, using))
  expect others.any(other => {
    other.stranded.size == 1 and other.below_reserve.size == 1 and other.shortfalls == []
  })
}
