// Each of these generated warehouses is built around bookings that save every robot, so the planner
// has to do as well.
import random
import ./battery { Level, Percent }
import ./chargers
import ./clock
import ./samples { example, set_travel }
import ./warehouse { Dock, Drain, Model, Robot, Warehouse }

// Adds a robot with a model and a zone of its own, which have its name. It has no dock yet, and its
// drives use 1% a minute.
fn add_robot(edit given: Warehouse, name: Str, level: Level, waiting: Level) {
  given.models[name] = Model { drain: Drain { working: 0.5, driving: 1, waiting }, curves: Map() }
  given.robots.push(Robot { name, model: name, zone: name, level })
}

fn set_rate(edit given: Warehouse, name: Str, kind: Str, per_minute: Int) {
  edit model = given.models.get(name) else panic("the robot has been added")
  model.curves[kind] = samples.flat_curve(percent(per_minute))
}

fn percent(whole: Int) -> Percent { Percent.units(whole * 1000) }

type Obstacle = no_curve | no_drive | too_far

// Each robot can use the first few docks, at least up to the one with its own number. None of them
// can wait for a minute and still get to a dock with `margin` left.
fn with_a_dock_each(seed: u32, margin: Level) -> Warehouse {
  var rng = random.new(seed)
  var given = Warehouse { ..example([], :round), docks: [], travel_minutes: Map() }
  given.shift.minutes = 30
  count = 2 + rng.below(4)
  given.demand[0].robots = u32(rng.below(count + 1))
  for dock in 0..count { given.docks.push(Dock { name: "D{dock}", kind: "D{dock}" }) }

  for robot in 0..count {
    name = "R{robot}"
    drive = 1 + rng.below(5)
    last_usable = robot + rng.below(count - robot)
    add_robot(edit given, name, margin + percent(drive), waiting: 0.2)
    for dock in 0..count {
      obstacle: Obstacle? = if dock > last_usable { Obstacle.all[rng.below(3)] } else { none }
      if obstacle != :no_curve { set_rate(edit given, name, "D{dock}", 1 + rng.below(3)) }
      if obstacle != :no_drive {
        set_travel(edit given, name, "D{dock}", if obstacle == :too_far { 16 } else { drive })
      }
    }
  }

  rng.shuffle(edit given.robots)
  rng.shuffle(edit given.docks)
  given
}

test "nobody is stranded when there's a dock for each robot" (seed: u32) {
  expect chargers.plan(with_a_dock_each(seed, margin: 0)).stranded == []
}

test "nobody falls below reserve when there's a dock for each robot" (seed: u32) {
  reserve = example([], :round).rules.reserve
  expect chargers.plan(with_a_dock_each(seed, margin: reserve)).below_reserve == []
}

// Robots that have stopped work share one dock. Each can wait for the shortest useful charges of
// those that were added before it, and little longer. They lose energy at different rates, though
// none so fast that it needs a second charge. With `is_alike`, they drive and charge alike.
fn with_time_for_each(seed: u32, count: Size, is_alike: Bool) -> Warehouse {
  var rng = random.new(seed), given = example([], :round)
  given.demand[0].robots = u32(rng.below(count + 1))

  var free_at = 0, drive = 0, rate = 0
  for robot in 0..count {
    if robot == 0 or not is_alike {
      drive = 1 + rng.below(6)
      rate = 1 + rng.below(3)
    }

    name = "R{robot}"
    waiting = Percent.units(1 + rng.below(80))
    leaves_at = max(free_at - drive, 0)
    add_robot(edit given, name, percent(drive) + waiting * (leaves_at + rng.below(15)), waiting)
    set_rate(edit given, name, "fast", rate)
    set_travel(edit given, name, "D1", drive)

    // That's enough for the reserve, two drives and a minute's work.
    free_at =
      leaves_at + drive + max((11 + 2 * drive).ceil_div(rate), given.rules.min_charge_minutes)
  }

  rng.shuffle(edit given.robots)
  given
}

test "nobody is stranded in a queue that has time for each robot" (seed: u32) {
  expect chargers.plan(with_time_for_each(seed, count: 4, is_alike: true)).stranded == []
}

test "nobody is stranded behind a longer drive or a slower charge that could have waited" (
  seed: u32,
) {
  expect chargers.plan(with_time_for_each(seed, count: 2, is_alike: false)).stranded == []
}

// Robots that have stopped work share one dock, which closes just after each could have had a
// minimum charge, in the order that they were added. That's enough to wait out the closing, though
// at the slower rate it isn't enough to work. None of them can wait it out with no charge.
fn with_time_before_closing(seed: u32, count: Size) -> Warehouse {
  var rng = random.new(seed), given = example([], :round)
  given.demand[0].robots = u32(rng.below(count + 1))
  minimum = given.rules.min_charge_minutes

  var free_at = 0
  for robot in 0..count {
    name = "R{robot}"
    rate = 1 + rng.below(2)
    drive = 1 + rng.below(4 * rate)
    waiting = Percent.units(1 + rng.below(19))
    leaves_at = max(free_at - drive, 0)
    add_robot(edit given, name, percent(drive) + waiting * (leaves_at + rng.below(40)), waiting)
    set_rate(edit given, name, "fast", rate)
    set_travel(edit given, name, "D1", drive)
    free_at = leaves_at + drive + minimum
  }

  samples.close(edit given, dock: 0, from: free_at + rng.below(5), minutes: 70 + rng.below(50))
  rng.shuffle(edit given.robots)
  given
}

test "nobody is stranded behind a closing that leaves time for each robot" (seed: u32) {
  set_time_limit(120s)
  expect chargers.plan(with_time_before_closing(seed, count: each(2..=4))).stranded == []
}

test "three robots fit before a closing in just one order, which is neither by drive nor by urgency" {
  var given = example([], :round)
  robots: List<(Str, Level, Level, clock.Minutes)> = [
    ("first", 2.085, 0.005, 2),
    ("second", 6.2, 0.02, 6),
    ("third", 1.231, 0.011, 1),
  ]
  for (name, level, waiting, drive) in robots {
    add_robot(edit given, name, level, waiting)
    set_rate(edit given, name, "fast", 2)
    set_travel(edit given, name, "D1", drive)
  }

  samples.close(edit given, dock: 0, from: 32, minutes: 100)
  expect chargers.plan(given).bookings.map(each => (each.robot, each.plugs_in_at))
    == [(0, 2), (1, 12), (2, 22)]
}

// Each robot can work until those that were added before it have had a minimum charge at D1, and
// then reach it with its reserve. Such turns keep three robots going, so they need no other dock.
fn with_poor_docks(seed: u32, count: Size) -> Warehouse {
  var rng = random.new(seed)
  var given =
    example(List.filled_by(count, robot => percent(12 + 5 * robot + rng.below(5))), :round)
  given.demand[0].robots = u32(rng.below(count + 1))
  for _, edit model in given.models { model.drain.waiting = Percent.units(rng.below(200)) }

  for dock in 1..=1 + rng.below(2) {
    name = "D{dock + 1}"
    given.docks.push(Dock { name, kind: "fast" })
    is_far = rng.below(2) == 0
    set_travel(edit given, "north", name, if is_far { 5 + rng.below(20) } else { 1 + rng.below(3) })
    if not is_far {
      samples.close(edit given, dock, from: rng.below(10), minutes: 20 + rng.below(100))
    }
  }

  rng.shuffle(edit given.robots)
  rng.shuffle(edit given.docks)
  given
}

test "nobody falls below reserve for having a closed or distant dock as well as a good one" (
  seed: u32,
) {
  expect chargers.plan(with_poor_docks(seed, count: each(1..=3))).below_reserve == []
}

// Each dock has a robot that has had its minimum, and that won't be full by the time that the last
// robot could get there. That one won't last the shift, so it bumps one of them.
fn with_every_dock_taken(seed: u32) -> Warehouse {
  var rng = random.new(seed)
  count = 2 + rng.below(3)
  levels = List.filled_by(count, _ => Percent.units(80_000 + rng.below(17_000)))
  var given = example((levels + [percent(17 + rng.below(40))]).map(level => Level(level)), :round)
  given.docks.clear()
  for dock in 0..count {
    given.docks.push(Dock { name: "D{dock + 1}", kind: "fast" })
    set_travel(edit given, "north", "D{dock + 1}", 1 + rng.below(5))
    samples.put_on_dock(edit given, robot: dock, dock, minutes: 30)
  }

  rng.shuffle(edit given.docks)
  given
}

test "of robots that start on docks, the one that would be unplugged fullest gives way" (
  seed: u32,
) {
  made = chargers.plan(with_every_dock_taken(seed))
  newcomer = made.site.robots.size - 1
  trip = made.bookings[newcomer]
  expect (trip.robot, trip.leaves_at) == (newcomer, 0)

  stays = made.bookings[..newcomer]
  chosen = stays.first_where(stay => stay.dock == trip.dock) else panic("every dock is taken")
  expect chosen.ending == :bumped(newcomer)
  for stay in stays {
    drive = stay.back_at - stay.unplugs_at
    expect made.levels[drive][stay.robot] <= chosen.level_out
  }
}
