// Plays each plan out on a model of the floor, for generated warehouses. The model works from the
// engineer's input and the bookings alone, and shares no code with the planner.
import json
import random
import ./battery { Level, Percent, Step }
import ./booking { Booking }
import ./chargers { Plan }
import ./dispatch
import ./hindsight
import ./ranking
import ./rescue
import ./samples { at }
import ./schedule { Activity, Schedule }
import ./site { Site }
import ./strategy { Strategy }
import ./warehouse { Demand, Dock, Drain, Model, Robot, Rules, Shift, Warehouse }
import ./warnings { BelowReserve, Shortfall, Stranded }

test "a plan plays out as it predicts, in a busy warehouse" (seed: u32) {
  audit(generate(seed, is_extreme: false))
}

test "a plan plays out as it predicts, with extreme numbers" (seed: u32) {
  audit(generate(seed, is_extreme: true))
}

test "a plan plays out as it predicts, when docks close" (seed: u32, is_extreme: Bool) {
  audit(with_closures(generate(seed, is_extreme), seed))
}

test "a plan plays out as it predicts, when robots start on docks" (seed: u32, is_extreme: Bool) {
  given = generate(seed, is_extreme)
  audit(with_robots_on_docks(given, seed))
  audit(with_robots_on_docks(with_closures(given, seed), seed))
}

test "a plan plays out as it predicts, when models have limits" (seed: u32, is_extreme: Bool) {
  given = with_limits(generate(seed, is_extreme), seed)
  audit(given)
  audit(with_robots_on_docks(with_closures(given, seed), seed))
}

// Here a robot at its limit can be too low to work, and many reach it within their minimum charge.
test "a plan plays out as it predicts, when robots start around their limit" (seed: u32) {
  var given = generate(seed, is_extreme: false)
  given.rules.nearly_full = 30
  given.rules.reserve = each(5, 28)
  for i, edit robot in given.robots { robot.level = Percent.units(26_000 + i * 1000) }
  audit(with_robots_on_docks(samples.with_limit(given, 30), seed))
}

// These robots could be bumped soon after they plug in, while their trips have gained little.
test "a plan plays out as it predicts, when robots start just short of nearly full" (seed: u32) {
  var given = generate(seed, is_extreme: false)
  given.shift.minutes = 240
  given.rules.min_charge_minutes = 1
  given.demand = [Demand { from: at(0), robots: 0 }]
  for edit robot in given.robots { robot.level = given.rules.nearly_full - 1 }
  audit(given)
}

// Here a nearly full robot can be too low to work, whether it's the newcomer or the one on the
// dock.
test "a plan plays out as it predicts, when the reserve is just short of nearly full" (seed: u32) {
  var given = generate(seed, is_extreme: false)
  given.rules.reserve = given.rules.nearly_full - 0.5
  for i, edit robot in given.robots {
    robot.level = if i % 2 == 0 { given.rules.nearly_full } else { given.rules.reserve }
  }

  audit(given)
}

// Here a robot that has stopped can often wait out the shift, but not drive far, on what it has
// above its reserve.
test "a plan plays out as it predicts, when robots start just above reserve" (seed: u32) {
  var given = with_closures(generate(seed, is_extreme: false), seed)
  for _, edit model in given.models { model.drain.waiting = 0.005 }
  for i, edit robot in given.robots { robot.level = given.rules.reserve + Percent.units(i * 700) }
  audit(given)
}

// No charge fits in these shifts, and the robots drop out of reach a minute apart.
test "a plan plays out as it predicts, when robots run flat around the shift's end" (seed: u32) {
  var given = generate(seed, is_extreme: false)
  given.shift.minutes = each(1..=4)
  given.rules.min_charge_minutes = 5
  given.demand.truncate(1)
  for robot in 0..given.robots.size {
    drive = to_nearest_dock(given, robot) else continue
    given.robots[robot].level = drive + model_of(given, robot).drain.waiting * robot
  }

  audit(given)
}

// Whatever bookings can be made when no robot is needed can also be made in a rush.
test "no demand makes a plan worse for stranding or for the reserve" (seed: u32) {
  set_time_limit(120s)
  var given = generate(seed, is_extreme: false)

  // With a long minimum charge, a robot that leaves it late may not get a turn at all.
  given.rules.min_charge_minutes += each(0, 45)
  quiet = chargers.plan(Warehouse { ..given, demand: [Demand { from: at(0), robots: 0 }] })

  everyone: List<Demand> = [Demand { from: at(0), robots: u32(given.robots.size) }]
  for demand in [given.demand, everyone] {
    busy = chargers.plan(Warehouse { ..given, demand })
    expect (busy.stranded.size, busy.below_reserve.size)
      <= (quiet.stranded.size, quiet.below_reserve.size)
  }
}

fn expect_same_without_first_dock(given: Warehouse) {
  closed = chargers.plan(given)
  deleted = chargers.plan(samples.without_first_dock(given))
  expect closed.bookings == deleted.bookings.map(each => Booking { ..each, dock: each.dock + 1 })
  expect closed.ranking == deleted.ranking and closed.levels == deleted.levels
  expect closed.shortfalls == deleted.shortfalls and closed.stranded == deleted.stranded
  expect closed.below_reserve == deleted.below_reserve
}

test "a dock that two periods close for the whole shift counts as left out" (seed: u32) {
  var given = with_closures(generate(seed, is_extreme: false), seed)
  half = given.shift.minutes / 2
  samples.close(edit given, dock: 0, from: half, minutes: 1440)
  samples.close(edit given, dock: 0, from: 0, minutes: max(half, 1))
  expect_same_without_first_dock(given)
}

test "closing one of nine docks all shift is the same as deleting it" {
  set_time_limit(120s)
  var given = samples.sixty_robots()
  samples.close(edit given, dock: 0, from: 0, minutes: 480)
  expect_same_without_first_dock(given)
}

// Each line has the robots stranded, the robots below reserve and the robot-minutes missed in the
// plan for `pinned(line)`, as the planner was when `charge_limit` had just been added.
const old_harms: Str = embed "../test/old-harms.txt"

test "no warehouse gets a worse plan than it used to" {
  set_time_limit(120s)
  line = each(0..600)
  [stranded, below_reserve, missed] = old_harms.lines()[line].words().filter_map(n => n.to_int())
    else panic("a line has three numbers")

  given = pinned(u32(line))
  if not slows_after_the_fastest_step(given) { return }
  made = chargers.plan(given)
  expect (made.stranded.size, made.below_reserve.size, made.shortfalls.sum(it => it.robot_minutes))
    <= (stranded, below_reserve, missed)
}

// The later ones have closed docks and at most one robot on a dock, and the last have limits too.
fn pinned(line: u32) -> Warehouse {
  seed = line % 200
  var given = generate(seed, is_extreme: seed % 4 == 0)
  if line < 200 { return given }
  if line >= 400 { given = with_limits(given, seed) }
  given = with_robots_on_docks(with_closures(given, seed), seed)
  first = given.robots.find_where(robot => robot.on_dock is not none) else return given
  for edit robot in given.robots[first + 1..] { robot.on_dock = none }
  given
}

// The old plans took every curve to slow there, so they're no measure for one that doesn't.
fn slows_after_the_fastest_step(given: Warehouse) -> Bool {
  given.models.all((_, model) => {
    model.curves.all((_, curve) => {
      curve.max_by(step => (step.per_minute, step.up_to))?.up_to == battery.slows_at(curve)
    })
  })
}

// That's why `plan` needn't try those strategies.
test "rescuing changes nothing where it's said not to be needed" (seed: u32, is_extreme: Bool) {
  var given = generate(seed, is_extreme)
  if each(false, true) { given = with_limits(given, seed) }
  if each(false, true) {
    given = with_robots_on_docks(with_closures(given, seed), seed)
  }

  var current = Schedule(Site(given))
  if rescue.may_be_needed(current.site) { return }

  while current.now() < current.site.shift.minutes {
    ranked =
      ranking.rank(current).map(rank => rank.robot).filter(robot => current.trip(robot) is none)
    for before in [ranked, ranked.reversed()] {
      var line = copy before
      rescue.reorder(edit line, current)
      expect line == before
    }

    dispatch.dispatch(edit current, Strategy {})
    current.advance()
  }
}

// That's why `plan` needn't keep the plans as they were first played.
test "dropping trips makes a plan better, and changes nothing for other robots" (seed: u32) {
  set_time_limit(120s)
  var given = with_robots_on_docks(with_closures(generate(seed, is_extreme: false), seed), seed)
  for i, edit robot in given.robots {
    if i % 3 == 2 and robot.on_dock is none { robot.level = given.rules.reserve + 1 }
  }

  for _, edit model in given.models { model.drain.waiting = 0.005 }
  using = Strategy { heeds_demand: each(false, true), shortest_turn: each(0, 35) }
  var before = Schedule(Site(given))
  while before.now() < given.shift.minutes {
    dispatch.dispatch(edit before, using)
    before.advance()
  }

  var after = copy before
  hindsight.drop_needless_trips(edit after)
  expect after.bookings == before.bookings or harm_of(after) < harm_of(before)
  for robot in 0..given.robots.size {
    trips = before.bookings.count(trip => trip.robot == robot)
    if after.bookings.count(trip => trip.robot == robot) == trips {
      expect after.levels.map(row => row[robot]) == before.levels.map(row => row[robot])
    }
  }
}

fn harm_of(played: Schedule) -> (Size, Size, Int) {
  missed = warnings.shortfalls(played.site.needed, played.activities).sum(it => it.robot_minutes)
  (warnings.stranded(played).size, warnings.below_reserve(played).size, missed)
}

fn audit(given: Warehouse) {
  made = chargers.plan(given)
  expect made.levels.size == given.shift.minutes + 1
  expect made.bookings.map(each => each.leaves_at else -1).is_sorted()
  expect made.bookings.filter(each => each.leaves_at is none).map(each => given.robots[each.robot])
    == given.robots.filter(robot => robot.on_dock is not none)
  for each in made.bookings { audit_booking(given, made, each) }
  for minute in 0..given.shift.minutes {
    plugged_in = made.bookings.filter(each => each.plugs_in_at <= minute < each.unplugs_at)
    expect Set.of(plugged_in.map(each => each.dock)).size == plugged_in.size
  }

  for robot in 0..given.robots.size { audit_robot(given, made, robot) }
  expect made.shortfalls == expected_shortfalls(given, made)
  audit_ranking(given, made)
}

fn audit_ranking(given: Warehouse, made: Plan) {
  expect made.ranking.map(rank => rank.robot).sorted() == List.filled_by(given.robots.size, i => i)
  expect made.ranking.map(rank => (rank.minutes_left else -1, rank.robot)).is_sorted()
  for rank in made.ranking {
    level = given.robots[rank.robot].level
    working = model_of(given, rank.robot).drain.working
    expect (rank.minutes_left is not none) == can_reach_a_dock(given, rank.robot, level)
    if rank.minutes_left is some(minutes) {
      expect can_reach_a_dock(given, rank.robot, level - working * minutes)
      expect not can_reach_a_dock(given, rank.robot, level - working * (minutes + 1))
    }
  }
}

fn audit_booking(given: Warehouse, made: Plan, each: Booking) {
  drive = drive_minutes(given, each.robot, each.dock) else panic("the robot can't use this dock")
  expect each.back_at - each.unplugs_at == drive
  expect each.unplugs_at <= given.shift.minutes
  for minute in each.plugs_in_at..each.unplugs_at { expect is_open(given, each.dock, minute) }
  ends_at_closing =
    each.unplugs_at < given.shift.minutes and not is_open(given, each.dock, each.unplugs_at)
  expect (each.ending == :dock_closes) == (ends_at_closing and each.level_out < 100)
  limit = model_of(given, each.robot).charge_limit
  expect (each.ending == :at_limit) == (limit <= each.level_out < 100 and not ends_at_closing)

  one_way = model_of(given, each.robot).drain.driving * drive
  if each.leaves_at is some(left) {
    expect each.plugs_in_at - left == drive
    expect each.unplugs_at - each.plugs_in_at >= given.rules.min_charge_minutes
    expect each.level_out - each.level_in > one_way * 2
    level_leaving = made.levels[left][each.robot]
    expect each.level_out - one_way > level_leaving
    if can_work(given, each.robot, level_leaving) {
      expect level_leaving < given.rules.nearly_full
      expect each.level_in >= given.rules.reserve
    }

    audit_staying_put(given, made, each, left)
  } else {
    start = given.robots[each.robot].on_dock else panic("the robot starts on a dock")
    expect given.docks[each.dock].name == start.dock and each.plugs_in_at == 0
    expect each.level_in == given.robots[each.robot].level
    expect each.level_out == made.levels[each.unplugs_at][each.robot]
    expect start.minutes + each.unplugs_at >= given.rules.min_charge_minutes
    expect each.level_out >= one_way * 2
  }

  match each.ending {
    :full => expect each.level_out == 100
    :shift_over => expect each.unplugs_at == given.shift.minutes
    :dock_closes | :at_limit => {}
    :needed => {
      expect each.level_out < 100
      expect each.back_at < given.shift.minutes and needed_at(given, each.back_at) > 0
      expect can_work(given, each.robot, each.level_out - one_way)
    }
    :turn_over | :turn_unused => {
      expect each.level_out < 100
      expect each.unplugs_at + given.rules.min_charge_minutes <= given.shift.minutes
      for later in 0..given.rules.min_charge_minutes {
        expect is_open(given, each.dock, each.unplugs_at + later)
      }

      expect is_handed_over(made, each) == (each.ending == :turn_over)
    }
    :bumped(newcomer) => audit_bump(given, made, each, newcomer, one_way)
  }
}

// The plan would be no better if the robot stayed in its zone from when it `left` for this trip.
fn audit_staying_put(given: Warehouse, made: Plan, trip: Booking, left: Size) {
  drain = model_of(given, trip.robot).drain
  var level: Percent = made.levels[left][trip.robot], works_to_the_end = true
  for _ in left..given.shift.minutes {
    works_to_the_end = can_work(given, trip.robot, level)
    level -= if works_to_the_end { drain.working } else { drain.waiting }
  }

  if works_to_the_end {
    expect not made.shortfalls.any(period => period.from < trip.back_at and left < period.until)
  }

  had_reserve = made.levels[..=left].all(row => row[trip.robot] >= given.rules.reserve)
  if had_reserve and level >= given.rules.reserve and can_reach_a_dock(given, trip.robot, level) {
    expect trip.level_in >= given.rules.reserve
  }
}

// The next robot to plug in at this booking's dock is another one.
fn is_handed_over(made: Plan, ended: Booking) -> Bool {
  later = made.bookings.filter(
    each => each != ended and each.dock == ended.dock and each.plugs_in_at >= ended.unplugs_at
  )
  later.min_by(each => each.plugs_in_at) is some(next) and next.robot != ended.robot
}

fn audit_bump(given: Warehouse, made: Plan, bumped: Booking, newcomer: Size, one_way: Percent) {
  expect bumped.level_out >= given.rules.nearly_full
  expect can_work(given, bumped.robot, bumped.level_out - one_way)

  // It has passed a step that's over ten ninths as fast as each of those that are left.
  curve = curve_of(given, bumped)
  steps_left = curve.filter(step => step.up_to > bumped.level_out)
  expect steps_left != []
  expect curve.any(passed => {
    passed.up_to <= bumped.level_out
      and steps_left.all(step => step.per_minute * 10 < passed.per_minute * 9)
  })

  [next] = made.bookings.filter(each => {
    each != bumped and each.dock == bumped.dock and each.plugs_in_at == bumped.unplugs_at
  }) else panic("one robot takes over the dock")

  expect next.robot == newcomer
  expect next.leaves_at is some(left) and made.levels[left][newcomer] < given.rules.nearly_full
}

fn audit_robot(given: Warehouse, made: Plan, robot: Size) {
  drain = model_of(given, robot).drain
  limit = model_of(given, robot).charge_limit
  trips = made.bookings.filter(each => each.robot == robot)

  var level: Percent = given.robots[robot].level
  var levels: List<Percent> = [level], stranded_from: Size? = none
  for minute in 0..given.shift.minutes {
    away = trips.filter(each => (each.leaves_at else 0) <= minute < each.back_at)
    expect away.size <= 1

    var activity = Activity.working
    if away.first() is some(trip) {
      if trip.plugs_in_at <= minute < trip.unplugs_at {
        activity = :charging
        if minute == trip.plugs_in_at { expect level == trip.level_in }
        if level < limit {
          level = min(level + rate_at(given, trip, level), limit)
        } else {
          expect minutes_on_dock(given, trip, minute) < given.rules.min_charge_minutes
        }

        if minute + 1 == trip.unplugs_at { expect level == trip.level_out }
      } else {
        activity = if minute < trip.plugs_in_at { :driving_to_dock } else { :driving_back }
        level -= drain.driving
        expect level >= 0
      }
    } else {
      if stranded_from is none and not can_reach_a_dock(given, robot, level) {
        stranded_from = minute
      }

      if can_work(given, robot, level) {
        level -= drain.working
      } else {
        activity = :waiting
        level = max(level - drain.waiting, 0)
      }
    }

    expect made.activities[minute][robot] == activity
    levels.push(level)
  }

  ends_in_zone = trips.all(each => each.back_at <= given.shift.minutes)
  if stranded_from is none and ends_in_zone and not can_reach_a_dock(given, robot, level) {
    stranded_from = given.shift.minutes
  }

  expect made.levels.map(row => Percent(row[robot])) == levels
  expect made.stranded.filter(named => named.robot == robot).map(named => named.from)
    == [stranded_from].filter_map(from => from)

  named = made.below_reserve.filter(each => each.robot == robot)
  if levels.find_where(each => each < given.rules.reserve) is some(from) {
    expect named == [BelowReserve { robot, from, lowest: levels.sorted()[0] }]
  } else {
    expect named == []
  }
}

fn minutes_on_dock(given: Warehouse, trip: Booking, minute: Size) -> Int {
  if trip.leaves_at is none and given.robots[trip.robot].on_dock is some(start) {
    start.minutes + minute
  } else {
    minute - trip.plugs_in_at
  }
}

fn expected_shortfalls(given: Warehouse, made: Plan) -> List<Shortfall> {
  missing = List.filled_by(given.shift.minutes, minute => {
    needed_at(given, minute) - made.activities[minute].count(activity => activity == :working)
  })

  var periods = List<Shortfall>(), from = 0
  for run in missing.chunks_by(count => count > 0) {
    if run[0] > 0 {
      most_missing = run.sorted()[run.size - 1]
      periods.push(Shortfall {
        from,
        until: from + run.size,
        most_missing,
        robot_minutes: run.sum(),
      })
    }

    from += run.size
  }

  periods
}

fn needed_at(given: Warehouse, minute: Size) -> Int {
  for since in reverse 0..=minute {
    if given.demand.first_where(each => each.from == at(since)) is some(change) {
      return change.robots
    }
  }

  panic("a demand starts with the shift")
}

fn is_open(given: Warehouse, dock: Size, minute: Size) -> Bool {
  // No generated shift passes midnight.
  now = at(minute).since_midnight
  not given.docks[dock].closed.any(period => 0 <= now - period.from.since_midnight < period.minutes)
}

fn is_left_out(given: Warehouse, dock: Size) -> Bool {
  for minute in 0..given.shift.minutes {
    if is_open(given, dock, minute) { return false }
  }

  true
}

fn model_of(given: Warehouse, robot: Size) -> read Model {
  given.models.get(given.robots[robot].model) else panic("the model exists")
}

fn drive_minutes(given: Warehouse, robot: Size, dock: Size) -> Int? {
  if not model_of(given, robot).curves.has(given.docks[dock].kind) { return none }
  if is_left_out(given, dock) { return none }
  travel = try given.travel_minutes.get(given.robots[robot].zone)
  try travel.get(given.docks[dock].name)
}

// Returns the energy that the robot needs to reach its nearest dock.
fn to_nearest_dock(given: Warehouse, robot: Size) -> Percent? {
  drives = List.filled_by(given.docks.size, dock => drive_minutes(given, robot, dock))
  model_of(given, robot).drain.driving * try drives.filter_map(drive => drive).min()
}

fn can_reach_a_dock(given: Warehouse, robot: Size, level: Percent) -> Bool {
  to_nearest_dock(given, robot) is some(energy) and level >= energy
}

fn can_work(given: Warehouse, robot: Size, level: Percent) -> Bool {
  level_after = level - model_of(given, robot).drain.working
  level_after - (to_nearest_dock(given, robot) else 0) >= given.rules.reserve
}

fn curve_of(given: Warehouse, trip: Booking) -> List<Step> {
  model_of(given, trip.robot).curves.get(given.docks[trip.dock].kind) else panic("it's compatible")
}

fn rate_at(given: Warehouse, trip: Booking, level: Percent) -> Percent {
  curve_of(given, trip).first_where(step => level < step.up_to)?.per_minute else 0
}

type Dice { rng: random.Rng, is_extreme: Bool }

// Returns a number from `low` to `usual`, or sometimes an end of all that the input allows.
fn Dice.number(edit self, low: Int, usual: Int, high: Int) -> Int {
  if @is_extreme and @rng.below(5) == 0 {
    return if @rng.below(2) == 0 { low } else { high }
  }

  low + @rng.below(usual - low + 1)
}

fn Dice.percent(edit self, low_thousandths: Int, usual_thousandths: Int) -> Level {
  Percent.units(@number(low_thousandths, usual_thousandths, 100_000))
}

fn Dice.model(edit self) -> Model {
  drain = Drain {
    working: @percent(1, 1000),
    driving: @percent(0, 1000),
    waiting: @percent(0, 200),
  }

  var model = Model { drain, curves: Map() }
  for kind in ["a", "b"] {
    if @rng.below(4) == 0 { continue }
    model.curves[kind] = [
      Step { up_to: Percent.units(@number(1, 20_000, 49_999)), per_minute: @percent(1, 4000) },
      Step { up_to: Percent.units(50_000 + @rng.below(45_000)), per_minute: @percent(1, 5000) },
      Step { up_to: 100, per_minute: @percent(1, 1500) },
    ]
  }

  model
}

fn generate(seed: u32, is_extreme: Bool) -> Warehouse {
  var dice = Dice { rng: random.new(seed), is_extreme }
  reserve = dice.number(0, 25_000, 99_999)
  var given = Warehouse {
    shift: Shift { starts_at: at(0), minutes: dice.number(1, 180, 200) },
    rules: Rules {
      reserve: Percent.units(reserve),
      nearly_full: Percent.units(max(reserve + 1, 100_000 - dice.number(0, 45_000, 100_000))),
      min_charge_minutes: dice.number(1, 15, 1440),
    },
    demand: [],
    models: Map(),
    docks: [],
    travel_minutes: Map(),
    robots: [],
  }

  for name in ["m0", "m1"] { given.models[name] = dice.model() }
  for dock in 0..dice.number(1, 3, 6) {
    given.docks.push(Dock { name: "D{dock}", kind: if dice.rng.below(2) == 0 { "a" } else { "b" } })
  }

  for zone in ["z0", "z1", "z2"] {
    given.travel_minutes[zone] = Map()
    for dock in copy given.docks {
      if dice.rng.below(8) > 0 {
        samples.set_travel(edit given, zone, dock.name, dice.number(0, 8, 1440))
      }
    }
  }

  for robot in 0..dice.number(0, 10, 12) {
    model = "m{dice.rng.below(2)}"
    zone = "z{dice.rng.below(3)}"
    given.robots.push(Robot { name: "R{robot}", model, zone, level: dice.percent(0, 100_000) })
  }

  var minute = 0
  while minute < given.shift.minutes {
    robots = u32(dice.number(0, given.robots.size, Int(u32.max_value())))
    given.demand.push(Demand { from: at(minute), robots })
    minute += dice.number(1, 90, 200)
  }

  given
}

fn with_closures(take given: Warehouse, seed: u32) -> Warehouse {
  var dice = Dice { rng: random.new(~seed), is_extreme: true }
  for dock in 0..given.docks.size {
    for _ in 0..dice.number(0, 2, 4) {
      from = dice.number(0, given.shift.minutes - 1, given.shift.minutes - 1)
      samples.close(edit given, dock, from, minutes: dice.number(1, 40, 1440))
    }
  }

  given
}

fn with_limits(take given: Warehouse, seed: u32) -> Warehouse {
  var dice = Dice { rng: random.new(seed ^ 2), is_extreme: true }
  lowest = given.rules.nearly_full.units
  for _, edit model in given.models {
    model.charge_limit = Percent.units(dice.number(lowest, 100_000, 100_000))
  }

  given
}

// Tries a robot on each dock, and expects to be refused just where the model says that it can't
// stay.
fn with_robots_on_docks(take given: Warehouse, seed: u32) -> Warehouse {
  var dice = Dice { rng: random.new(seed ^ 1), is_extreme: true }
  var robots = List<Size>.filled_by(given.robots.size, robot => robot)
  dice.rng.shuffle(edit robots)
  for dock, robot in robots.first_items(given.docks.size) {
    minutes = dice.number(0, 20, 1440)
    samples.put_on_dock(edit given, robot, dock, minutes)
    if not can_stay(given, robot, dock, minutes) {
      expect Site(given) fails site.Problem.bad_start(_, _, _)
      given.robots[robot].on_dock = none
    }
  }

  given
}

fn can_stay(given: Warehouse, robot: Size, dock: Size, minutes_had: Size) -> Bool {
  drive = drive_minutes(given, robot, dock) else return false
  if not is_open(given, dock, 0) { return false }
  model = model_of(given, robot)
  curve = model.curves.get(given.docks[dock].kind) else panic("it's compatible")

  var level: Percent = given.robots[robot].level, minute = 0
  while minutes_had + minute < given.rules.min_charge_minutes
      or level < model.drain.driving * drive * 2 {
    if minute == given.shift.minutes or not is_open(given, dock, minute) { return false }
    rate = curve.first_where(step => level < step.up_to)?.per_minute else 0
    if level < model.charge_limit { level = min(level + rate, model.charge_limit) }
    minute += 1
  }

  true
}
