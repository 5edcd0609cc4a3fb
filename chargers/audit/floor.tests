// A model of the floor, which plays a plan out from the engineer's input and the bookings alone.
// It shares no code with the planner, so that one slip can't change both. Import only types here.
import ../battery { Percent, Step }
import ../booking { Booking }
import ../chargers { Plan }
import ../schedule { Activity }
import ../warehouse { Model, Warehouse }
import ../warnings { BelowReserve, Shortfall }

// Expects the plan to keep every rule, and to predict just what happens on the floor.
pub fn audit(given: Warehouse, made: Plan) {
  expect made.levels.size == given.shift.minutes + 1
  expect made.bookings.map(each => each.leaves_at else -1).is_sorted()
  expect made.bookings.filter(each => each.leaves_at is none).map(each => given.robots[each.robot])
    == given.robots.filter(robot => robot.on_dock is not none)
  for each in made.bookings { audit_booking(given, made, each) }
  for minute in 0..given.shift.minutes {
    plugged_in = made.bookings.filter(each => each.plugs_in_at <= minute < each.unplugs_at)
    expect Set.of(plugged_in.map(each => each.dock)).size == plugged_in.size
  }

  for robot in 0..given.robots.size { audit_robot(given, made, robot) }
  expect made.shortfalls == expected_shortfalls(given, made)
  audit_ranking(given, made)
}

fn audit_ranking(given: Warehouse, made: Plan) {
  expect made.ranking.map(rank => rank.robot).sorted() == List.filled_by(given.robots.size, i => i)
  expect made.ranking.map(rank => (rank.minutes_left else -1, rank.robot)).is_sorted()
  for rank in made.ranking {
    level = given.robots[rank.robot].level
    working = model_of(given, rank.robot).drain.working
    expect (rank.minutes_left is not none) == can_reach_a_dock(given, rank.robot, level)
    if rank.minutes_left is some(minutes) {
      expect can_reach_a_dock(given, rank.robot, level - working * minutes)
      expect not can_reach_a_dock(given, rank.robot, level - working * (minutes + 1))
    }
  }
}

fn audit_booking(given: Warehouse, made: Plan, each: Booking) {
  drive = drive_minutes(given, each.robot, each.dock) else panic("the robot can't use this dock")
  expect each.back_at - each.unplugs_at == drive
  expect each.unplugs_at <= given.shift.minutes
  for minute in each.plugs_in_at..each.unplugs_at { expect is_open(given, each.dock, minute) }
  ends_at_closing =
    each.unplugs_at < given.shift.minutes and not is_open(given, each.dock, each.unplugs_at)
  expect (each.ending == :dock_closes) == (ends_at_closing and each.level_out < 100)
  limit = model_of(given, each.robot).charge_limit
  expect (each.ending == :at_limit) == (limit <= each.level_out < 100 and not ends_at_closing)

  one_way = model_of(given, each.robot).drain.driving * drive
  if each.leaves_at is some(left) {
    expect each.plugs_in_at - left == drive
    expect each.unplugs_at - each.plugs_in_at >= given.rules.min_charge_minutes
    expect each.level_out - each.level_in > one_way * 2
    level_leaving = made.levels[left][each.robot]
    expect each.level_out - one_way > level_leaving
    if can_work(given, each.robot, level_leaving) {
      expect level_leaving < given.rules.nearly_full
      expect each.level_in >= given.rules.reserve
    }

    audit_staying_put(given, made, each, left)
  } else {
    start = given.robots[each.robot].on_dock else panic("the robot starts on a dock")
    expect given.docks[each.dock].name == start.dock and each.plugs_in_at == 0
    expect each.level_in == given.robots[each.robot].level
    expect each.level_out == made.levels[each.unplugs_at][each.robot]
    expect start.minutes + each.unplugs_at >= given.rules.min_charge_minutes
    expect each.level_out >= one_way * 2
  }

  match each.ending {
    :full => expect each.level_out == 100
    :shift_over => expect each.unplugs_at == given.shift.minutes
    :dock_closes | :at_limit => {}
    :needed => {
      expect each.level_out < 100
      expect each.back_at < given.shift.minutes and needed_at(given, each.back_at) > 0
      expect can_work(given, each.robot, each.level_out - one_way)
    }
    :turn_over | :turn_unused => {
      expect each.level_out < 100
      expect each.unplugs_at + given.rules.min_charge_minutes <= given.shift.minutes
      for later in 0..given.rules.min_charge_minutes {
        expect is_open(given, each.dock, each.unplugs_at + later)
      }

      expect is_handed_over(made, each) == (each.ending == :turn_over)
    }
    :bumped(newcomer) => audit_bump(given, made, each, newcomer, one_way)
  }
}

// The plan would be no better if the robot stayed in its zone from when it `left` for this trip.
fn audit_staying_put(given: Warehouse, made: Plan, trip: Booking, left: Size) {
  drain = model_of(given, trip.robot).drain
  var level: Percent = made.levels[left][trip.robot], works_to_the_end = true
  for _ in left..given.shift.minutes {
    works_to_the_end = can_work(given, trip.robot, level)
    level -= if works_to_the_end { drain.working } else { drain.waiting }
  }

  if works_to_the_end {
    expect not made.shortfalls.any(period => period.from < trip.back_at and left < period.until)
  }

  had_reserve = made.levels[..=left].all(row => row[trip.robot] >= given.rules.reserve)
  if had_reserve and level >= given.rules.reserve and can_reach_a_dock(given, trip.robot, level) {
    expect trip.level_in >= given.rules.reserve
  }
}

// The next robot to plug in at this booking's dock is another one.
fn is_handed_over(made: Plan, ended: Booking) -> Bool {
  later = made.bookings.filter(
    each => each != ended and each.dock == ended.dock and each.plugs_in_at >= ended.unplugs_at
  )
  later.min_by(each => each.plugs_in_at) is some(next) and next.robot != ended.robot
}

fn audit_bump(given: Warehouse, made: Plan, bumped: Booking, newcomer: Size, one_way: Percent) {
  expect bumped.level_out >= given.rules.nearly_full
  expect can_work(given, bumped.robot, bumped.level_out - one_way)

  // It has passed a step that's over ten ninths as fast as each of those that are left.
  curve = curve_of(given, bumped)
  steps_left = curve.filter(step => step.up_to > bumped.level_out)
  expect steps_left != []
  expect curve.any(passed => {
    passed.up_to <= bumped.level_out
      and steps_left.all(step => step.per_minute * 10 < passed.per_minute * 9)
  })

  [next] = made.bookings.filter(each => {
    each != bumped and each.dock == bumped.dock and each.plugs_in_at == bumped.unplugs_at
  }) else panic("one robot takes over the dock")

  expect next.robot == newcomer
  expect next.leaves_at is some(left) and made.levels[left][newcomer] < given.rules.nearly_full
}

fn audit_robot(given: Warehouse, made: Plan, robot: Size) {
  drain = model_of(given, robot).drain
  limit = model_of(given, robot).charge_limit
  trips = made.bookings.filter(each => each.robot == robot)

  var level: Percent = given.robots[robot].level
  var levels: List<Percent> = [level], stranded_from: Size? = none
  for minute in 0..given.shift.minutes {
    away = trips.filter(each => (each.leaves_at else 0) <= minute < each.back_at)
    expect away.size <= 1

    var activity = Activity.working
    if away.first() is some(trip) {
      if trip.plugs_in_at <= minute < trip.unplugs_at {
        activity = :charging
        if minute == trip.plugs_in_at { expect level == trip.level_in }
        if level < limit {
          level = min(level + rate_at(given, trip, level), limit)
        } else {
          expect minutes_on_dock(given, trip, minute) < given.rules.min_charge_minutes
        }

        if minute + 1 == trip.unplugs_at { expect level == trip.level_out }
      } else {
        activity = if minute < trip.plugs_in_at { :driving_to_dock } else { :driving_back }
        level -= drain.driving
        expect level >= 0
      }
    } else {
      if stranded_from is none and not can_reach_a_dock(given, robot, level) {
        stranded_from = minute
      }

      if can_work(given, robot, level) {
        level -= drain.working
      } else {
        activity = :waiting
        level = max(level - drain.waiting, 0)
      }
    }

    expect made.activities[minute][robot] == activity
    levels.push(level)
  }

  ends_in_zone = trips.all(each => each.back_at <= given.shift.minutes)
  if stranded_from is none and ends_in_zone and not can_reach_a_dock(given, robot, level) {
    stranded_from = given.shift.minutes
  }

  expect made.levels.map(row => Percent(row[robot])) == levels
  expect made.stranded.filter(named => named.robot == robot).map(named => named.from)
    == [stranded_from].filter_map(from => from)

  named = made.below_reserve.filter(each => each.robot == robot)
  if levels.find_where(each => each < given.rules.reserve) is some(from) {
    expect named == [BelowReserve { robot, from, lowest: levels.sorted()[0] }]
  } else {
    expect named == []
  }
}

fn minutes_on_dock(given: Warehouse, trip: Booking, minute: Size) -> Int {
  if trip.leaves_at is none and given.robots[trip.robot].on_dock is some(start) {
    start.minutes + minute
  } else {
    minute - trip.plugs_in_at
  }
}

fn expected_shortfalls(given: Warehouse, made: Plan) -> List<Shortfall> {
  missing = List.filled_by(given.shift.minutes, minute => {
    needed_at(given, minute) - made.activities[minute].count(activity => activity == :working)
  })

  var periods = List<Shortfall>(), from = 0
  for run in missing.chunks_by(count => count > 0) {
    if run[0] > 0 {
      most_missing = run.sorted()[run.size - 1]
      periods.push(Shortfall {
        from,
        until: from + run.size,
        most_missing,
        robot_minutes: run.sum(),
      })
    }

    from += run.size
  }

  periods
}

fn needed_at(given: Warehouse, minute: Size) -> Int {
  for since in reverse 0..=minute {
    time = clock_at(given, since)
    if given.demand.first_where(each => each.from.since_midnight == time) is some(change) {
      return change.robots
    }
  }

  panic("a demand starts with the shift")
}

// Returns the minutes since midnight, which no generated shift passes.
fn clock_at(given: Warehouse, minute: Size) -> Int { given.shift.starts_at.since_midnight + minute }

fn is_open(given: Warehouse, dock: Size, minute: Size) -> Bool {
  now = clock_at(given, minute)
  not given.docks[dock].closed.any(period => 0 <= now - period.from.since_midnight < period.minutes)
}

fn is_left_out(given: Warehouse, dock: Size) -> Bool {
  for minute in 0..given.shift.minutes {
    if is_open(given, dock, minute) { return false }
  }

  true
}

pub fn model_of(given: Warehouse, robot: Size) -> read Model {
  given.models.get(given.robots[robot].model) else panic("the model exists")
}

fn drive_minutes(given: Warehouse, robot: Size, dock: Size) -> Int? {
  if not model_of(given, robot).curves.has(given.docks[dock].kind) { return none }
  if is_left_out(given, dock) { return none }
  travel = try given.travel_minutes.get(given.robots[robot].zone)
  try travel.get(given.docks[dock].name)
}

// Returns the energy that the robot needs to reach its nearest dock.
pub fn to_nearest_dock(given: Warehouse, robot: Size) -> Percent? {
  drives = List.filled_by(given.docks.size, dock => drive_minutes(given, robot, dock))
  model_of(given, robot).drain.driving * try drives.filter_map(drive => drive).min()
}

fn can_reach_a_dock(given: Warehouse, robot: Size, level: Percent) -> Bool {
  to_nearest_dock(given, robot) is some(energy) and level >= energy
}

fn can_work(given: Warehouse, robot: Size, level: Percent) -> Bool {
  level_after = level - model_of(given, robot).drain.working
  level_after - (to_nearest_dock(given, robot) else 0) >= given.rules.reserve
}

fn curve_of(given: Warehouse, trip: Booking) -> List<Step> {
  model_of(given, trip.robot).curves.get(given.docks[trip.dock].kind) else panic("it's compatible")
}

fn rate_at(given: Warehouse, trip: Booking, level: Percent) -> Percent {
  curve_of(given, trip).first_where(step => level < step.up_to)?.per_minute else 0
}

// The robot could start on this dock, and be free to leave before it closes or the shift ends.
pub fn can_stay(given: Warehouse, robot: Size, dock: Size, minutes_had: Size) -> Bool {
  drive = drive_minutes(given, robot, dock) else return false
  if not is_open(given, dock, 0) { return false }
  model = model_of(given, robot)
  curve = model.curves.get(given.docks[dock].kind) else panic("it's compatible")

  var level: Percent = given.robots[robot].level, minute = 0
  while minutes_had + minute < given.rules.min_charge_minutes
      or level < model.drain.driving * drive * 2 {
    if minute == given.shift.minutes or not is_open(given, dock, minute) { return false }
    rate = curve.first_where(step => level < step.up_to)?.per_minute else 0
    if level < model.charge_limit { level = min(level + rate, model.charge_limit) }
    minute += 1
  }

  true
}
