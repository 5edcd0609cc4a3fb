// The bookings that have been made so far, and what they do to each battery, a minute at a time.
// This module keeps the rules, whatever the dispatcher asks of it, and makes no choices of its own.

pub module

import ./battery { Level }
import ./booking { Booking, Ending }
import ./forecast
import ./hours { Hours }
import ./site { Route, Site }

// A robot waits in its zone when more work would cut into its reserve.
pub type Activity = working | waiting | driving_to_dock | charging | driving_back

pub type Schedule {
  pub readonly site: Site,
  pub readonly bookings: List<Booking>,  // In order of leaving.
  // Both are by minute and then by robot. A level is the one at the start of its minute.
  pub readonly levels: List<List<Level>>,
  pub readonly activities: List<List<Activity>>,
  // The position of each dock's and each robot's latest booking.
  latest_at_dock: List<Size?>,
  latest_of_robot: List<Size?>,
}
  claim forecast.is_complete(@site, @levels, @activities)
  claim forecast.starts_as_given(@site, @levels)
  claim forecast.follows_work(@site, @bookings, @levels, @activities)
  claim every each in @bookings { forecast.follows_trip(@site, each, @levels, @activities) }
  claim booking.docks_hold_one_robot(@bookings)
  claim booking.bumps_hand_over(@bookings)
  claim booking.turns_hand_over(@bookings)
  claim booking.robots_make_one_trip_at_a_time(@bookings)
  claim booking.docked_robots_come_first(@site, @bookings)
  claim every each in @bookings { booking.continues_a_charge(@site, each) }
  claim every each in @bookings { booking.follows_a_route(@site, each) }
  claim every each in @bookings { booking.is_within_reach(@site, @levels, each) }
  claim every each in @bookings { booking.follows_its_curve(@site, each) }
  claim every each in @bookings { booking.gets_minimum_charge(@site, each) }
  claim every each in @bookings { booking.is_within_open_hours(@site, each) }
  claim every each in @bookings { booking.says_if_dock_closes(@site, each) }
  claim every each in @bookings { booking.says_if_at_limit(@site, each) }
  claim every each in @bookings { booking.gives_up_dock_at_limit(@site, each) }
  claim every each in @bookings { booking.pays_for_itself(@site, each) }
  claim every each in @bookings { booking.gets_back_with_more(@site, @levels, each) }
  claim every each in @bookings { booking.is_bumped_fairly(@site, each) }
  claim work_spares_the_reserve(@site, @levels, @activities)
  claim @latest_at_dock.size == @site.docks.size and @latest_of_robot.size == @site.robots.size
  claim points_to_latest(@latest_at_dock, @bookings, each => each.dock)
  claim points_to_latest(@latest_of_robot, @bookings, each => each.robot)

// A minute's work never leaves a robot below reserve.
pub spec fn work_spares_the_reserve(
  site: Site,
  levels: [List<Level>],
  activities: [List<Activity>],
) -> Bool {
  levels.size == activities.size + 1 and every minute, row in activities {
    row.size == levels[minute + 1].size and every robot, activity in row {
      if activity is :working { levels[minute + 1][robot] >= site.rules.reserve }
    }
  }
}

spec fn points_to_latest(latest: [Size?], bookings: [Booking], key: fn(Booking) -> Int) -> Bool {
  (every i, each in bookings {
    0 <= key(each) < latest.size and latest[key(each)] is some(j) and i <= j
  })
    and every k, position in latest {
      if position is some(j) { j < bookings.size and key(bookings[j]) == k }
    }
}

// A request for a robot to charge for this many minutes. Only the dock's next booking can make
// its ending `bumped`, or change it from `turn_unused` to `turn_over`.
pub data Visit { robot: Size, dock: Size, minutes: Size, ending: Ending }

pub fn Schedule.new(take site: Site) -> Schedule {
  claim identical(result.site, old site) and result.now() == 0

  var bookings = List<Booking>()
  var latest_at_dock = List<Size?>.filled(site.docks.size, none)
  var latest_of_robot = List<Size?>.filled(site.robots.size, none)
  for robot in 0..site.robots.size {
    invariant points_to_latest(latest_at_dock, bookings, each => each.dock)
    invariant points_to_latest(latest_of_robot, bookings, each => each.robot)
    invariant every each in bookings { each.robot < robot and is_under_way(site, each) }
    invariant every j in 0..bookings.size {
      every i in 0..j {
        bookings[i].robot < bookings[j].robot and bookings[i].dock != bookings[j].dock
      }
    }

    held = charge_under_way(site, robot) else continue
    latest_at_dock[held.dock] = bookings.size
    latest_of_robot[robot] = bookings.size
    bookings.push(held)
  }

  Schedule {
    bookings,
    levels: [site.robots.map(robot => robot.level)],
    activities: [],
    latest_at_dock,
    latest_of_robot,
    site,
  }
}

// Returns the booking of a robot that starts on a dock, if it stayed until it was at its limit.
fn charge_under_way(site: Site, robot: Size) -> Booking? {
  require robot < site.robots.size
  claim (result is none) == (site.robots[robot].on_dock is none)
  claim if result is some(held) { held.robot == robot and is_under_way(site, held) }

  start = try site.robots[robot].on_dock
  route = site.route(robot, start.dock) else panic("a robot can use the dock that it starts on")
  open = site.hours[start.dock]
  level_in = site.robots[robot].level
  to_limit = route.minutes_toward(level_in, route.limit)
  minutes = min(max(to_limit, site.rules.min_charge_minutes - start.minutes), open.open_until(0))
  level_out = route.charged(level_in, minutes)
  proof battery.longer_charge_is_no_lower(route.curve, level_in, min(to_limit, minutes), minutes)
  Booking {
    robot,
    dock: start.dock,
    leaves_at: none,
    plugs_in_at: 0,
    unplugs_at: minutes,
    back_at: minutes + route.minutes,
    level_in,
    level_out,
    ending: evident_ending(route, open, minutes, level_out) else :shift_over,
  }
}

spec fn is_under_way(site: Site, held: Booking) -> Bool {
  held.leaves_at is none
    and held.ending is :full | :at_limit | :shift_over | :dock_closes
    and booking.follows_a_route(site, held)
    and booking.continues_a_charge(site, held)
    and booking.follows_its_curve(site, held)
    and booking.gets_minimum_charge(site, held)
    and booking.is_within_open_hours(site, held)
    and booking.says_if_dock_closes(site, held)
    and booking.says_if_at_limit(site, held)
    and booking.gives_up_dock_at_limit(site, held)
}

// Returns the ending that outranks any other reason for unplugging a robot then, if there is one.
pub fn evident_ending(route: Route, open: Hours, unplugs_at: Size, level_out: Level) -> Ending? {
  if level_out == battery.full { return :full }
  if open.is_closed_at(unplugs_at) { return :dock_closes }
  if level_out >= route.limit { :at_limit } else { none }
}

// Returns the first minute that hasn't been played yet.
pub fn Schedule.now(self) -> Size { @activities.size }

pub fn Schedule.level(self, robot: Size) -> Level { @levels[@now()][robot] }

// Returns the booking that's keeping the robot away from its zone.
pub fn Schedule.trip(self, robot: Size) -> Booking? {
  latest = @bookings[try @latest_of_robot[robot]]
  if latest.back_at > @now() { latest } else { none }
}

// Returns the dock's latest booking, which may be over or not yet begun.
pub fn Schedule.latest_at(self, dock: Size) -> Booking? { @bookings[try @latest_at_dock[dock]] }

// Returns the minute from which nobody has booked the dock.
pub fn Schedule.free_at(self, dock: Size) -> Size { @latest_at(dock)?.unplugs_at else 0 }

// Returns the dock's latest booking as it would be if its robot gave way to `newcomer` at `minute`,
// or none if it mustn't be bumped then.
pub fn Schedule.bumped(self, dock: Size, minute: Size, newcomer: Size) -> Booking? {
  claim (result is not none)
    == (@latest_at(dock) is some(latest) and booking.may_be_bumped(@site, latest, minute))
  claim if result is some(shortened) {
    booking.says_if_at_limit(@site, shortened) and booking.gives_up_dock_at_limit(@site, shortened)
  }

  held = try @latest_at(dock)
  if not (held.plugs_in_at + held.minutes_owed(@site) <= minute < held.unplugs_at) { return none }

  route = @route(held.robot, dock)
  level_out = route.charged(held.level_in, minute - held.plugs_in_at)
  if level_out < @site.bumping_level(route) or level_out < held.level_owed(route) { return none }

  // A full battery gets past the test above even on a curve that never slows.
  if level_out == battery.full and battery.slows_at(route.curve) == battery.full { return none }

  // It was to stay for longer, so it can't be at its limit yet.
  spec minutes = minute - held.plugs_in_at
  spec last = held.unplugs_at - held.plugs_in_at - 1
  proof battery.longer_charge_is_no_lower(route.curve, held.level_in, minutes, last)
  Booking {
    ..held,
    unplugs_at: minute,
    back_at: minute + route.minutes,
    level_out,
    ending: :bumped(newcomer),
  }
}

pub fn Schedule.allows(self, visit: Visit) -> Bool {
  route = @site.route(visit.robot, visit.dock) else return false
  level_in = Level.of(@level(visit.robot) - route.cost) else return false
  plugs_in_at = @now() + route.minutes
  open = @site.hours[visit.dock]
  minutes_left = open.open_until(plugs_in_at) - plugs_in_at
  level_out = route.charged(level_in, visit.minutes)

  @trip(visit.robot) is none
    and (@free_at(visit.dock) <= plugs_in_at
      or @bumped(visit.dock, plugs_in_at, visit.robot) is not none)
    and @site.rules.min_charge_minutes <= visit.minutes <= minutes_left
    and level_out >= route.gainful_level(level_in)
    and not route.is_overstay(level_in, @site.rules.min_charge_minutes, visit.minutes)
    and allows_ending(visit.ending, route, open, plugs_in_at + visit.minutes, level_out)
}

pub fn allows_ending(
  ending: Ending,
  route: Route,
  open: Hours,
  unplugs_at: Size,
  level_out: Level,
) -> Bool {
  if open.is_closed_at(unplugs_at) {
    if level_out == battery.full { ending is :full } else { ending is :dock_closes }
  } else if route.limit <= level_out < battery.full {
    ending is :at_limit
  } else {
    ending is :full | :shift_over | :needed | :turn_unused
  }
}

// Sends the robot off. If the dock will still be in use when it arrives, that robot is bumped.
pub fn Schedule.book(edit self, visit: Visit) {
  proved require @allows(visit)

  route = @route(visit.robot, visit.dock)
  level_in: Level = @level(visit.robot) - route.cost
  plugs_in_at = @now() + route.minutes
  made = Booking {
    robot: visit.robot,
    dock: visit.dock,
    leaves_at: @now(),
    plugs_in_at,
    unplugs_at: plugs_in_at + visit.minutes,
    back_at: plugs_in_at + visit.minutes + route.minutes,
    level_in,
    level_out: route.charged(level_in, visit.minutes),
    ending: visit.ending,
  }

  // So far, the new trip has only the level that it leaves with.
  prove forecast.follows_trip(@site, made, @levels, @activities)

  if @bumped(visit.dock, plugs_in_at, visit.robot) is some(shortened) {
    position = @latest_at_dock[visit.dock] else panic("the bumped robot has a booking")

    // A bump changes only minutes that haven't been played.
    prove forecast.follows_trip(@site, shortened, @levels, @activities)
    @bookings[position] = shortened
  } else if @latest_at_dock[visit.dock] is some(position)
      and @bookings[position].ending is :turn_unused
      and @bookings[position].robot != visit.robot {
    @bookings[position].ending = :turn_over
  }

  @latest_at_dock[visit.dock] = @bookings.size
  @latest_of_robot[visit.robot] = @bookings.size
  @bookings.push(made)
}

// Returns the booking of a robot that started on a dock, for as long as its end can be moved.
// That's until it has been unplugged, or another booking follows.
pub fn Schedule.movable_stay(self, robot: Size) -> Booking? {
  position = try @latest_of_robot[robot]
  held = @bookings[position]
  is_last = @latest_at_dock[held.dock] == position
  if held.leaves_at is none and held.unplugs_at >= @now() and is_last { held } else { none }
}

pub fn Schedule.allows_stay(self, stay: Visit) -> Bool {
  held = @movable_stay(stay.robot) else return false
  route = @route(held.robot, held.dock)
  level_out = route.charged(held.level_in, stay.minutes)

  stay.dock == held.dock
    and max(held.minutes_owed(@site), @now())
      <= stay.minutes
      <= @site.hours[held.dock].open_until(0)
    and level_out >= held.level_owed(route)
    and not route.is_overstay(held.level_in, held.minutes_owed(@site), stay.minutes)
    and allows_ending(stay.ending, route, @site.hours[held.dock], stay.minutes, level_out)
}

// Changes how long a robot stays on the dock that it started on, counting from the plan's start.
pub fn Schedule.change_stay(edit self, stay: Visit) {
  proved require @allows_stay(stay)

  position = @latest_of_robot[stay.robot] else panic("the robot has a booking")
  held = @bookings[position]
  route = @route(held.robot, held.dock)
  changed = Booking {
    ..held,
    unplugs_at: stay.minutes,
    back_at: stay.minutes + route.minutes,
    level_out: route.charged(held.level_in, stay.minutes),
    ending: stay.ending,
  }

  @bookings[position] = changed
}

// Plays the current minute.
pub fn Schedule.advance(edit self) {
  activities = List.filled_by(@site.robots.size, robot => @activity(robot))
  levels = List.filled_by(@site.robots.size, robot => @next_level(robot, activities[robot]))
  @activities.push(activities)
  @levels.push(levels)
}

fn Schedule.activity(self, robot: Size) -> Activity {
  match @trip(robot) {
    none if @site.minutes_of_work(robot, @level(robot)) > 0 => :working
    none => :waiting
    some(trip) if @now() < trip.plugs_in_at => :driving_to_dock
    some(trip) if @now() < trip.unplugs_at => :charging
    some(_) => :driving_back
  }
}

fn Schedule.next_level(self, robot: Size, activity: Activity) -> Level {
  level = @level(robot)
  drain = @site.robots[robot].drain
  match activity {
    :working => battery.drained(level, drain.working)
    :waiting => battery.drained(level, drain.waiting)
    :driving_to_dock | :driving_back => battery.drained(level, drain.driving)
    :charging => {
      trip = @trip(robot) else panic("a robot that's charging has a booking")
      @route(robot, trip.dock).charged(level, 1)
    }
  }
}

// For a robot and a dock that have a booking.
pub fn Schedule.route(self, robot: Size, dock: Size) -> read Route {
  @site.route(robot, dock) else panic("a booking follows a route")
}
