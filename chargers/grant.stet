// Decides how long a robot charges for.
import ./battery { Level }
import ./booking { Booking, Ending }
import ./outlook { Outlook }
import ./schedule { Schedule, Visit }
import ./site { Route, Site }
import ./strategy { Strategy }

// A chance for a robot to charge from `plugs_in_at`, for `shortest` minutes or more.
pub data Opening { robot: Size, dock: Size, plugs_in_at: Size, level_in: Level, shortest: Size }

// The robot could leave for it in the current minute.
pub spec fn Opening.is_bookable(self, current: Schedule) -> Bool {
  current.site.route(@robot, @dock) is some(route)
    and @plugs_in_at == current.now() + route.minutes
    and @robot < current.levels[current.now()].size
    and @level_in == current.level(@robot) - route.cost
    and current.trip(@robot) is none
    and (current.free_at(@dock) <= @plugs_in_at
      or current.bumped(@dock, @plugs_in_at, @robot) is not none)
    and @shortest >= current.site.rules.min_charge_minutes
    and current.site.hours.get(@dock) is some(open)
    and @plugs_in_at + @shortest <= open.open_until(@plugs_in_at)
    and route.after_minutes(@level_in, @shortest) >= route.gainful_level(@level_in)
    and not route.is_overstay(@level_in, current.site.rules.min_charge_minutes, @shortest)
}

// The charge is no shorter than the shortest, and is longer only below the limit. If the shortest
// fits, it does too, and has a true ending.
spec fn Opening.is_met_by(self, granted: Visit, site: Site) -> Bool {
  route = site.route(@robot, @dock) else return false
  open = site.hours.get(@dock) else return false
  level_out = route.after_minutes(@level_in, granted.minutes)
  unplugs_at = @plugs_in_at + granted.minutes
  granted.minutes >= @shortest
    and level_out >= route.after_minutes(@level_in, @shortest)
    and not route.is_overstay(@level_in, @shortest, granted.minutes)
    and if @plugs_in_at + @shortest <= open.open_until(@plugs_in_at) {
      unplugs_at <= open.open_until(@plugs_in_at)
        and schedule.allows_ending(granted.ending, route, open, unplugs_at, level_out)
    }
}

// Returns the fewest minutes that are worth the trip: the minimum charge, and enough for the robot
// to come back with more than it left with, and to reach `wanted` if there's time for that.
pub fn shortest_charge(
  site: Site,
  route: Route,
  level_in: Level,
  wanted: Level,
  minutes_left: Int,
) -> Size? {
  claim if result is some(minutes) {
    site.rules.min_charge_minutes <= minutes <= minutes_left
      and route.charged(level_in, minutes) >= route.gainful_level(level_in)
      and not route.is_overstay(level_in, site.rules.min_charge_minutes, minutes)
  }

  if minutes_left < site.rules.min_charge_minutes { return none }

  gainful = route.gainful_level(level_in)
  if gainful > route.limit { return none }

  useful = route.minutes_toward(level_in, max(gainful, wanted))
  minutes = min(max(useful, site.rules.min_charge_minutes), minutes_left)
  if useful <= minutes {
    proof battery.longer_charge_is_no_lower(route.curve, level_in, useful, minutes)
    return minutes
  }

  if route.charged(level_in, minutes) >= gainful { minutes } else { none }
}

// Grants a charge to a robot that leaves in the current minute.
pub fn visit(current: Schedule, ahead: Outlook, using: Strategy, opening: Opening) -> Visit {
  proved require opening.is_bookable(current)
  claim current.allows(result)

  charge(current, ahead, using, opening)
}

// Grants the rest of its charge to a robot that started on a dock, as if it had been sent there.
pub fn stay(current: Schedule, using: Strategy, robot: Size) -> Visit? {
  claim if result is some(granted) { current.allows_stay(granted) }

  held = try current.movable_stay(robot)
  site = current.site
  route = current.route(robot, held.dock)
  level: Level = max(held.level_owed(route), site.useful_level(robot, route))
  minutes_left = site.hours[held.dock].open_until(0)
  useful = min(route.minutes_toward(held.level_in, level), minutes_left)
  shortest = max(max(useful, held.minutes_owed(site)), current.now())
  opening = Opening { robot, dock: held.dock, plugs_in_at: 0, level_in: held.level_in, shortest }

  proof battery.longer_charge_is_no_lower(route.curve, held.level_in, useful, shortest)
  spec last = max(held.unplugs_at - 1, 0)
  proof battery.longer_charge_is_no_lower(
    route.curve,
    held.level_in,
    max(current.now() - 1, 0),
    last,
  )
  charge(current, Outlook(current, using), using, opening)
}

// Returns the booking of a robot that started on a dock, and is leaving it only for others' sake.
pub fn making_way(current: Schedule, robot: Size) -> Booking? {
  held = try current.movable_stay(robot)
  if held.ending is :turn_unused { held } else { none }
}

// Grants a charge that lasts until the first reason to end it, but no less than the shortest.
fn charge(current: Schedule, ahead: Outlook, using: Strategy, opening: Opening) -> Visit {
  claim result.robot == opening.robot and result.dock == opening.dock
  claim opening.is_met_by(result, current.site)

  route = current.route(opening.robot, opening.dock)
  to_limit = route.minutes_toward(opening.level_in, route.limit)
  open = current.site.hours[opening.dock]

  var minutes = open.open_until(opening.plugs_in_at) - opening.plugs_in_at
  var ending = Ending.shift_over
  if needed_after(current, ahead, using, opening) is some(sooner) and sooner < minutes {
    minutes = sooner
    ending = :needed
  }

  if turn_over_after(current, ahead, using, opening) is some(sooner) and sooner < minutes {
    minutes = sooner
    ending = :turn_unused  // Until another robot books the dock.
  }

  minutes = max(min(minutes, to_limit), opening.shortest)
  level_out = route.charged(opening.level_in, minutes)
  ending =
    schedule.evident_ending(route, open, opening.plugs_in_at + minutes, level_out) else ending
  proof battery.longer_charge_is_no_lower(route.curve, opening.level_in, opening.shortest, minutes)
  Visit { robot: opening.robot, dock: opening.dock, minutes, ending }
}

// Returns how long the robot can charge before it's wanted back at work, if it ever is.
fn needed_after(current: Schedule, ahead: Outlook, using: Strategy, opening: Opening) -> Int? {
  site = current.site
  route = current.route(opening.robot, opening.dock)
  missed_at = try ahead.first_missed(opening.robot, current.now(), site.shift.minutes)
  fit = until_fit(current, opening)
  in_time = missed_at - route.minutes - opening.plugs_in_at
  if in_time >= fit { return in_time }

  // It's missed either way. To save it another trip, it stays at least while it's charging fast
  // and can use the energy in this shift.
  until_slow = route.minutes_toward(opening.level_in, battery.slows_at(route.curve))
  is_recalled = using.recalls_docked and current.movable_stay(opening.robot) is not none
  worth_staying = if is_recalled { 0 } else { min(until_slow, to_last_the_shift(current, opening)) }

  // By the time that it could be back, the rush or the shift may be over.
  back_at = opening.plugs_in_at + max(worth_staying, fit) + route.minutes
  wanted_at = try ahead.first_missed(opening.robot, back_at, site.shift.minutes)
  wanted_at - route.minutes - opening.plugs_in_at
}

// Returns the fewest minutes after which the robot has had its shortest charge, and would get back
// fit to work.
fn until_fit(current: Schedule, opening: Opening) -> Size {
  route = current.route(opening.robot, opening.dock)
  useful = current.site.useful_level(opening.robot, route)
  max(opening.shortest, route.minutes_toward(opening.level_in, useful))
}

// Returns the fewest minutes after which the robot wouldn't need another charge in this shift.
fn to_last_the_shift(current: Schedule, opening: Opening) -> Int {
  site = current.site
  route = current.route(opening.robot, opening.dock)
  var minutes = opening.shortest
  loop {
    level_back = battery.drained(route.charged(opening.level_in, minutes), route.cost)
    back_at = opening.plugs_in_at + minutes + route.minutes
    if back_at + site.minutes_of_work(opening.robot, level_back) >= site.shift.minutes {
      return minutes
    }

    minutes += 1
  }
}

// Returns how long the robot can charge before it has to let others have a turn, if it ever does.
fn turn_over_after(current: Schedule, ahead: Outlook, using: Strategy, opening: Opening) -> Int? {
  // Nobody can have a turn once a minimum charge no longer fits in the shift, or before the dock
  // closes.
  open_until = current.site.hours[opening.dock].open_until(opening.plugs_in_at)
  longest = open_until - current.site.rules.min_charge_minutes - opening.plugs_in_at
  if opening.shortest > longest { return none }

  if using.queueing.cuts_to_shortest(current, opening) { return opening.shortest }

  fair = try fair_turn(current, ahead, using, opening)
  var turn =
    max(max(fair * using.turn_percent / 100, using.shortest_turn), until_fit(current, opening))
  if using.is_sparing { turn = min(turn, to_last_the_shift(current, opening)) }
  if turn <= longest { turn } else { none }
}

// Returns the longest turn that this robot and each one behind it could have, if they're all to
// start charging before they have to stop work. That's none if no other robot needs the dock in
// this shift.
fn fair_turn(current: Schedule, ahead: Outlook, using: Strategy, opening: Opening) -> Int? {
  site = current.site
  open = site.hours[opening.dock]
  var rivals = List<Size>()
  for robot in 0..site.robots.size {
    if robot != opening.robot
        and will_want(current, ahead, robot, opening.dock)
        and not ahead.shuns(robot, opening.dock) {
      rivals.push(robot)
    }
  }

  rivals.sort_by_int(robot => ahead.due_at(robot))

  // A robot that can use several docks counts as a fraction of a turn at each.
  var turns = 0.0, usable_minutes = 0.0, minute = opening.plugs_in_at, turn = F64.infinity()
  for rival in rivals {
    while minute < ahead.due_at(rival) {
      // A minute is no use for handing over if no turn could start after it.
      if open.can_start_at(minute + 1) {
        usable_minutes += usable_share(site, ahead, using, minute)
      }

      minute += 1
    }

    turns += 1.0 / F64(ahead.docks_for(site, rival))
    turn = min(turn, usable_minutes / turns)
  }

  turn.floor().to_int()
}

// A robot that's too flat to reach the dock isn't helped by other robots' turns being short.
pub fn will_want(current: Schedule, ahead: Outlook, robot: Size, dock: Size) -> Bool {
  route = current.site.route(robot, dock) else return false
  can_reach = current.trip(robot) is not none or current.level(robot) >= route.cost
  can_reach and ahead.stops_at(robot) < current.site.shift.minutes
}

// Returns the share of the docks that can be in use in this minute, leaving enough robots at work.
fn usable_share(site: Site, ahead: Outlook, using: Strategy, minute: Size) -> F64 {
  spare_robots = max(site.robots.size - using.kept_at_work(site.needed[minute]), 0)

  // It's asked about the minute before a dock reopens, when every dock may be closed.
  docks = max(ahead.docks_at(site, minute), 1)
  min(F64(spare_robots) / F64(docks), 1.0)
}
