// Decides who leaves for which dock, and when.
import ./battery { Level }
import ./booking { Booking }
import ./claims { Claims }
import ./grant { Opening }
import ./outlook { Outlook }
import ./queueing { Place }
import ./ranking
import ./scarcity
import ./schedule { Schedule }
import ./site { Site }
import ./strategy { Strategy }

// An opening that a robot would accept, with what's needed to compare it with others.
data Offer {
  opening: Opening,
  leaves_at: Size,
  arrives_below_reserve: Bool,
  // The level at which it would unplug a robot that started on the dock.
  unplugs_docked_at: Level?,
  // How far from full it would leave a robot that started on the dock, and could otherwise stay.
  cuts_short: Level,
  bumps: Bool,
  // When it could be back nearly full, which weighs a fast dock against a near one.
  ready_at: Size,
}

spec fn Offer.is_bookable_when_due(self, current: Schedule) -> Bool {
  if @leaves_at == current.now() { @opening.is_bookable(current) }
}

// Returns how many robots that started on docks ought to give way before this offer's. `docked`
// has the levels at which they would. It's a count so as to rank those robots only among
// themselves.
fn Offer.passes_over(self, docked: [Level], using: Strategy) -> Size {
  level = @unplugs_docked_at else return 0
  docked.count(other => if using.bumps_emptiest { other < level } else { other > level })
}

// Makes the choices that are due in the current minute.
pub fn dispatch(edit current: Schedule, using: Strategy) {
  claim identical(current.site, old current.site) and current.now() == old current.now()

  if current.now() == 0 {
    // Of the robots that start on docks, the least urgent is the first to be asked back to work.
    for rank in ranking.rank(current).reversed() { grant_stay(edit current, using, rank.robot) }
  }

  send_robots(edit current, using)

  // Several of them may have made way for the same robot, so those that it didn't take up stay on.
  for robot in 0..current.site.robots.size {
    if making_way(current, robot)?.unplugs_at == current.now() {
      grant_stay(edit current, using, robot)
    }
  }
}

// Returns the booking of a robot that started on a dock, and is leaving it only for others' sake.
fn making_way(current: Schedule, robot: Size) -> Booking? {
  held = try current.movable_stay(robot)
  if held.ending is :turn_unused { held } else { none }
}

fn grant_stay(edit current: Schedule, using: Strategy, robot: Size) {
  if grant.stay(current, using, robot) is some(stay) { current.change_stay(stay) }
}

// Books the robots that should leave in the current minute.
fn send_robots(edit current: Schedule, using: Strategy) {
  var claims = Claims(current.site), ahead = Outlook(current, using)
  line = using.queueing.line_up(current)
  for position, place in line {
    offer = best_offer(current, ahead, using, place, line[position + 1..], claims) else continue

    // A robot claims its dock even if it's too early to leave. Otherwise a less urgent robot with
    // a longer drive would get the dock, just by having to leave sooner.
    is_due = offer.leaves_at == current.now()
    if not (is_due and using.queueing.lets_robots_leave_together()) {
      claims.add(current, offer.opening)
    }

    if is_due {
      current.book(grant.visit(current, ahead, using, offer.opening))
      ahead = Outlook(current, using)
    }
  }
}

fn best_offer(
  current: Schedule,
  ahead: Outlook,
  using: Strategy,
  place: Place,
  behind: [Place],
  claims: Claims,
) -> Offer? {
  claim if result is some(offer) { offer.is_bookable_when_due(current) }

  var offers = List<Offer>()
  for dock in 0..current.site.docks.size {
    // Any of the offers could be booked, so it doesn't matter to the claim which is best.
    invariant every each in offers { each.is_bookable_when_due(current) }

    if not claims.is_taken(dock)
        and (place.only_dock else dock) == dock
        and offer_at(current, ahead, using, place.robot, dock) is some(offer)
        and claims.leave_room_for(current.site, offer.opening) {
      offers.push(offer)
    }
  }

  docked = offers.filter_map(offer => offer.unplugs_docked_at)
  best = try offers.min_by(offer => {
    (
      offer.arrives_below_reserve,
      offer.leaves_at,
      offer.passes_over(docked, using),
      offer.cuts_short,
      offer.bumps,
      offer.ready_at,
    )
  })

  if not using.leaves_scarce_docks or best.leaves_at > current.now() { return best }

  free = offers.filter(offer => offer.leaves_at == current.now())
  if free.size == 1 { return best }
  least_needed(current, ahead, using, free, behind, claims)
}

// Returns the offer whose dock the other robots can best do without. The robot spends its reserve
// on a longer drive only for one that has no other dock.
fn least_needed(
  current: Schedule,
  ahead: Outlook,
  using: Strategy,
  offers: [Offer],
  behind: [Place],
  claims: Claims,
) -> Offer? {
  var rivals = behind.map(place => place.robot)
  for robot in 0..current.site.robots.size {
    if current.trip(robot) is not none { rivals.push(robot) }
  }

  on_offer = offers.map(offer => offer.opening.dock)
  needs = scarcity.by_dock(current, ahead, rivals, on_offer, claims)
  docked = offers.filter_map(offer => offer.unplugs_docked_at)
  offers.min_by(offer => {
    need = needs[offer.opening.dock]
    (
      need.choices == 1,
      offer.arrives_below_reserve,
      -need.choices,
      -need.place,
      offer.passes_over(docked, using),
      offer.cuts_short,
      offer.bumps,
      offer.ready_at,
    )
  })
}

fn offer_at(current: Schedule, ahead: Outlook, using: Strategy, robot: Size, dock: Size) -> Offer? {
  claim if result is some(offer) { offer.is_bookable_when_due(current) }

  if current.trip(robot) is not none { return none }
  site = current.site
  route = try site.route(robot, dock)
  plugs_in_at = earliest_start(current, ahead, robot, dock, current.now() + route.minutes)
  leaves_at = plugs_in_at - route.minutes
  level = site.level_in_zone(robot, current.level(robot), leaves_at - current.now())
  if level < route.cost { return none }

  // A robot that can still work has no need to go when it's nearly full, or to spend its reserve.
  level_in: Level = level - route.cost
  arrives_below_reserve = level_in < site.rules.reserve
  minutes_of_work = site.minutes_of_work(robot, level)
  if minutes_of_work > 0 and (level >= site.rules.nearly_full or arrives_below_reserve) {
    return none
  }

  // Nor does one that has stopped, if it can keep its reserve by waiting for a good dock.
  if arrives_below_reserve and ahead.has_good_dock(robot) { return none }

  minutes_left = site.hours[dock].open_until(plugs_in_at) - plugs_in_at
  wanted = using.queueing.level_wanted(current, robot, dock, plugs_in_at)
  shortest = try grant.shortest_charge(site, route, level_in, wanted, minutes_left)
  is_missed =
    ahead.first_missed(robot, leaves_at, plugs_in_at + shortest + route.minutes) is not none
  if is_missed {
    if ahead.stops_at(robot) >= site.shift.minutes { return none }
    is_urgent = ahead.due_at(robot) - leaves_at <= using.notice_minutes
      or (using.beats_closings
        and is_shut_out(site, robot, leaves_at + using.notice_minutes, leaves_at + minutes_of_work))
    if not is_urgent { return none }
  }

  to_nearly_full = route.minutes_toward(level_in, site.rules.nearly_full)
  Offer {
    opening: Opening { robot, dock, plugs_in_at, level_in, shortest },
    leaves_at,
    arrives_below_reserve,
    unplugs_docked_at: docked_level_at(current, dock, plugs_in_at),
    cuts_short: if current.latest_at(dock) is some(held)
        and making_way(current, held.robot) == held {
      battery.full - held.level_out
    } else {
      0
    },
    bumps: plugs_in_at < current.free_at(dock),
    ready_at: plugs_in_at + to_nearly_full + route.minutes,
  }
}

// Returns the level at which the robot that started on this dock would give way to one that plugs
// in at this minute, or none if there's no such robot to give way.
fn docked_level_at(current: Schedule, dock: Size, minute: Size) -> Level? {
  held = try current.latest_at(dock)
  if held.leaves_at is not none { return none }
  if minute < held.unplugs_at {
    return current.route(held.robot, dock).charged(held.level_in, minute)
  }

  making_way(current, held.robot)?.level_out
}

// Whichever of these minutes the robot left in, all of its docks would be closed or about to close.
fn is_shut_out(site: Site, robot: Size, from: Size, until: Size) -> Bool {
  for dock, open in site.hours {
    route = site.route(robot, dock) else continue
    if open.next_start(from + route.minutes) < until + route.minutes { return false }
  }

  true
}

// Returns the first minute from `arrival` on at which the robot could have the dock.
fn earliest_start(
  current: Schedule,
  ahead: Outlook,
  robot: Size,
  dock: Size,
  arrival: Size,
) -> Size {
  claim result >= arrival
  claim result >= current.free_at(dock) or current.bumped(dock, result, robot) is not none

  site = current.site
  open = site.hours[dock]
  held = current.latest_at(dock) else return open.next_start(arrival)

  // Nobody is bumped for a robot that's nearly full itself, or that will last the shift anyway.
  if current.level(robot) < site.rules.nearly_full and ahead.stops_at(robot) < site.shift.minutes {
    route = current.route(held.robot, dock)
    worth_the_trip = max(held.level_owed(route), site.useful_level(held.robot, route))
    level = max(site.bumping_level(route), worth_the_trip)
    minutes = route.minutes_toward(held.level_in, level)
    start = open.next_start(max(arrival, held.plugs_in_at + max(minutes, held.minutes_owed(site))))
    if current.bumped(dock, start, robot) is not none { return start }
  }

  open.next_start(max(arrival, held.unplugs_at))
}
