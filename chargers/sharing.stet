// How robots that waiting would strand share the time before their docks close. Their turns are
// tried in other orders, since the most urgent robot may have a drive that wastes that time.
import ./battery { Level }
import ./grant
import ./rescue
import ./schedule { Schedule }
import ./site { Site }

// The search tries every order, so it only looks at this many of the most urgent robots, and this
// many docks for each. Other robots join as those leave.
const longest_queue = 6
const most_docks = 2

pub data Turn { robot: Size, dock: Size, leaves_at: Size, unplugs_at: Size }

// Whether any dock closes for part of the shift.
pub fn may_be_needed(site: Site) -> Bool {
  site.hours.any(open => open.is_ever_open and open.open_until(0) < site.shift.minutes)
}

// Returns turns for the robots in the line that can't wait, in an order in which they fit.
pub fn fitting_turns(current: Schedule, line: [Size]) -> List<Turn> {
  queue = line.filter(robot => {
    rescue.cannot_wait(current, robot) and not next_turns(current, robot, []).is_empty()
  })

  most_turns(current, [], queue.first_items(longest_queue))
}

// Returns `given` followed by turns for as many of the queue as can have one. It keeps to the
// queue's order unless another fits more in.
fn most_turns(current: Schedule, given: [Turn], queue: [Size]) -> List<Turn> {
  decreases queue.size

  choices = queue.map(robot => next_turns(current, robot, given))
  at_most = given.size + choices.count(turns => not turns.is_empty())
  var best = copy given
  for place in 0..queue.size {
    for turn in choices[place] {
      if best.size == at_most { return best }
      other = most_turns(current, given + [turn], queue[..place] + queue[place + 1..])
      if other.size > best.size { best = other }
    }
  }

  best
}

// Returns the turns that the robot could have after these, at the docks where it would be done
// first.
fn next_turns(current: Schedule, robot: Size, given: [Turn]) -> List<Turn> {
  var turns = List<Turn>()
  for dock in 0..current.site.docks.size {
    previous = given.last_where(each => each.dock == dock)
    if turn_at(current, robot, dock, previous) is some(turn) { turns.push(turn) }
  }

  turns.sort_by_int(turn => turn.unplugs_at)
  turns.truncate(most_docks)
  turns
}

// Returns the robot's next turn at this dock, if that would save it. Bookings are made as robots
// leave, so it can't leave before the previous one does.
fn turn_at(current: Schedule, robot: Size, dock: Size, previous: Turn?) -> Turn? {
  site = current.site
  route = try site.route(robot, dock)
  open = site.hours[dock]
  arrival = (previous?.leaves_at else current.now()) + route.minutes
  plugs_in_at = open.next_start(max(arrival, previous?.unplugs_at else current.free_at(dock)))
  leaves_at = plugs_in_at - route.minutes
  level = site.level_in_zone(robot, current.level(robot), leaves_at - current.now())
  level_in = try Level.of(level - route.cost)
  wanted = level_wanted(current, robot, dock, plugs_in_at)
  minutes_left = open.open_until(plugs_in_at) - plugs_in_at
  minutes = try grant.shortest_charge(site, route, level_in, wanted, minutes_left)
  if route.charged(level_in, minutes) < wanted { return none }
  Turn { robot, dock, leaves_at, unplugs_at: plugs_in_at + minutes }
}

// Returns the level that a turn should reach, which may be too low to work. It keeps the robot
// within reach until the dock is of use again after it next closes, or until the shift ends.
pub fn level_wanted(current: Schedule, robot: Size, dock: Size, plugs_in_at: Size) -> Level {
  site = current.site
  route = current.route(robot, dock)
  minimum = site.rules.min_charge_minutes
  closes_at = site.hours[dock].open_until(plugs_in_at)
  reopens_at = site.hours[dock].next_start(closes_at)
  until = if reopens_at + minimum <= site.shift.minutes { reopens_at } else { site.shift.minutes }
  minutes = max(until - (plugs_in_at + minimum + route.minutes), 0)

  // If the dock stays open, the robot can come again for more.
  most = if closes_at < site.shift.minutes { route.limit } else { site.useful_level(robot, route) }
  min(route.cost + site.level_to_stay_in_reach(robot, minutes), most)
}

// Waiting would strand a robot other than `holder`, and it could reach this dock.
pub fn is_awaited(current: Schedule, dock: Size, holder: Size) -> Bool {
  for robot in 0..current.site.robots.size {
    route = current.site.route(robot, dock) else continue
    if robot == holder or current.trip(robot) is not none { continue }
    if current.level(robot) >= route.cost and rescue.cannot_wait(current, robot) { return true }
  }

  false
}
