// Another order for choosing docks. The ranking counts minutes of work, but a robot that has
// stopped work is stranded by its waiting drain.
import ./grant
import ./schedule { Schedule }
import ./site { Site }

// Moves the robots that waiting would strand to the front of the line, with the one that's due back
// first ahead. The rest keep their order.
pub fn reorder(edit line: List<Size>, current: Schedule) {
  due = List.filled_by(current.site.robots.size, robot => due_back_at(current, robot))
  line.sort_by_int(robot => due[robot] else Int.max_value())
}

// The robot can reach a dock now, but with no charge it couldn't at the end of the shift.
pub fn cannot_wait(current: Schedule, robot: Size) -> Bool {
  site = current.site
  cost = site.robots[robot].cheapest_drive else return false
  level = current.level(robot)
  site.level_in_zone(robot, level, site.shift.minutes - current.now()) < cost <= level
}

// Returns when the robot would be back from its shortest charge at its nearest dock, if it left at
// the last moment. Counting the trip lets a short one go ahead of a long one that can wait for it.
// That's none if the robot can wait out the shift, or is past saving.
fn due_back_at(current: Schedule, robot: Size) -> Int? {
  site = current.site
  details = site.robots[robot]
  cost = try details.cheapest_drive
  level = current.level(robot)
  if not cannot_wait(current, robot) { return none }

  last_chance = current.now() + try site.minutes_above(robot, level, cost)
  nearest = try details.routes.find_min_by(each => Int(each?.minutes else Int.max_value()))
  route = current.route(robot, nearest)
  minutes_left = site.shift.minutes - (current.now() + route.minutes)
  charging = try grant.shortest_charge(
    site,
    route,
    level - cost,
    site.useful_level(robot, route),
    minutes_left,
  )
  last_chance + charging + 2 * route.minutes
}

// A robot stops work with its reserve to spare, unless it starts with less. If a whole shift of
// waiting can't use that up for any robot, `reorder` never changes the line.
pub fn may_be_needed(site: Site) -> Bool {
  site.robots.any(robot => {
    cost = robot.cheapest_drive else return false

    // One that starts on a dock still has to drive to its zone, but gets there within reach.
    level = if robot.on_dock is some(start) and robot.routes[start.dock] is some(route) {
      max(robot.level - route.cost, route.cost)
    } else {
      robot.level
    }

    spare = min(level - cost, site.rules.reserve)
    0 <= spare < robot.drain.waiting * site.shift.minutes
  })
}
