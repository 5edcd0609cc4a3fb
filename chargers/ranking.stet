// Which robots are the most urgent. queueing.stet starts from this order, and may change it.

pub module

import ./battery { Level }
import ./schedule { Schedule }
import ./site { Robot }

// `minutes_left` is how long the robot could go on working and still reach a dock, with nothing in
// reserve. It's none if the robot already can't reach one.
pub data Rank { robot: Size, minutes_left: Size? }

// Ranks all the robots by their levels now, most urgent first. Ties keep the warehouse's order.
pub fn rank(current: Schedule) -> List<Rank> {
  claim is_in_order(result)
  claim every robot in 0..current.site.robots.size { result.any(each => each.robot == robot) }

  claim every each in result {
    each.robot < current.site.robots.size
      and is_time_left(
        current.site.robots[each.robot],
        current.level(each.robot),
        each.minutes_left,
      )
  }

  var ranks = List<Rank>()
  for robot in 0..current.site.robots.size {
    invariant every j in 0..ranks.size {
      every i in 0..j { ranks[i].robot < ranks[j].robot }
    }

    ranks.push(Rank { robot, minutes_left: minutes_left(current, robot) })
  }

  // A robot that's already out of reach comes before one with no minutes to spare.
  ranks.sort_by_int(each => each.minutes_left else -1)
  ranks
}

fn minutes_left(current: Schedule, robot: Size) -> Size? {
  claim is_time_left(current.site.robots[robot], current.level(robot), result)

  details = current.site.robots[robot]
  usable = current.level(robot) - try details.cheapest_drive
  if usable < 0 { none } else { usable.units / details.drain.working.units }
}

// The order is strict, so no rank appears twice.
pub spec fn is_in_order(ranks: [Rank]) -> Bool {
  every j in 0..ranks.size {
    every i in 0..j { comes_first(ranks[i], ranks[j]) }
  }
}

spec fn comes_first(first: Rank, second: Rank) -> Bool {
  if first.minutes_left == second.minutes_left { return first.robot < second.robot }
  (first.minutes_left else -1) < (second.minutes_left else -1)
}

// After this many minutes of work the robot could still reach a dock, and after one more it
// couldn't.
pub spec fn is_time_left(robot: Robot, level: Level, time_left: Size?) -> Bool {
  drive = robot.cheapest_drive else return time_left is none
  minutes = time_left else return level < drive
  drive + robot.drain.working * minutes <= level < drive + robot.drain.working * (minutes + 1)
}
