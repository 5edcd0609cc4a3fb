// The order in which robots get to choose a dock.

pub module

import ./schedule { Schedule }

// `minutes_left` is how long the robot could go on working and still reach a dock, with nothing in
// reserve. It's none if the robot already can't reach one.
pub data Rank { robot: Size, minutes_left: Size? }

// Ranks the robots that are in their zones now, most urgent first. Ties keep the warehouse's order.
pub fn rank(current: Schedule) -> List<Rank> {
  claim every j in 0..result.size {
    every i in 0..j {
      (result[i].minutes_left else -1) <= (result[j].minutes_left else -1)
    }
  }

  var ranks = List<Rank>()
  for robot in 0..current.site.robots.size {
    if current.trip(robot) is none {
      ranks.push(Rank { robot, minutes_left: minutes_left(current, robot) })
    }
  }

  ranks.sort_by_int(each => each.minutes_left else -1)
  ranks
}

fn minutes_left(current: Schedule, robot: Size) -> Size? {
  details = current.site.robots[robot]
  usable = current.level(robot) - try details.cheapest_drive
  if usable < 0 { none } else { usable.units / details.drain.working.units }
}
