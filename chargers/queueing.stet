// How robots queue for the docks. The methods here are all that differs between the ways.
import ./battery { Level }
import ./grant { Opening }
import ./ranking
import ./rescue
import ./schedule { Schedule }
import ./sharing

pub type Queueing =
  | by_rank
  // Robots that waiting would strand choose first, whatever their rank.
  | rescue_first
  // They also take the shortest turns, in an order that fits before their docks close.
  | share_before_closing

// A robot's place in the line. It has an `only_dock` if others' turns depend on its using that one.
pub data Place { robot: Size, only_dock: Size? = none }

// Returns the robots that are in their zones, in the order in which they choose docks.
pub fn Queueing.line_up(self, current: Schedule) -> List<Place> {
  var line = ranking.rank(current).map(rank => rank.robot)
  line.retain(robot => current.trip(robot) is none)
  if self is not :by_rank { rescue.reorder(edit line, current) }
  if self is not :share_before_closing { return line.map(robot => Place { robot }) }

  turns = sharing.fitting_turns(current, line)
  line.retain(robot => not turns.any(turn => turn.robot == robot))
  turns.map(turn => Place { robot: turn.robot, only_dock: turn.dock })
    + line.map(robot => Place { robot })
}

// Whether two robots may leave for one dock in the same minute. To fit in before a closing, the
// next in turn can't always wait.
pub fn Queueing.lets_robots_leave_together(self) -> Bool { self is :share_before_closing }

// Returns the level that even the robot's shortest charge should reach, if there's time.
pub fn Queueing.level_wanted(
  self,
  current: Schedule,
  robot: Size,
  dock: Size,
  plugs_in_at: Size,
) -> Level {
  match self {
    :by_rank | :rescue_first => current.site.useful_level(robot, current.route(robot, dock))
    :share_before_closing => sharing.level_wanted(current, robot, dock, plugs_in_at)
  }
}

// Whether the robot gets just its shortest charge, and not a fair turn.
pub fn Queueing.cuts_to_shortest(self, current: Schedule, opening: Opening) -> Bool {
  self is :share_before_closing and sharing.is_awaited(current, opening.dock, opening.robot)
}
