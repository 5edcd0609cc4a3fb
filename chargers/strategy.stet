// The dispatcher's settings. No one choice suits every shift, so the planner tries each of `all`.
import ./queueing { Queueing }

pub data Strategy {
  // A robot that's this close to stopping goes to charge even if it will be missed. More notice
  // protects the reserve, and less keeps robots at work.
  notice_minutes: Size = 10,
  // Whether it also goes that long before its last chance, if its docks will be closed when it
  // stops.
  beats_closings: Bool = true,
  // Whether a robot that starts on a dock, and is missed already, goes back as soon as it can work.
  recalls_docked: Bool = false,
  // The part of its fair turn that a robot gets. Less leaves room for the last robot before a rush.
  turn_percent: Size = 100,
  // No turn is cut below this for another robot's sake. Longer turns waste less time on driving.
  shortest_turn: Size = 0,
  // Whether a robot takes only enough to last the shift, while others still need the dock.
  is_sparing: Bool = false,
  // Whether robots are kept at work for the demand. If not, they charge as if none were needed.
  heeds_demand: Bool = true,
  // Whether a robot takes the free dock that others need least, and not the best one for itself.
  leaves_scarce_docks: Bool = false,
  // Who chooses a dock first, and whether turns are squeezed in before a closing.
  queueing: Queueing = :by_rank,
  // Whether a robot counts only on docks that will be open when it needs one, and that it could
  // reach with its reserve, so long as it has any. Only outlook.stet acts on this.
  keeps_to_good_docks: Bool = false,
  // Whether the emptiest of the robots that start on docks gives way first, and not the fullest.
  bumps_emptiest: Bool = false,
}

// Returns how many robots the dispatcher tries to keep at work, when this many are needed.
pub fn Strategy.kept_at_work(self, needed: u32) -> u32 {
  if @heeds_demand { needed } else { 0 }
}

// The first one wins a tie, so a later setting is used only if it makes a better plan.
pub const all: List<Strategy> = basic
  + basic.map(base => Strategy { ..base, leaves_scarce_docks: true })
  + basic.map(base => Strategy { ..base, queueing: :rescue_first })
  + basic.map(base => Strategy { ..base, leaves_scarce_docks: true, queueing: :rescue_first })
  + stances.map(base => Strategy { ..base, queueing: :share_before_closing })
  + basic.map(base => Strategy { ..base, keeps_to_good_docks: true })
  + basic.map(base => Strategy { ..base, bumps_emptiest: true })

const basic: List<Strategy> = stances.flat_map(base => with_each_turn(base))

// How readily a robot that's needed is taken off its work.
const stances: List<Strategy> = [
  Strategy { notice_minutes: 10 },
  // This one holds on to every minute of work that it can have now. So as well as giving the least
  // notice, it doesn't send a robot early for a closing, or leave a missed one on its dock. That
  // gets both of those choices tried each way, without multiplying the strategies.
  Strategy { notice_minutes: 3, beats_closings: false, recalls_docked: true },
  Strategy { notice_minutes: 30 },
  // This one sets the demand aside, because the reserve outranks it.
  Strategy { heeds_demand: false },
]

fn with_each_turn(base: Strategy) -> List<Strategy> {
  var strategies = List<Strategy>()
  for (turn_percent, shortest_turn) in [(100, 0), (70, 0), (100, 20), (100, 35)] {
    for is_sparing in [false, true] {
      strategies.push(Strategy { ..base, turn_percent, shortest_turn, is_sparing })
    }
  }

  strategies
}
