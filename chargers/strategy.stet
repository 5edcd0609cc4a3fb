// The dispatcher's settings. No one choice suits every shift, so the planner tries each of `all`.

pub data Strategy {
  // A robot that's this close to stopping goes to charge even if it will be missed. More notice
  // protects the reserve, and less keeps robots at work.
  notice_minutes: Size = 10,
  // The part of its fair turn that a robot gets. Less leaves room for the last robot before a rush.
  turn_percent: Size = 100,
  // No turn is cut below this for another robot's sake. Longer turns waste less time on driving.
  shortest_turn: Size = 0,
  // Whether a robot takes only enough to last the shift, while others still need the dock.
  is_sparing: Bool = false,
}

// The first one wins a tie.
pub const all: List<Strategy> = combinations()

fn combinations() -> List<Strategy> {
  var strategies = List<Strategy>()
  for notice_minutes in [10, 3, 30] {
    for (turn_percent, shortest_turn) in [(100, 0), (70, 0), (100, 20), (100, 35)] {
      for is_sparing in [false, true] {
        strategies.push(Strategy { notice_minutes, turn_percent, shortest_turn, is_sparing })
      }
    }
  }

  strategies
}
