// How badly other robots need each dock, so that one with a choice can leave them theirs.
import ./claims { Claims }
import ./grant
import ./outlook { Outlook }
import ./schedule { Schedule }

// Of the rivals that want a dock, the one with the fewest docks to choose from, and then the first
// in line. The lower these are, the more the dock is needed.
pub data Need { choices: Size, place: Size }

// `rivals` has the most urgent first. A rival's choices are the docks that it could have on
// arrival, and those that it's about to lose, which are `on_offer` to the robot that's choosing.
// A dock that's taken is neither.
pub fn by_dock(
  current: Schedule,
  ahead: Outlook,
  rivals: [Size],
  on_offer: [Size],
  claims: Claims,
) -> List<Need> {
  // No rival has this many choices, or is this far back in the line. So any rival's need replaces
  // it, and a dock that nobody wants is the least needed.
  docks = current.site.docks.size
  unwanted = Need { choices: docks + 1, place: rivals.size }
  var needs = List.filled(docks, unwanted)
  for place, rival in rivals {
    var open = List<Size>()
    for dock in 0..docks {
      if claims.is_taken(dock) or not grant.will_want(current, ahead, rival, dock) { continue }
      arrival = current.now() + current.route(rival, dock).minutes
      is_free = current.free_at(dock) <= arrival and current.site.hours[dock].can_start_at(arrival)
      if is_free or on_offer.has(dock) { open.push(dock) }
    }

    choices = sparing_the_reserve(current, rival, open)
    for dock in choices {
      if choices.size < needs[dock].choices { needs[dock] = Need { choices: choices.size, place } }
    }
  }

  needs
}

// Returns the docks that the robot would reach with its reserve, or all of them if there are none.
fn sparing_the_reserve(current: Schedule, robot: Size, take docks: List<Size>) -> List<Size> {
  spare = current.level(robot) - current.site.rules.reserve
  near = docks.filter(dock => current.route(robot, dock).cost <= spare)
  if near.is_empty() { docks } else { near }
}
