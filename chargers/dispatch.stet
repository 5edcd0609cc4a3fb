// Decides who leaves for which dock, and when.
import ./claims { Claims }
import ./grant
import ./offer { Offer, offer_at }
import ./outlook { Outlook }
import ./queueing { Place }
import ./ranking
import ./scarcity
import ./schedule { Schedule }
import ./strategy { Strategy }

// Makes the choices that are due in the current minute.
pub fn dispatch(edit current: Schedule, using: Strategy) {
  claim identical(current.site, old current.site) and current.now() == old current.now()

  if current.now() == 0 {
    // Of the robots that start on docks, the least urgent is the first to be asked back to work.
    for rank in ranking.rank(current).reversed() { grant_stay(edit current, using, rank.robot) }
  }

  send_robots(edit current, using)

  // Several of them may have made way for the same robot, so those that it didn't take up stay on.
  for robot in 0..current.site.robots.size {
    if grant.making_way(current, robot)?.unplugs_at == current.now() {
      grant_stay(edit current, using, robot)
    }
  }
}

fn grant_stay(edit current: Schedule, using: Strategy, robot: Size) {
  if grant.stay(current, using, robot) is some(stay) { current.change_stay(stay) }
}

// Books the robots that should leave in the current minute.
fn send_robots(edit current: Schedule, using: Strategy) {
  var claims = Claims(current.site), ahead = Outlook(current, using)
  line = using.queueing.line_up(current)
  for position, place in line {
    offer = best_offer(current, ahead, using, place, line[position + 1..], claims) else continue

    // A robot claims its dock even if it's too early to leave. Otherwise a less urgent robot with
    // a longer drive would get the dock, just by having to leave sooner.
    is_due = offer.leaves_at == current.now()
    if not (is_due and using.queueing.lets_robots_leave_together()) {
      claims.add(current, offer.opening)
    }

    if is_due {
      current.book(grant.visit(current, ahead, using, offer.opening))
      ahead = Outlook(current, using)
    }
  }
}

// Returns the offer that the robot at this place in the line takes, if it has any.
fn best_offer(
  current: Schedule,
  ahead: Outlook,
  using: Strategy,
  place: Place,
  behind: [Place],
  claims: Claims,
) -> Offer? {
  claim if result is some(offer) { offer.is_bookable_when_due(current) }

  var offers = List<Offer>()
  for dock in 0..current.site.docks.size {
    // Any of the offers could be booked, so it doesn't matter to the claim which is best.
    invariant every each in offers { each.is_bookable_when_due(current) }

    if not claims.is_taken(dock)
        and (place.only_dock else dock) == dock
        and offer_at(current, ahead, using, place.robot, dock) is some(offer)
        and claims.leave_room_for(current.site, offer.opening) {
      offers.push(offer)
    }
  }

  best = try offers.min_by(offer => {
    (offer.arrives_below_reserve, offer.leaves_at, offer.tie_breaks(offers, using))
  })

  if not using.leaves_scarce_docks or best.leaves_at > current.now() { return best }

  free = offers.filter(offer => offer.leaves_at == current.now())
  if free.size == 1 { return best }
  least_needed(current, ahead, using, free, behind, claims)
}

// Returns the offer whose dock the other robots can best do without. The robot spends its reserve
// on a longer drive only for one that has no other dock.
fn least_needed(
  current: Schedule,
  ahead: Outlook,
  using: Strategy,
  offers: [Offer],
  behind: [Place],
  claims: Claims,
) -> Offer? {
  var rivals = behind.map(place => place.robot)
  for robot in 0..current.site.robots.size {
    if current.trip(robot) is not none { rivals.push(robot) }
  }

  on_offer = offers.map(offer => offer.opening.dock)
  needs = scarcity.by_dock(current, ahead, rivals, on_offer, claims)
  offers.min_by(offer => {
    need = needs[offer.opening.dock]
    (
      need.choices == 1,
      offer.arrives_below_reserve,
      -need.choices,
      -need.place,
      offer.tie_breaks(offers, using),
    )
  })
}
