// Drops the trips that a shift turns out to be better without. A robot that stays in its zone
// instead takes no dock from anyone, so every other robot keeps its times and its levels.
import ./booking { Booking }
import ./schedule { Schedule, Visit }

pub fn drop_needless_trips(edit played: Schedule) {
  claim identical(played.site, old played.site) and played.now() == old played.now()

  // A robot that stays put for its reserve's sake may leave others needed, so that comes first.
  spare_reserves(edit played)
  keep_at_work(edit played)
}

// Has each robot stay put, if a drive is what takes it below reserve and waiting wouldn't.
fn spare_reserves(edit played: Schedule) {
  claim identical(played.site, old played.site) and played.now() == old played.now()

  site = played.site
  var stays_from = List<Size>.filled(site.robots.size, site.shift.minutes)
  for trip in played.bookings {
    left = trip.leaves_at else continue
    if trip.level_in >= site.rules.reserve { continue }
    level = played.levels[left][trip.robot]
    at_end = site.level_in_zone(trip.robot, level, site.shift.minutes - left)
    if at_end >= max(site.rules.reserve, site.robots[trip.robot].cheapest_drive else 0)
        and played.levels[..left].all(row => row[trip.robot] >= site.rules.reserve) {
      stays_from[trip.robot] = left
    }
  }

  replay(edit played, stays_from)
}

// Has each robot stay put, if it could work to the end of the shift and is missed on a trip.
fn keep_at_work(edit played: Schedule) {
  claim identical(played.site, old played.site) and played.now() == old played.now()

  site = played.site
  end = site.shift.minutes
  var stays_from = List<Size>.filled(site.robots.size, end)
  var missing = List.filled_by(end, minute => {
    Int(site.needed[minute]) - played.activities[minute].count(activity => activity == :working)
  })

  for trip in played.bookings {
    left = trip.leaves_at else continue
    if left >= stays_from[trip.robot] { continue }
    lasts = left + site.minutes_of_work(trip.robot, played.levels[left][trip.robot]) >= end
    if lasts and missing[left..min(trip.back_at, end)].any(robots => robots > 0) {
      stays_from[trip.robot] = left
      for minute in left..end {
        if played.activities[minute][trip.robot] != :working { missing[minute] -= 1 }
      }
    }
  }

  replay(edit played, stays_from)
}

// Plays the shift again, without the trips that each robot left for from this minute on.
fn replay(edit played: Schedule, stays_from: [Size]) {
  claim identical(played.site, old played.site) and played.now() == old played.now()

  // A robot that starts on a dock never left for it, so that booking can't be dropped.
  kept = played.bookings.filter(trip => {
    left = trip.leaves_at else return true
    left < stays_from[trip.robot]
  })

  if kept.size == played.bookings.size { return }

  var current = Schedule(played.site)
  for minute in 0..played.now() {
    invariant current.now() == minute

    for trip in kept {
      if (trip.leaves_at else 0) == minute { book_again(edit current, trip, kept) }
    }

    current.advance()
  }

  played = current
}

fn book_again(edit current: Schedule, trip: Booking, kept: [Booking]) {
  claim identical(current.site, old current.site) and current.now() == old current.now()

  visit = visit_for(current, trip, kept)
  if trip.leaves_at is none and current.allows_stay(visit) {
    current.change_stay(visit)
  } else if current.allows(visit) {
    current.book(visit)
  } else {
    panic("a booking doesn't depend on another robot's trips")
  }
}

// Returns the request that leads to this booking again. Only the dock's next booking can end it
// with a bump, or with another robot's turn.
fn visit_for(current: Schedule, trip: Booking, kept: [Booking]) -> Visit {
  var minutes = trip.unplugs_at - trip.plugs_in_at, ending = trip.ending
  if ending is :bumped(_) | :turn_over { ending = :turn_unused }
  if trip.ending is :bumped(newcomer) and kept.any(next => {
    next.robot == newcomer and next.dock == trip.dock and next.plugs_in_at == trip.unplugs_at
  }) {
    // To be bumped, it has to be on the dock still when the newcomer arrives.
    minutes += 1
    route = current.route(trip.robot, trip.dock)
    open = current.site.hours[trip.dock]
    level_out = route.charged(trip.level_in, minutes)
    ending = schedule.evident_ending(route, open, trip.unplugs_at + 1, level_out) else ending
  }

  Visit { robot: trip.robot, dock: trip.dock, minutes, ending }
}
