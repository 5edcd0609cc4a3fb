// The docks that robots at the front of the line have claimed in the current minute, and what that
// leaves for those behind.
import ./grant { Opening }
import ./schedule { Schedule }
import ./site { Site }

type Claim =
  | unclaimed
  | taken
  // It's claimed from this minute, once it has reopened. Others can have it until it closes.
  | after_closing(from: Size)

pub type Claims { by_dock: List<Claim> }

pub fn Claims.new(site: Site) -> Claims {
  Claims { by_dock: List.filled(site.docks.size, Claim.unclaimed) }
}

pub fn Claims.add(edit self, current: Schedule, opening: Opening) {
  var soonest = current.now()
  if current.latest_at(opening.dock) is some(held) {
    soonest = max(soonest, held.plugs_in_at + held.minutes_owed(current.site))
  }

  open = current.site.hours[opening.dock]
  closes_at = open.open_until(open.next_start(soonest))
  @by_dock[opening.dock] = if opening.plugs_in_at < closes_at {
    :taken
  } else {
    :after_closing(opening.plugs_in_at)
  }
}

// Nobody else can have the dock at any time.
pub fn Claims.is_taken(self, dock: Size) -> Bool { @by_dock[dock] is :taken }

pub fn Claims.leave_room_for(self, site: Site, opening: Opening) -> Bool {
  match @by_dock[opening.dock] {
    :unclaimed => true
    :taken => false
    :after_closing(from) => site.hours[opening.dock].open_until(opening.plugs_in_at) <= from
  }
}
