// When a dock is open. The planner asks for every robot in every minute, so the answers are worked
// out once, however many periods the dock is closed for.

pub module

import ./clock { Minutes }
import ./warehouse { Dock, Period, Shift }

pub type Hours {
  pub readonly shift: Shift,
  pub readonly dock: Dock,
  pub readonly is_ever_open: Bool,
  // Both are by minute of the shift.
  closings: List<Minutes>,
  waits: List<Minutes>,
}
  claim @is_ever_open == not is_closed_all_shift(@shift, @dock)
  claim @closings.size == @shift.minutes
  claim every minute, closing in @closings { is_next_closing(@shift, @dock, minute, closing) }

pub fn Hours.new(shift: Shift, dock: Dock, min_charge_minutes: Period) -> Hours {
  claim result.shift == shift and result.dock == dock

  var closings = List<Minutes>.filled(shift.minutes, 0), closing: Minutes = shift.minutes
  var waits = List<Minutes>.filled(shift.minutes, 0), start: Minutes = shift.minutes
  var is_ever_open = false
  for minute in reverse 0..shift.minutes {
    invariant closings.size == shift.minutes and is_next_closing(shift, dock, minute, closing)

    if dock.closed.any(
      each => 0 <= minute - shift.starts_at.minutes_until(each.from) < each.minutes
    ) {
      closing = minute
    } else if closing == shift.minutes or closing - minute >= min_charge_minutes {
      start = minute
    }

    if closing > minute { is_ever_open = true }
    closings[minute] = closing
    waits[minute] = start - minute
  }

  Hours { shift, dock, is_ever_open, closings, waits }
}

// Returns the first minute from this one on in which the dock is closed, or the end of the shift.
pub fn Hours.open_until(self, minute: Size) -> Minutes {
  claim is_next_closing(@shift, @dock, minute, result)

  if minute < @closings.size { @closings[minute] } else { @shift.minutes }
}

pub fn Hours.is_closed_at(self, minute: Size) -> Bool {
  claim result == is_closed(@shift, @dock, minute)

  minute < @shift.minutes and @open_until(minute) == minute
}

// Returns the first minute from this one on at which a minimum charge wouldn't run into a closed
// period. It may still run past the end of the shift.
pub fn Hours.next_start(self, minute: Size) -> Size {
  if minute < @waits.size { minute + @waits[minute] } else { minute }
}

pub fn Hours.can_start_at(self, minute: Size) -> Bool { @next_start(minute) == minute }

// What the engineer's periods mean, for a minute of the shift.
pub spec fn is_closed(shift: Shift, dock: Dock, minute: Int) -> Bool {
  minute < shift.minutes and any period in dock.closed {
    shift.starts_at.minutes_until(period.from)
      <= minute
      < shift.starts_at.minutes_until(period.from) + period.minutes
  }
}

pub spec fn is_closed_all_shift(shift: Shift, dock: Dock) -> Bool {
  every minute in 0..shift.minutes { is_closed(shift, dock, minute) }
}

pub spec fn is_open_between(shift: Shift, dock: Dock, from: Int, until: Int) -> Bool {
  every minute in from..until { not is_closed(shift, dock, minute) }
}

pub spec fn is_next_closing(shift: Shift, dock: Dock, from: Int, closing: Int) -> Bool {
  is_open_between(shift, dock, from, closing)
    and (closing == shift.minutes or (closing >= from and is_closed(shift, dock, closing)))
}
