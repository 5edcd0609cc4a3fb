import ./samples { at }
import ./warehouse { Closure }

// Each period is its first minute and its length. The minimum charge is two minutes.
fn closed_for(periods: [(Size, Period)], shift_minutes: Period) -> Hours {
  closed = periods.map(((from, minutes)) => Closure { from: at(from), minutes })
  Hours(
    Shift { starts_at: at(0), minutes: shift_minutes },
    Dock { name: "D1", kind: "fast", closed },
    2,
  )
}

test "periods may come in any order, and overlap" {
  open = closed_for([(6, 1), (2, 2), (3, 2)], 9)
  expect List.filled_by(11, minute => open.open_until(minute)) == [2, 2, 2, 3, 4, 6, 6, 9, 9, 9, 9]
  expect List.filled_by(11, minute => open.next_start(minute)) == [0, 7, 7, 7, 7, 7, 7, 7, 8, 9, 10]
}

test "a period that runs past the end of a whole day doesn't close its start" {
  open = closed_for([(1430, 60)], 1440)
  expect (open.next_start(0), open.open_until(0), open.next_start(1429)) == (0, 1430, 1440)
}
