// Times on the warehouse's clock, such as 14:30.

pub module

pub const minutes_in_day = 1440

// A span of time, or a time that's counted from the start of the shift. A shift is at most a day
// long, so that a time on the clock names just one of its minutes.
pub type Minutes = Int where 0 <= it <= minutes_in_day

pub data ClockTime { since_midnight: Minutes } where since_midnight < minutes_in_day

pub ClockTime is Shown {
  fn text(self) -> Text {
    "{(@since_midnight / 60).zero_pad(2)}:{(@since_midnight % 60).zero_pad(2)}"
  }
}

pub ClockTime is FromText {
  misfit = "must be a time from 00:00 to 23:59"

  fn read(text: Str) -> ClockTime? {
    (hours, some(minutes)) = text.cut(':') else return none
    if hours.size > 2 or minutes.size != 2 { return none }
    hour = try hours.parse_digits(10)
    minute = try minutes.parse_digits(10)
    if hour > 23 or minute > 59 { return none }
    ClockTime { since_midnight: Int(hour * 60 + minute) }
  }
}

pub fn ClockTime.plus(self, minutes: Size) -> ClockTime {
  ClockTime { since_midnight: (@since_midnight + minutes) % minutes_in_day }
}

// Returns how long it is until the clock next shows `later`, which may be after midnight.
pub fn ClockTime.minutes_until(self, later: ClockTime) -> Minutes {
  claim result < minutes_in_day and @plus(result) == later

  (later.since_midnight - @since_midnight).floor_mod(minutes_in_day)
}

test "a time reads back as it's written" (time: ClockTime) {
  expect ClockTime.read("{time}") == time
}

test "only hours and minutes are read" {
  expect ClockTime.read("6:05") == ClockTime { since_midnight: 365 }
  expect ClockTime.read(each("", "6", "24:00", "12:60", "12:5", "-1:00", "12:00:00", ":30")) is none
}

test "times go on past midnight" {
  late = ClockTime { since_midnight: 23 * 60 }
  expect "{late.plus(90)}" == "00:30"
  expect late.minutes_until(late.plus(90)) == 90
}
