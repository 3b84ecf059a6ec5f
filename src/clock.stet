// Times on the service day. As in most timetables, the hours run on past midnight, so 24:10 is ten
// past midnight at the end of the day.

// Whole minutes since the service day began.
pub type Time = Int where 0 <= it

// A delay, a walk or a hold limit, as a file gives it.
pub type Minutes = Int where 0 <= it <= 9999

// Reads a time such as 7:05, 17:42 or 24:10.
pub fn parse(text: Str) -> Time? {
  (hour_digits, some(minute_digits)) = text.cut(':') else return none
  if hour_digits.size > 3 or minute_digits.size != 2 { return none }
  hours = try hour_digits.parse_digits(10)
  minutes = try minute_digits.parse_digits(10)
  if minutes < 60 { Int(hours) * 60 + Int(minutes) } else { none }
}

pub fn show(time: Time) -> Text { "{(time / 60).zero_pad(2)}:{(time % 60).zero_pad(2)}" }

// A time in a file or on the command line.
pub data Written { time: Time }

pub Written is Shown {
  fn text(self) -> Text { show(@time) }
}

pub Written is FromText {
  misfit = "must be a time such as 17:42"
  fn read(text: Str) -> Written? { Written { time: try parse(text) } }
}

expect parse("7:05") == 425 and parse("24:10") == 1450
expect parse(each("", "17", "17:60", "17:5", "-1:00", "1000:00", "17:42:00", ":42")) is none
expect show(425) == "07:05" and show(1450) == "24:10"
