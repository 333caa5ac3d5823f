// Times as a timetable writes them: 09:30 is on the day itself, and 01:15+1 is on the next.
import ./duty { Minutes }

const minutes_per_day = 24 * 60

pub fn parse(text: Str) -> Minutes? {
  (time, later_days) = text.cut('+')
  (hour_digits, some(minute_digits)) = time.cut(':') else return none
  if hour_digits.size > 2 or minute_digits.size != 2 { return none }

  hour = try hour_digits.parse_digits(10)
  minute = try minute_digits.parse_digits(10)
  if hour > 23 or minute > 59 { return none }

  days = try u32.of(try (later_days else "0").parse_digits(10))
  Minutes.of(Int(days) * minutes_per_day + Int(hour) * 60 + Int(minute))
}

pub fn format(time: Minutes) -> Text {
  days = time / minutes_per_day
  time_of_day = "{(time / 60 % 24).zero_pad(2)}:{(time % 60).zero_pad(2)}"
  if days == 0 { time_of_day } else { "{time_of_day}+{days}" }
}

expect parse("9:30") == 570 and parse("23:59") == 1439 and parse("01:15+1") == 1515

test "a time reads back as it was written" (time: Minutes) { expect parse(format(time)) == time }

test "what isn't a time is refused" {
  expect parse(each("", "930", "9:3", ":30", "24:00", "09:60", "-1:30", "09:30+", "09:30+-1"))
    is none
  expect parse(each("00:00+3000000", "00:00+9000000000000000000")) is none
}
