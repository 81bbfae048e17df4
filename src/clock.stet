// Times of day. The relay counts whole seconds from the midnight that begins the interview day.
import time

pub const minute = 60
pub const hour = 60 * minute

// Seconds since midnight, which is negative before the day has come.
pub type Time = Int

// A time that someone may name. As in a timetable, 25:00 is one o'clock on the next morning.
pub type TimeOfDay = Int where 0 <= it < 48 * hour

// How long something lasts, in seconds.
pub type Length = Int where minute <= it <= 8 * hour

// How far the day's clock is ahead of UTC, in seconds.
pub type Offset = Int where -24 * hour < it < 24 * hour

// The time from `start` up to but not including `end`.
pub data Span { start: Time, end: Time } where start < end

pub fn Span.lasting(start: Time, length: Int) -> Span { Span { start, end: start + length } }

pub fn Span.overlaps(self, other: Span) -> Bool { @start < other.end and other.start < @end }

// A time as it was typed, which is `14:30`, or `+90` for that many minutes from now, or `now`.
pub type When = at(TimeOfDay) | after(seconds: TimeOfDay)

pub fn When.resolve(self, now: Time) -> TimeOfDay? {
  match self {
    :at(time_of_day) => time_of_day
    :after(seconds) => TimeOfDay.of(now + seconds)
  }
}

// The clock that everyone goes by, wherever they dial in from.
pub data DayClock { date: time.Date, offset: Offset }

pub fn DayClock.today(offset: Offset, now: Moment) -> DayClock {
  DayClock { date: time.date(now + offset * 1s), offset }
}

pub fn DayClock.time_at(self, moment: Moment) -> Time {
  moment.seconds() - @date.start_of_day().seconds() + @offset
}

pub fn DayClock.moment_at(self, at: Time) -> Moment { @date.start_of_day() + (at - @offset) * 1s }

pub fn parse_when(word: Str) -> When? {
  if word == "now" { return :after(0) }
  if word.strip_prefix("+") is some(digits) {
    minutes = try digits.parse_digits(10)
    return :after(try TimeOfDay.of(try minutes.checked_mul(minute)))
  }

  :at(try parse_time(word))
}

pub fn parse_offset(word: Str) -> Offset? {
  if word.strip_prefix("-") is some(behind) { return Offset.of(-(try parse_time(behind))) }
  Offset.of(try parse_time(try word.strip_prefix("+")))
}

fn parse_time(word: Str) -> TimeOfDay? {
  [hour_digits, minute_digits] = word.split(':').list() else return none
  if hour_digits.size > 2 or minute_digits.size != 2 { return none }
  minutes = try minute_digits.parse_digits(10)
  if minutes >= 60 { return none }
  TimeOfDay.of((try hour_digits.parse_digits(10)) * hour + minutes * minute)
}

pub fn format(at: Time) -> Text {
  "{(at / hour).zero_pad(2)}:{(at % hour / minute).zero_pad(2)}"
}
