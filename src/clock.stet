// Times as a volunteer's watch and the timetable give them. Every day is on one line, so a trip
// that's listed at 24:20 meets a sighting that's noted at 00:20 on the next date.
import time

pub type Seconds = Int
pub type Time = Int  // Seconds since 1970 began, by the local clock.

pub const minute = 60
pub const hour = 3_600
pub const day = 86_400

// Two volunteers' clocks may differ by this much, and most note only the minute.
pub const slack = 2 * minute

pub data Span { from: Time, until: Time }

pub fn Span.has(self, at: Time) -> Bool { @from <= at <= @until }

pub fn midnight(date: time.Date) -> Time { date.day_number() * day }

// Reads H:MM or H:MM:SS. The hours go past 23 for a service day that runs over midnight.
pub fn parse(text: Str) -> Seconds? {
  (hours, some(rest)) = text.cut(':') else return none
  (minutes, seconds) = rest.cut(':')
  if hours.size > 2 { return none }
  whole_hours = try hours.parse_digits(10)
  whole_minutes = try parse_sixtieths(minutes)
  Int(whole_hours) * hour + whole_minutes * minute + try parse_sixtieths(seconds else "00")
}

fn parse_sixtieths(text: Str) -> Int? {
  number = try text.parse_digits(10)
  if text.size == 2 and number < 60 { Int(number) } else { none }
}

pub fn hour_of_day(at: Time) -> Int { at.floor_mod(day) / hour }

pub fn time_text(at: Time) -> Text {
  "{hour_of_day(at).zero_pad(2)}:{(at.floor_mod(hour) / minute).zero_pad(2)}"
}

pub fn date_and_time_text(at: Time) -> Text {
  "{time.date(Moment.from_seconds(at))} {time_text(at)}"
}

expect parse("8:05") == 29_100 and parse("08:05:09") == 29_109 and parse("25:00") == 90_000
expect parse(each("", "8", "8:5", "8:60", "8:05:", "8:05:60", "-1:00", "800:00", "8.05")) is none
expect date_and_time_text(day + 25 * hour + 5 * minute + 59) == "1970-01-03 01:05"
expect date_and_time_text(-minute) == "1969-12-31 23:59"
