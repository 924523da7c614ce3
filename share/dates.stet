// Dates in words. The page and the mail both use these, so every bidder reads the same thing.
import time { Date }

pub const swiss_zone_name: Str = "Europe/Zurich"

pub const weekday_names: [Str; 7] = [
  "Monday", "Tuesday", "Wednesday", "Thursday", "Friday", "Saturday", "Sunday",
]

pub fn long(date: Date) -> Text {
  "{weekday_names[date.weekday() - 1]} {date.day} {time.month_names[date.month - 1]} {date.year}"
}

pub fn short(date: Date) -> Text {
  weekday = weekday_names[date.weekday() - 1].first_bytes(3)
  "{weekday} {date.day} {time.month_names[date.month - 1].first_bytes(3)}"
}

expect long(Date { year: 2027, month: 3, day: 7 }) == "Sunday 7 March 2027"
expect short(Date { year: 2027, month: 12, day: 31 }) == "Fri 31 Dec"
