// The buyer is in Switzerland, so that's where each day begins and ends.
import time { Date }
import tzdata
import ../share/dates

const swiss_zone = tzdata.load(dates.swiss_zone_name) else panic("the time zone is built in")

pub fn date(at: Moment) -> Date { swiss_zone.to_local(at).date }

pub fn date_and_time(at: Moment) -> Text { swiss_zone.format("%F %H:%M", at) }

test "a Swiss day ends an hour before UTC's in winter, and two in summer" {
  (moment, expected) = each(
    ("2027-03-05T22:59:59Z", "2027-03-05"),
    ("2027-03-05T23:00:00Z", "2027-03-06"),
    ("2027-07-05T21:59:59Z", "2027-07-05"),
    ("2027-07-05T22:00:00Z", "2027-07-06"),
  )
  expect "{date(time.parse(moment) else never)}" == expected
}

// By law, summer time runs from early on the last Sunday of March to the last Sunday of October.
test "every day this century begins at Swiss midnight" {
  for year in 2000..=2100 {
    days = (Date.of(year, 1, 1) else never).through(Date.of(year, 12, 31) else never)
    var ahead = 1h
    for day in days {
      midnight = day.start_of_day() - ahead
      expect date(midnight) == day and date(midnight - 1ms).plus_days(1) == day
      is_last_sunday = day.weekday() == 7 and day.day >= 25
      if is_last_sunday and day.month == 3 { ahead = 2h }
      if is_last_sunday and day.month == 10 { ahead = 1h }
    }
  }
}
