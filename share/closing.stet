// The rule for the closing date. The server applies it, and the page uses it to show a buyer what
// an answer would do before it's published.
import time { Date }

// In the claims, a day is its number. Day 0 is Thursday 1 January 1970.
spec fn weekday_count(day: Int) -> Int {
  if (day + 3).floor_mod(7) < 5 { 1 } else { 0 }
}

// How many of the days after `first`, up to and including `last`, are Monday to Friday.
spec fn weekdays_between(first: Int, last: Int) -> Int {
  claim result == max(0, weekday_number(last) - weekday_number(first))
  decreases max(0, last - first)

  if last <= first { 0 } else { weekdays_between(first, last - 1) + weekday_count(last) }
}

// Numbers the weekdays in order, so that a proof can subtract instead of counting.
spec fn weekday_number(day: Int) -> Int {
  (day + 3).floor_div(7) * 5 + min((day + 3).floor_mod(7), 4)
}

pub fn is_weekday(date: Date) -> Bool { date.weekday() <= 5 }

pub fn five_weekdays_after(date: Date) -> Date {
  claim weekdays_between(time.epoch_day(date), time.epoch_day(result)) == 5
  claim is_weekday(result) and weekday_count(time.epoch_day(result)) == 1

  days = match date.weekday() {
    6 => 6
    7 => 5
    else => 7
  }

  date.plus_days(days) else panic("the calendar ends in the year 9999")
}

// `material_dates` are the days on which material answers were published, in any order.
pub fn closing_date(original: Date, material_dates: [Date]) -> Date {
  // It's the later of the original date and five weekdays after the latest material answer.
  claim result == match material_dates.max() {
    some(latest) => max(original, five_weekdays_after(latest))
    none => original
  }

  // Nobody gets less time than they were promised, or under five weekdays to act on any answer.
  claim result >= original
  claim every date in material_dates { result >= five_weekdays_after(date) }
  claim every date in material_dates {
    weekdays_between(time.epoch_day(date), time.epoch_day(result)) >= 5
  }

  latest = material_dates.max() else return original
  max(original, five_weekdays_after(latest))
}

// What the closing date becomes if an answer is published today.
pub fn after_answer(closing: Date, today: Date, is_material: Bool) -> Date {
  if is_material { closing_date(closing, [today]) } else { closing }
}

// The weekdays that are left after `today`, up to and including `closing`.
pub fn weekdays_left(today: Date, closing: Date) -> Int {
  days = max(0, time.days_between(today, closing))
  var left = days / 7 * 5
  for extra in 1..=days % 7 {
    if (today.weekday() - 1 + extra) % 7 < 5 { left += 1 }
  }

  left
}
