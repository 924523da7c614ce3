// 1 March 2027 is a Monday.
fn march(day: Int) -> Date { Date.of(2027, 3, day) else never }

test "five weekdays after a weekday is a week later, and after a weekend it's Friday" {
  expect [1, 2, 3, 4, 5, 6, 7, 8].map(day => five_weekdays_after(march(day)).day)
    == [8, 9, 10, 11, 12, 12, 12, 15]
}

test "public holidays count as weekdays" {
  expect "{five_weekdays_after(Date { year: 2029, month: 12, day: 25 })}" == "2030-01-01"
}

test "only a late material answer moves the date" {
  expect closing_date(march(12), []) == march(12)
  expect closing_date(march(12), [march(5)]) == march(12)
  expect closing_date(march(12), [march(8)]) == march(15)
  expect closing_date(march(13), [march(6)]) == march(13)
  expect closing_date(march(12), [march(8), march(15), march(15), march(2)]) == march(22)
}

fn day_at(offset: Int) -> Date { march(1).plus_days(offset) else never }

fn counted_weekdays(first: Date, last: Date) -> Int {
  first.through(last).count(day => day != first and day.weekday() is 1..=5)
}

test "it's the first date that leaves five weekdays after each answer" (
  original: u8,
  days: List<u8>,
) {
  material_dates = days.map(day => day_at(day))
  var expected = day_at(original)
  for date in material_dates {
    while counted_weekdays(date, expected) < 5 { expected = expected.plus_days(1) else never }
  }

  expect closing_date(day_at(original), material_dates) == expected
}

test "the weekdays that are left match a count of them" (today: u8, closing: u8) {
  (first, last) = (day_at(today), day_at(closing))
  expect weekdays_left(first, last) == counted_weekdays(first, last)
}
