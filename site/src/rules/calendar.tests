fn closed_weekdays(year: Int) -> List<Text> {
  var found = List<Text>()
  for day in day_of(year, 1, 1)..=day_of(year, 12, 31) {
    if not is_weekend(day) and not is_business_day(day) { found.push("{date_of(day)}"[5..]) }
  }

  found
}

test "the banks close on the published holidays" {
  expect closed_weekdays(2026).join(" ")
    == "01-01 02-16 02-17 04-03 04-21 05-01 06-04 09-07 10-12 11-02 11-20 12-25"
  expect closed_weekdays(2027).join(" ")
    == "01-01 02-08 02-09 03-26 04-21 05-27 09-07 10-12 11-02 11-15"
  expect closed_weekdays(2028).join(" ")
    == "02-28 02-29 04-14 04-21 05-01 06-15 09-07 10-12 11-02 11-15 11-20 12-25"
}

test "Easter is right in ordinary years, at its extremes and in the years that need a correction" {
  for known in [
    "2024-03-31", "2025-04-20", "2038-04-25", "2285-03-22", "2049-04-18", "2076-04-19",
  ] {
    date = Date.parse(known) else panic("that's a date")
    expect date_of(easter(date.year)) == date
  }
}

// This is Gauss's method, which shares no step with the code's.
fn easter_by_gauss(year: Int) -> Day {
  century = year / 100
  moon = (15 + century - (13 + 8 * century) / 25 - century / 4) % 30
  full_moon = (19 * (year % 19) + moon) % 30
  sunday = (2 * (year % 4) + 4 * (year % 7) + 6 * full_moon + 4 + century - century / 4) % 7
  is_week_late = sunday == 6 and (full_moon == 29 or (full_moon == 28 and year % 19 > 10))
  day_of(year, 3, 22) + full_moon + sunday - if is_week_late { 7 } else { 0 }
}

test "in every Gregorian year, the moving holidays follow Gauss's Easter" {
  for year in 1583..=9999 {
    sunday = easter_by_gauss(year)
    expect easter(year) == sunday
    expect [-48, -47, -2, 60].all(days => not is_business_day(sunday + days))
    expect is_business_day(sunday - 46)  // The banks reopen on Ash Wednesday.
  }
}

test "money that's due on the Saturday of Carnival waits for Ash Wednesday" {
  expect first_business_day(day_of(2027, 2, 5)) == day_of(2027, 2, 5)
  expect first_business_day(day_of(2027, 2, 6)) == day_of(2027, 2, 10)
}

test "the last business day by the end of Carnival is the Friday before it" {
  expect last_business_day(day_of(2027, 2, 9)) == day_of(2027, 2, 5)
  expect last_business_day(day_of(2027, 2, 10)) == day_of(2027, 2, 10)
}

test "for a century, weekdays agree with the library's and no wait is over four days" {
  for day in day_of(2000, 1, 1)..day_of(2100, 1, 1) {
    expect weekday(day) + 1 == date_of(day).weekday()
    expect first_business_day(day) - day <= 4
  }
}

test "a day is in its week and its month" {
  leap_day = day_of(2028, 2, 29)
  expect Span.of_week(leap_day) == Span.between(day_of(2028, 3, 5), day_of(2028, 2, 28))
  expect Span.of_month(leap_day).length() == 29
  expect Span.of_month(leap_day).has(leap_day) and not Span.of_month(leap_day).has(leap_day + 1)
}
