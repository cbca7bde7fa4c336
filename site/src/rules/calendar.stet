// Brazil's banking calendar. Money moves from Monday to Friday, except on national bank holidays.
import time { Date }

// A day is counted from January 1, 1970, so that days can be added and subtracted.
pub type Day = time.DayNumber

pub fn date_of(day: Day) -> Date { Date.from_day_number(day) }

pub fn day_of(year: Int, month: Int, day_of_month: Int) -> Day {
  date = Date.of(year, month, day_of_month) else panic("there's no such date")
  date.day_number()
}

// Monday is 0 and Sunday is 6. Day 0 was a Thursday.
pub fn weekday(day: Day) -> Int { (day + 3).floor_mod(7) }

pub fn is_weekend(day: Day) -> Bool { weekday(day) >= 5 }

// This is the anonymous Gregorian algorithm, as Meeus gives it.
pub fn easter(year: time.Year) -> Day {
  (cycle, century, rest) = (year % 19, year / 100, year % 100)
  moon_drift = (century - (century + 8) / 25 + 1) / 3
  to_full_moon = (19 * cycle + century - century / 4 - moon_drift + 15) % 30
  to_sunday = (32 + 2 * (century % 4) + 2 * (rest / 4) - to_full_moon - rest % 4) % 7
  weeks_back = (cycle + 11 * to_full_moon + 22 * to_sunday) / 451
  day_of(year, 3, 22) + to_full_moon + to_sunday - 7 * weeks_back
}

table fixed_holiday(month: Int, day_of_month: Int) -> Str? {
  1  | 1  => "New Year's Day"
  4  | 21 => "Tiradentes"
  5  | 1  => "Labor Day"
  9  | 7  => "Independence Day"
  10 | 12 => "Our Lady of Aparecida"
  11 | 2  => "All Souls' Day"
  11 | 15 => "Republic Day"
  11 | 20 => "Black Consciousness Day"
  12 | 25 => "Christmas"
  _  | _  => none
}

table moving_holiday(days_after_easter: Int) -> Str? {
  -48 or -47 => "Carnival"
  -2         => "Good Friday"
  60         => "Corpus Christi"
  else       => none
}

// Returns the name of the bank holiday on this day, if there is one.
pub fn holiday(day: Day) -> Text? {
  date = date_of(day)
  if fixed_holiday(date.month, date.day) is some(name) { return name }
  try moving_holiday(day - easter(date.year))
}

pub fn is_business_day(day: Day) -> Bool {
  // The library numbers its weekdays from 1, so 5 is Friday.
  claim result == (date_of(day).weekday() <= 5 and holiday(day) is none)

  not is_weekend(day) and holiday(day) is none
}

// Returns the day itself if the banks are open, and otherwise the day that they next open.
pub fn first_business_day(from: Day) -> Day {
  claim result >= from and is_business_day(result)

  // Nobody waits longer than they have to.
  claim every skipped in from..result { not is_business_day(skipped) }

  var day = from
  while not is_business_day(day) { day += 1 }
  day
}

// Today's deposit has been paid, so no more money can arrive until the next business day.
pub fn soonest_arrival(today: Day) -> Day {
  claim result > today and is_business_day(result)
  claim every skipped in today + 1..result { not is_business_day(skipped) }

  first_business_day(today + 1)
}

// Returns the day itself if the banks are open, and otherwise the day that they were last open.
pub fn last_business_day(by: Day) -> Day {
  claim result <= by and is_business_day(result)
  claim every skipped in result + 1..=by { not is_business_day(skipped) }

  var day = by
  while not is_business_day(day) { day -= 1 }
  day
}

// A run of days, with both of its ends included.
pub data Span { first: Day, last: Day } where first <= last

pub fn Span.between(a: Day, b: Day) -> Span { Span { first: min(a, b), last: max(a, b) } }

pub fn Span.of_day(day: Day) -> Span { Span { first: day, last: day } }

// A week runs from Monday to Sunday.
pub fn Span.of_week(day: Day) -> Span {
  monday = day - weekday(day)
  Span { first: monday, last: monday + 6 }
}

pub fn Span.of_month(day: Day) -> Span {
  claim result.first <= day <= result.last

  month = date_of(day).year_month()
  Span { first: month.first_day().day_number(), last: month.last_day().day_number() }
}

pub fn Span.has(self, day: Day) -> Bool { @first <= day <= @last }

pub fn Span.length(self) -> Int { @last - @first + 1 }

// Returns the shortest span that covers both.
pub fn Span.joined(self, other: Span) -> Span {
  Span { first: min(@first, other.first), last: max(@last, other.last) }
}

// Returns the part of this span that's within the bounds, or else the nearest day that is.
pub fn Span.clipped_to(self, bounds: Span) -> Span {
  claim bounds.has(result.first) and bounds.has(result.last)
  claim every day in @first..=@last { result.has(day) == bounds.has(day) }

  // It gains no day, unless it had none within the bounds.
  claim if @last < bounds.first {
    result == Span.of_day(bounds.first)
  } else if bounds.last < @first {
    result == Span.of_day(bounds.last)
  } else {
    @first <= result.first and result.last <= @last
  }

  (low, high) = (bounds.first, bounds.last)
  Span { first: @first.clamp(low, high), last: @last.clamp(low, high) }
}

// Returns this span moved by some days, or as far as it can go within the bounds.
pub fn Span.slid(self, days: Int, bounds: Span) -> Span {
  require bounds.has(@first) and bounds.has(@last)
  claim result.length() == @length() and bounds.has(result.first) and bounds.has(result.last)

  // It goes the whole way, unless an edge stops it.
  claim result.first == @first + days
    or (result.first > @first + days and result.first == bounds.first)
    or (result.first < @first + days and result.last == bounds.last)

  shift = days.clamp(bounds.first - @first, bounds.last - @last)
  Span { first: @first + shift, last: @last + shift }
}
