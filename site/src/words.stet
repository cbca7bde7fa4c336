// How amounts and days are written. The page is in English, so they're written the English way.
import time
import ./rules/calendar { Day, Span, date_of, weekday }

// The space doesn't break, so that an amount stays on one line.
pub fn money(centavos: Int) -> Text {
  "R$\u{a0}{(centavos / 100).with_commas()}.{(centavos % 100).zero_pad(2)}"
}

pub type AmountFault = malformed | zero | too_large

// Reads an amount that's above zero, in centavos. Brazilians swap the comma and the point, so
// "1.500" and "1,50" are refused, and not guessed at.
pub fn read_amount(text: Str) -> Int {
  (whole, fraction) = text.trim().cut('.')
  (groups, decimals) = (whole.split(',').list(), fraction else "")
  is_grouped = groups.size == 1
    or (1 <= groups[0].size <= 3 and groups[0][0] != '0' and groups[1..].all(it => it.size == 3))
  digits = groups.join("") + decimals.pad_end(2, fill: '0')
  if not is_grouped or decimals.size > 2 or not digits.bytes.all(it => it.is_digit()) {
    fail AmountFault.malformed
  }

  centavos = digits.to_int() else fail AmountFault.too_large
  if centavos == 0 { fail AmountFault.zero }
  centavos
}

pub fn deduction(centavos: Int) -> Text {
  if centavos == 0 { money(0) } else { "−{money(centavos)}" }
}

pub fn percent(basis_points: Int) -> Text {
  "{basis_points / 100}.{(basis_points % 100).zero_pad(2)}%"
}

// This is for a chart's labels, where there's room for three digits.
pub fn short_amount(centavos: Int) -> Text {
  reais = (centavos + 50) / 100
  if reais < 1000 { return "{reais}" }
  tenths = (centavos + 50_00) / 100_00
  if tenths < 1000 { "{tenths / 10}.{tenths % 10}k" } else { "{(centavos + 500_00) / 1000_00}k" }
}

pub const weekday_names = ["Mon", "Tue", "Wed", "Thu", "Fri", "Sat", "Sun"]

pub fn month_name(day: Day) -> Text { time.month_names[date_of(day).month - 1].first_bytes(3) }

pub fn month_and_year(day: Day) -> Text {
  "{time.month_names[date_of(day).month - 1]} {date_of(day).year}"
}

pub fn month_and_day(day: Day) -> Text { "{month_name(day)} {date_of(day).day}" }

pub fn date(day: Day) -> Text { "{month_and_day(day)}, {date_of(day).year}" }

pub fn long_date(day: Day) -> Text { "{weekday_names[weekday(day)]}, {date(day)}" }

pub fn dates(span: Span) -> Text {
  if span.first == span.last { return long_date(span.first) }
  if span == Span.of_month(span.first) { return month_and_year(span.first) }
  is_one_year = date_of(span.first).year == date_of(span.last).year
  "{if is_one_year { month_and_day(span.first) } else { date(span.first) }} – {date(span.last)}"
}
