// Where each day is drawn. A calendar has a column for each week, and a row for each weekday.
import ../rules/calendar { Day, Span, weekday }

// This is the side of one day's square, in the drawings' own units.
pub const cell_size = 12

// Both calendars begin on the same day, so their columns line up.
pub data Grid { span: Span }

fn Grid.first_monday(self) -> Day { Span.of_week(@span.first).first }

pub fn Grid.column(self, day: Day) -> Int { (day - @first_monday()) / 7 }

pub fn Grid.columns(self) -> Int { @column(@span.last) + 1 }

pub fn Grid.width(self) -> Int { @columns() * cell_size }

pub fn Grid.left(self, day: Day) -> Int { @column(day) * cell_size }

pub fn top(day: Day) -> Int { weekday(day) * cell_size }

// Returns how far across the grid a day begins, from 0 to 100, as if its week were laid out flat.
pub fn Grid.percent_across(self, day: Day) -> F64 {
  100.0 * F64(day - @first_monday()) / F64(7 * @columns())
}

// The first and last weeks may be short.
pub fn Grid.weeks(self) -> List<Span> {
  List.filled_by(@columns(), column => Span.of_week(@first_monday() + 7 * column).clipped_to(@span))
}

pub fn Grid.months(self) -> List<Span> {
  var months = List<Span>(), day = @span.first
  while day <= @span.last {
    month = Span.of_month(day).clipped_to(@span)
    months.push(month)
    day = month.last + 1
  }

  months
}

// Returns the day at a point, or the nearest one. `across` and `down` run from 0 to 1 on the grid.
pub fn Grid.day_at(self, across: F64, down: F64) -> Day {
  column = (across * F64(@columns())).floor().to_int_clamped(0, @columns() - 1)
  row = (down * 7.0).floor().to_int_clamped(0, 6)
  (@first_monday() + 7 * column + row).clamp(@span.first, @span.last)
}

// Returns the corners of a span's squares, clockwise, as SVG's `points`.
pub fn Grid.outline(self, span: Span) -> Text {
  (left, right) = (@left(span.first), @left(span.last) + cell_size)
  (start, end, bottom) = (top(span.first), top(span.last) + cell_size, 7 * cell_size)
  if right - left == cell_size {
    return "{left},{start} {right},{start} {right},{end} {left},{end}"
  }

  (inner_left, inner_right) = (left + cell_size, right - cell_size)
  "{left},{start} {inner_left},{start} {inner_left},0 {right},0 "
    + "{right},{end} {inner_right},{end} {inner_right},{bottom} {left},{bottom}"
}
