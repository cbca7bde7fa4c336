// Where each day is drawn. A calendar has a column for each week, and a row for each weekday.
import ../rules/calendar { Day, Span, weekday }

// This is the side of one day's square, in the drawings' own units.
pub const cell_size = 12

// Both calendars begin on the same day, so their columns line up.
pub data Grid { span: Span }

fn Grid.first_monday(self) -> Day { Span.of_week(@span.first).first }

pub fn Grid.column(self, day: Day) -> Int { (day - @first_monday()) / 7 }

pub fn Grid.columns(self) -> Int { @column(@span.last) + 1 }

pub fn Grid.width(self) -> Int { @columns() * cell_size }

pub fn Grid.left(self, day: Day) -> Int { @column(day) * cell_size }

pub fn top(day: Day) -> Int { weekday(day) * cell_size }

// Returns how far across the grid a day begins, from 0 to 100, as if its week were laid out flat.
pub fn Grid.percent_across(self, day: Day) -> F64 {
  100.0 * F64(day - @first_monday()) / F64(7 * @columns())
}

// The first and last weeks may be short.
pub fn Grid.weeks(self) -> List<Span> {
  List.filled_by(@columns(), column => @clip(Span.of_week(@first_monday() + 7 * column)))
}

pub fn Grid.months(self) -> List<Span> {
  var months = List<Span>(), day = @span.first
  while day <= @span.last {
    month = @clip(Span.of_month(day))
    months.push(month)
    day = month.last + 1
  }

  months
}

// Returns the part of a span that's on the grid, or else the nearest day that is.
pub fn Grid.clip(self, wanted: Span) -> Span {
  claim @span.has(result.first) and @span.has(result.last)
  claim every day in wanted.first..=wanted.last { result.has(day) == @span.has(day) }

  Span { first: @nearest(wanted.first), last: @nearest(wanted.last) }
}

fn Grid.nearest(self, day: Int) -> Day { day.clamp(@span.first, @span.last) }
