// An amount for each day of one calendar, and the holes that advances have left in its weeks.
import ../rules/calendar { Day, Span }
import ../rules/receipt { Installment }
import ../rules/selection { Side, advanced_from }

// `holes` has what was advanced from each week that lost some.
pub type Series { span: Span, amounts: List<Int>, holes: Map<Span, Int> = Map() }

pub fn Series.new(side: Side, installments: [Installment], span: Span) -> Series {
  // Money that's off the calendar would just vanish from the chart, so this stops it loudly.
  require installments.all(it => span.has(side.day_of(it)))
  claim result.amounts.sum() == installments.sum(it => side.amount_of(it))

  // The money is on the right squares, too.
  claim every day in span.first..=span.last { result.on(day) == side.amount_on(installments, day) }

  Series { span, amounts: side.daily_amounts(installments, span) }
}

pub fn Series.with_holes(take self, weeks: [Span], advanced: [Installment]) -> Series {
  @holes = Map.of(weeks, week => (week, Int(advanced_from(week, advanced))))
  @holes.retain((_, amount) => amount > 0)
  self
}

pub fn Series.on(self, day: Day) -> Int { @amounts[day - @span.first] }

pub fn Series.over(self, days: Span) -> Int {
  @amounts[days.first - @span.first..days.last - @span.first + 1].sum()
}

pub fn Series.peak(self) -> Int { @amounts.max() else 0 }

pub fn Series.hole_in(self, week: Span) -> Int? { @holes.get(week) }

pub fn Series.has_holes(self) -> Bool { not @holes.is_empty() }

pub fn Series.tallest_bar(self, weeks: [Span]) -> Int {
  weeks.map(week => @over(week) + (@hole_in(week) else 0)).max() else 0
}

// Returns a round amount, in centavos, that's no more than `most` and over a third of it.
pub fn round_amount_below(most: Int) -> Int {
  var power = 1
  while power * 10 <= most { power *= 10 }
  if power * 5 <= most { power * 5 } else if power * 2 <= most { power * 2 } else { power }
}

expect [99_999, 100_000, 250_000, 0].map(round_amount_below) == [50_000, 100_000, 200_000, 1]
