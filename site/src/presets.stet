// Selections that are worth a look, whatever the date.
import ./rules/calendar { Day, Span, date_of, easter }
import ./rules/extent { extent }
import ./rules/outlook { next_deposit }
import ./rules/receipt { Installment }
import ./rules/selection { Selection }
import ./rules/shops { black_friday }

pub table Preset    | label: Str {
  black_friday_week | "Black Friday week"
  all_sales         | "All sales"
  next_deposit      | "Next deposit"
  next_30_days      | "Next 30 days"
  after_carnival    | "After Carnival"
}

// `installments` are the ones that the page shows.
pub fn Preset.selection(self, installments: [Installment], today: Day) -> Selection {
  match self {
    :black_friday_week => {
      week = Span.of_week(latest_black_friday(today)).clipped_to(extent(:sales, today))
      Selection { side: :sales, span: week }
    }
    :all_sales => Selection { side: :sales, span: extent(:sales, today) }
    :next_deposit => Selection.of_day(:deposits, next_deposit(installments, today))
    :next_30_days => Selection {
      side: :deposits,
      span: Span { first: today + 1, last: today + 30 },
    }
    :after_carnival => Selection.of_day(:deposits, ash_wednesday(today))
  }
}

fn latest_black_friday(today: Day) -> Day {
  year = date_of(today).year
  black_friday(if black_friday(year) <= today { year } else { year - 1 })
}

// Five days' installments land on this one, when the banks reopen.
fn ash_wednesday(today: Day) -> Day { easter(date_of(today).year) - 46 }
