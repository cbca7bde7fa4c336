import ./rules/calendar { day_of }
import ./rules/examples { all_installments, refunded_desk }

test "every preset is on its calendar, on any day of eight years" {
  for today in day_of(2026, 1, 1)..day_of(2034, 1, 1) {
    for preset in Preset.all {
      chosen = preset.selection([], today)
      expect chosen.span.clipped_to(extent(chosen.side, today)) == chosen.span
    }
  }
}

test "Black Friday week is last year's until the day itself" {
  expect Preset.black_friday_week.selection([], day_of(2027, 11, 25)).span.first
    == day_of(2026, 11, 23)
  expect Preset.black_friday_week.selection([], day_of(2027, 11, 26)).span.length() == 5
}

fn next_day(installments: [Installment], today: Day) -> Day {
  Preset.next_deposit.selection(installments, today).span.first
}

test "the next deposit isn't today's, or one that a refund has canceled" {
  expect next_day(all_installments(), day_of(2026, 12, 10)) == day_of(2026, 12, 11)
  expect next_day(all_installments(), day_of(2026, 12, 11)) == day_of(2027, 1, 11)
  expect next_day(refunded_desk().installments, day_of(2026, 12, 11)) == day_of(2026, 12, 14)
}
