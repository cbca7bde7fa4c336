import ./rules/calendar { day_of }

test "every preset is on its calendar, on any day of eight years" {
  for today in day_of(2026, 1, 1)..day_of(2034, 1, 1) {
    for preset in Preset.all {
      chosen = preset.selection(today)
      expect chosen.span.clipped_to(extent(chosen.side, today)) == chosen.span
    }
  }
}

test "Black Friday week is last year's until the day itself" {
  expect Preset.black_friday_week.selection(day_of(2027, 11, 25)).span.first == day_of(2026, 11, 23)
  expect Preset.black_friday_week.selection(day_of(2027, 11, 26)).span.length() == 5
}
