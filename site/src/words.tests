import ./rules/calendar { day_of }

test "amounts" {
  expect money(1_234_567_05) == "R$\u{a0}1,234,567.05" and money(0) == "R$\u{a0}0.00"
  expect [999_49, 999_50, 12_349_00, 99_950_00].map(short_amount)
    == ["999", "1.0k", "12.3k", "100k"]
}

test "spans are written as briefly as they can be" {
  first = day_of(2026, 12, 1)
  expect dates(Span.of_day(first)) == "Tue, Dec 1, 2026"
  expect dates(Span.between(first, first + 29)) == "Dec 1 – Dec 30, 2026"
  expect dates(Span.between(first, first + 30)) == "December 2026"
  expect dates(Span.between(first, first + 31)) == "Dec 1, 2026 – Jan 1, 2027"
}

test "a label is rounded once" {
  expect [1_049_50, 100_499_50].map(short_amount) == ["1.0k", "100k"]
}
