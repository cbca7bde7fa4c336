import ./rules/calendar { day_of }

test "amounts" {
  expect money(1_234_567_05) == "R$\u{a0}1,234,567.05" and money(0) == "R$\u{a0}0.00"
  expect [999_49, 999_50, 12_349_00, 99_950_00].map(short_amount)
    == ["999", "1.0k", "12.3k", "100k"]
}

test "spans are written as briefly as they can be" {
  first = day_of(2026, 12, 1)
  expect dates(Span.of_day(first)) == "Tue, Dec 1, 2026"
  expect dates(Span.between(first, first + 29)) == "Dec 1 – Dec 30, 2026"
  expect dates(Span.between(first, first + 30)) == "December 2026"
  expect dates(Span.between(first, first + 31)) == "Dec 1, 2026 – Jan 1, 2027"
}

test "a label is rounded once" {
  expect [1_049_50, 100_499_50].map(short_amount) == ["1.0k", "100k"]
}

test "every label is within half of its last digit of the amount, up to R$ 300,000" {
  // Rounding can only change at a half real, so this tries both sides of each.
  for reais in 0..300_000 {
    for centavos in [reais * 100 + 49, reais * 100 + 50] {
      label = short_amount(centavos)
      digit = if label.has('.') { 100_00 } else if label.has('k') { 1000_00 } else { 1_00 }
      digits = label.replace(".", "").replace("k", "").to_int() else panic("that's a number")
      expect digits < 1000 and -digit < 2 * (digits * digit - centavos) <= digit
    }
  }
}
