import ./rules/calendar { day_of }

test "amounts" {
  expect money(1_234_567_05) == "R$\u{a0}1,234,567.05" and money(0) == "R$\u{a0}0.00"
  expect [999_49, 999_50, 12_349_00, 99_950_00].map(short_amount)
    == ["999", "1.0k", "12.3k", "100k"]
}

test read_amount {
  "100,000"    => 100_000_00
  "100000"     => 100_000_00
  " 59,756.7 " => 59_756_70
  "0.01"       => 1
  ".5"         => 50
}

test "an amount is refused unless it's above zero, in whole centavos, with any commas in place" {
  for text in [
    "-5", "+5", "1.500", "1,50", "0,500", ",500", "1234,567", "1,000,", "1.2.3", "1.,5", "1e3",
    "1 000", "R$ 5", "٥",
  ] {
    expect read_amount(text) fails AmountFault.malformed
  }

  for text in ["0", "0.00", "."] { expect read_amount(text) fails AmountFault.zero }
  expect read_amount("9".repeat(30)) fails AmountFault.too_large
}

test "any amount reads back as the page writes it" (centavos: Size) {
  expect read_amount(money(centavos + 1).replace("R$\u{a0}", "")) == centavos + 1
}

test "spans are written as briefly as they can be" {
  first = day_of(2026, 12, 1)
  expect dates(Span.of_day(first)) == "Tue, Dec 1, 2026"
  expect dates(Span.between(first, first + 29)) == "Dec 1 – Dec 30, 2026"
  expect dates(Span.between(first, first + 30)) == "December 2026"
  expect dates(Span.between(first, first + 31)) == "Dec 1, 2026 – Jan 1, 2027"
}

test "a label is rounded once" {
  expect [1_049_50, 100_499_50].map(short_amount) == ["1.0k", "100k"]
}

test "every label is within half of its last digit of the amount, up to R$ 300,000" {
  // Rounding can only change at a half real, so this tries both sides of each.
  for reais in 0..300_000 {
    for centavos in [reais * 100 + 49, reais * 100 + 50] {
      label = short_amount(centavos)
      digit = if label.has('.') { 100_00 } else if label.has('k') { 1000_00 } else { 1_00 }
      digits = label.replace(".", "").replace("k", "").to_int() else panic("that's a number")
      expect digits < 1000 and -digit < 2 * (digits * digit - centavos) <= digit
    }
  }
}
