import ./calendar { day_of }
import ./examples { all_installments }

fn picked(side: Side, first: Day, last: Day) -> Text {
  installments = Selection { side, span: Span { first, last } }.pick(all_installments())
  installments.map(it => "{it.receipt}/{it.number}").join(" ")
}

test "a span of sales picks all of their installments" {
  expect picked(:sales, day_of(2026, 11, 10), day_of(2026, 11, 10)) == "1/1 1/2 1/3"
  expect picked(:sales, day_of(2026, 11, 12), day_of(2027, 1, 7)) == ""
}

test "a span of deposits picks by the payday, and not by the due date" {
  expect picked(:deposits, day_of(2027, 1, 11), day_of(2027, 1, 11)) == "1/2 2/2 3/1"
  expect picked(:deposits, day_of(2027, 1, 9), day_of(2027, 1, 10)) == ""
}

test "a day's sales are at full price, and its deposit leaves out what was canceled" {
  november = Span { first: day_of(2026, 11, 9), last: day_of(2026, 11, 11) }
  expect Side.sales.daily_amounts(all_installments(), november) == [0, 1000_00, 600_00]
  january = Span { first: day_of(2027, 1, 9), last: day_of(2027, 1, 11) }
  expect Side.deposits.daily_amounts(all_installments(), january) == [0, 0, 420_21]
}
