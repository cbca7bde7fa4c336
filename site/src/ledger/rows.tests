import ../rules/calendar { day_of }
import ../rules/examples { advanced_sofa, all_installments, lamp, refunded_desk, sofa }

test "a receipt's row has its whole price and fee, and its part of the selection" {
  links = all_installments().filter(it => it.payday == day_of(2027, 1, 11) and it.receipt != 3)
  rows = receipt_rows([sofa(), refunded_desk(), lamp()], links, day_of(2027, 1, 8))
  expect rows.map(it => "{it.item} {it.payment} {it.progress} {it.price} {it.fee} {it.deposited}")
    == [
      "Sofa Credit 3x 1 of 3 paid 1000.00 34.90 321.70",
      "Desk Credit 3x Refunded 600.00 20.94 0.00",
    ]
}

test "a deposit's row leaves out what was canceled" {
  rows = deposit_rows(all_installments(), day_of(2027, 1, 11)).sorted_by(it => it.date)
  expect rows.map(it => "{it.date} {it.status} {it.sales} {it.fees} {it.amount}") == [
    "2026-12-10 Paid 1 11.64 321.70",
    "2026-12-11 Paid 1 6.98 193.02",
    "2027-01-11 Paid 2 13.12 420.21",
    "2027-02-10 To come 1 11.63 321.70",
  ]
}

test "a deposit's row has the cost of its advances, and counts a sale once" {
  rows = deposit_rows(advanced_sofa().installments, day_of(2026, 12, 11)).sorted_by(it => it.date)
  expect rows.map(it => "{it.date} {it.status} {it.sales} {it.fees} {it.cost} {it.amount}")
    == ["2026-12-10 Paid 1 11.64 0.00 321.70", "2026-12-14 To come 1 23.26 18.45 624.95"]
}
