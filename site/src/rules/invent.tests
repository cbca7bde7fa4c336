import ./shops { black_friday }

test "Black Friday follows the fourth Thursday, even when November begins on a Friday" {
  expect black_friday(2024) == day_of(2024, 11, 29) and black_friday(2029) == day_of(2029, 11, 23)
}

test "every sale, refund and payout fits on the calendars" {
  today = each(day_of(2027, 1, 8), day_of(2028, 2, 29), day_of(2027, 1, 5))
  receipts = invent_receipts(each(Shop.all), 1, today)
  expect receipts.size > 1000 and receipts.any(it => it.sale.refunded_on is not none)
  for at, receipt in receipts {
    expect receipt.sale.number == 1001 + at and extent(:sales, today).has(receipt.sale.day)
    expect receipt.installments.all(it => extent(:deposits, today).has(it.payday))
    if receipt.sale.refunded_on is some(day) { expect receipt.sale.day < day <= today }
  }
}

test "a new day adds sales and refunds, and changes nothing else" {
  before = invent_receipts(:furniture, 1, day_of(2027, 1, 8))
  after = invent_receipts(:furniture, 1, day_of(2027, 1, 9))
  expect after.size > before.size
  for at, receipt in before {
    sale = after[at].sale
    is_new_refund = sale.refunded_on == day_of(2027, 1, 9)
    expect receipt.sale == if is_new_refund { Sale { ..sale, refunded_on: none } } else { sale }
  }
}
