import ./calendar { day_of }
import ./examples { advanced_sofa, all_installments, refunded_desk, sofa }

test "the totals of three sales" {
  expect Totals.of(all_installments(), day_of(2027, 1, 8)) == Totals {
    gross: 1700_00,
    fees: 57_33,
    canceled: 386_04,
    paid: 514_72,
    upcoming: 741_91,
    returned: 193_02,
  }
}

test "after an advance, a refund returns the whole net amount, and the cost isn't given back" {
  refund_day = day_of(2026, 12, 20)
  expect Totals.of(advanced_sofa(refunded_on: refund_day).installments, refund_day)
    == Totals { gross: 1000_00, fees: 34_90, cost: 18_45, paid: 946_65, returned: 965_10 }
}

test "the average wait is weighted by what's deposited" {
  expect average_wait(sofa().installments) == 61           // They wait 30, 62 and 92 days.
  expect average_wait(advanced_sofa().installments) == 33  // These wait 30, 34 and 34.
  expect average_wait(all_installments()) == 52
  expect average_wait(refunded_desk().installments[1..]) is none
}
