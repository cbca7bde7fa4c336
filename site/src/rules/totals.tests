import ./calendar { day_of }
import ./examples { all_installments, refunded_desk, sofa }

test "the totals of three sales" {
  expect Totals.of(all_installments(), day_of(2027, 1, 8)) == Totals {
    gross: 1700_00,
    fees: 57_33,
    canceled: 386_04,
    paid: 514_72,
    upcoming: 741_91,
    returned: 193_02,
  }
}

test "the average wait is weighted by what's deposited" {
  expect average_wait(sofa().installments) == 61  // They wait 30, 62 and 92 days.
  expect average_wait(all_installments()) == 52
  expect average_wait(refunded_desk().installments[1..]) is none
}
