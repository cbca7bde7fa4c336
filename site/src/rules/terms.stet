// What the page promises a shop, for the claims to hold the code to. None of this is built.
//
// It repeats the tariffs on purpose. If it read them from the code, a slip there would change both.
import ./receipt { Installment }
import ./sale { Payment }

pub spec fn promised_installments(payment: Payment) -> Int {
  match payment {
    :pix | :debit | :boleto => 1
    :credit(count) => count
  }
}

// "Pix is due on the day of the sale, debit a day later and a boleto two days later. Credit
// installments are due every 30 days." The first installment's number is 1.
pub spec fn promised_due_day(payment: Payment, sold_on: Int, number: Int) -> Int {
  match payment {
    :pix => sold_on
    :debit => sold_on + 1
    :boleto => sold_on + 2
    :credit(_) => sold_on + 30 * number
  }
}

// These are the prices that the "Fees" card lists.
pub spec fn promised_fee(price: Int, payment: Payment) -> Int {
  match payment {
    :pix => charge(price * 99, 10_000, price)
    :debit => charge(price * 149, 10_000, price)
    :boleto => charge(3_49, 1, price)
    :credit(1) => charge(price * 299, 10_000, price)
    :credit(2..=6) => charge(price * 349, 10_000, price)
    :credit(_) => charge(price * 399, 10_000, price)
  }
}

// An amount is shared evenly, and the odd centavos go one each to the earliest installments.
pub spec fn promised_share(amount: Int, count: Int, number: Int) -> Int {
  require count > 0

  amount / count + if number <= amount % count { 1 } else { 0 }
}

// "Each installment costs its amount × the monthly rate × the days it comes early ÷ 30." The rate
// is in basis points.
pub spec fn promised_cost(amount: Int, rate: Int, days_early: Int) -> Int {
  charge(amount * rate * days_early, 10_000 * 30, amount)
}

// A charge is `dividend` ÷ `divisor` to the nearest centavo, and half a centavo rounds up. But it's
// never more than the amount that it's taken from.
spec fn charge(dividend: Int, divisor: Int, amount: Int) -> Int {
  require divisor > 0
  claim if 0 <= dividend <= amount * divisor {
    -divisor < 2 * (result * divisor - dividend) <= divisor
  }

  if dividend > amount * divisor { amount } else { (2 * dividend + divisor) / (2 * divisor) }
}

// "A refund cancels the installments that haven't been paid. Past deposits stay as they were, and
// the shop returns that part from its own account." Deposits arrive in the morning, so one on the
// day of the refund has been paid.
pub spec fn is_canceled(it: Installment) -> Bool {
  it.refunded_on is some(refund_day) and refund_day < it.payday
}

pub spec fn is_returned(it: Installment) -> Bool {
  it.refunded_on is some(refund_day) and it.payday <= refund_day
}

// These two are of installments whose sale stands. Today's deposit has been paid.
pub spec fn is_paid(it: Installment, today: Int) -> Bool {
  it.refunded_on is none and it.payday <= today
}

pub spec fn is_to_come(it: Installment, today: Int) -> Bool {
  it.refunded_on is none and today < it.payday
}

// Neither a refund nor an advance has touched this one.
pub spec fn is_left_to_wait(it: Installment) -> Bool {
  it.refunded_on is none and it.payday == it.scheduled
}

// "Each installment taken lands when its advance arrives, less its cost."
pub spec fn brought(it: Installment) -> Int {
  if is_canceled(it) { 0 } else { it.net - it.cost }
}
