// What the page promises a shop, for the claims to hold the code to. None of this is built.
//
// It repeats the tariffs on purpose. If it read them from the code, a slip there would change both.
import ./sale { Payment }

pub spec fn promised_installments(payment: Payment) -> Int {
  match payment {
    :pix | :debit | :boleto => 1
    :credit(count) => count
  }
}

// "Pix is due on the day of the sale, debit a day later and a boleto two days later. Credit
// installments are due every 30 days." The first installment's number is 1.
pub spec fn promised_due_day(payment: Payment, sold_on: Int, number: Int) -> Int {
  match payment {
    :pix => sold_on
    :debit => sold_on + 1
    :boleto => sold_on + 2
    :credit(_) => sold_on + 30 * number
  }
}
