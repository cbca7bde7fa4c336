// A few sales that are small enough to work out by hand.
import ./advance { Offer }
import ./calendar { Day, day_of }
import ./receipt { Installment, Receipt }
import ./sale { Sale }
import ./taken { Advances }

// The fee is 34.90, and 965.10 is paid in thirds of 321.70: on Dec 10, on Jan 11 because Jan 9 is a
// Saturday, and on Feb 10 because Feb 8 and 9 are Carnival.
pub fn sofa() -> Receipt {
  day = day_of(2026, 11, 10)
  Receipt(Sale { number: 1, day, item: "Sofa", price: 1000_00, payment: :credit(3) })
}

// The last two thirds are taken on Friday, Dec 11, at 2%. They cost 6.01 and 12.44, and arrive on
// Monday, Dec 14.
pub fn advanced_sofa(refunded_on: Day? = none) -> Receipt {
  var advances = Advances()
  expect advances.add(Offer(sofa().installments, day_of(2026, 12, 11)), 200)
  Receipt(Sale { ..sofa().sale, refunded_on }).under(advances)
}

// The fee is 20.94, and 579.06 is due in thirds of 193.02. The first is paid on Dec 11, and the
// refund cancels those of Jan 11 and Feb 10.
pub fn refunded_desk() -> Receipt {
  (day, refunded_on) = (day_of(2026, 11, 11), day_of(2026, 12, 11))
  Receipt(Sale { number: 2, day, item: "Desk", price: 600_00, payment: :credit(3), refunded_on })
}

// The fee is 1.49. It's sold on a Friday, so 98.51 is paid on Monday, Jan 11.
pub fn lamp() -> Receipt {
  Receipt(Sale { number: 3, day: day_of(2027, 1, 8), item: "Lamp", price: 100_00, payment: :debit })
}

pub fn all_installments() -> List<Installment> {
  sofa().installments + refunded_desk().installments + lamp().installments
}
