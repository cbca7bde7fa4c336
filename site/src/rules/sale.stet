// What happens at the till, and what the payment provider charges for it.
import ./calendar { Day }
import ./terms { promised_fee }

// All money is in centavos, so sums are exact.
pub type Centavos = Int where it >= 0

pub const most_installments = 12

pub type InstallmentCount = Int where 1 <= it <= most_installments
pub type Payment = pix | debit | boleto | credit(InstallmentCount)

// These are example prices. A basis point is a hundredth of one percent, and `wait` is the number
// of days to the first installment, and from each one to the next.
pub table Tariff | label: Str     | basis_points: Centavos | flat_fee: Centavos | wait: Size {
  pix            | "Pix"          | 99                     | 0                  | 0
  debit          | "Debit"        | 149                    | 0                  | 1
  boleto         | "Boleto"       | 0                      | 349                | 2
  credit_once    | "Credit 1x"    | 299                    | 0                  | 30
  credit_short   | "Credit 2–6x"  | 349                    | 0                  | 30
  credit_long    | "Credit 7–12x" | 399                    | 0                  | 30
}

pub fn Payment.tariff(self) -> Tariff {
  match self {
    :pix => :pix
    :debit => :debit
    :boleto => :boleto
    :credit(1) => :credit_once
    :credit(2..=6) => :credit_short
    :credit(_) => :credit_long
  }
}

pub fn Payment.installment_count(self) -> InstallmentCount {
  if self is :credit(count) { count } else { 1 }
}

pub fn Payment.label(self) -> Text {
  if self is :credit(count) { "Credit {count}x" } else { @tariff().label }
}

// A refund is always of the whole sale, and is only recorded once it has happened.
pub data Sale {
  key number: Int,
  day: Day,
  item: Text,
  price: Centavos,
  payment: Payment,
  refunded_on: Day? = none,
}

// The fee is rounded to the nearest centavo.
pub fn Sale.fee(self) -> Centavos {
  claim result == promised_fee(@price, @payment)

  // A sale never costs the shop money, however small it is.
  claim result <= @price

  tariff = @payment.tariff()
  min((@price * tariff.basis_points + 5000) / 10_000 + tariff.flat_fee, @price)
}
