// A slow, plain version of the page's sums, for the page tests to compare with. It takes each
// day's invented sales, and shares no other code with the page.
import time { Date }
import ./rules/invent { invent_sales }
import ./rules/sale { Payment, Sale }
import ./rules/shops { Shop }

const opening = "2026-01-01"

// These are the ones that fall on a weekday, from January 2026 to March 2029.
const holidays = """
  2026-01-01 2026-02-16 2026-02-17
  2026-04-03 2026-04-21 2026-05-01 2026-06-04 2026-09-07 2026-10-12 2026-11-02 2026-11-20 2026-12-25
  2027-01-01 2027-02-08 2027-02-09 2027-03-26 2027-04-21 2027-05-27 2027-09-07 2027-10-12 2027-11-02
  2027-11-15 2028-02-28 2028-02-29 2028-04-14 2028-04-21 2028-05-01 2028-06-15 2028-09-07 2028-10-12
  2028-11-02 2028-11-15 2028-11-20 2028-12-25 2029-01-01 2029-02-12 2029-02-13 2029-03-30
  """

pub data Payout {
  receipt: Int,
  number: Int,
  payment: Payment,
  sold: Date,
  lands: Date,
  net: Int,
  fee: Int,
  is_refunded: Bool,
  is_canceled: Bool,
  refunded: Date?,
  is_advanced: Bool = false,
  cost: Int = 0,
}

pub fn Payout.cash(self) -> Int {
  if @is_canceled { 0 } else { @net - @cost }
}

pub fn on(text: Str) -> Date { Date.parse(text) else panic("that's a date") }

fn plus(date: Date, days: Int) -> Date { date.plus_days(days) else panic("that's a date") }

pub fn next_open_day(after: Date) -> Date {
  var day = plus(after, 1)
  while day.weekday() > 5 or holidays.contains("{day}") { day = plus(day, 1) }
  day
}

// Returns the day that a request's advance arrives. If it's paid on the day, it waits for as long
// as the next open day would still be in time.
pub fn arrival_for(today: Date, by: Date, is_paid_on_the_day: Bool) -> Date {
  var day = next_open_day(today)
  while is_paid_on_the_day and next_open_day(day) <= by { day = next_open_day(day) }
  day
}

// Returns the fee, the number of installments and the days between them.
fn terms(price: Int, payment: Payment) -> (Int, Int, Int) {
  match payment {
    :pix => ((price * 99 + 5000) / 10_000, 1, 0)
    :debit => ((price * 149 + 5000) / 10_000, 1, 1)
    :boleto => (349, 1, 2)
    :credit(1) => ((price * 299 + 5000) / 10_000, 1, 30)
    :credit(count) if count <= 6 => ((price * 349 + 5000) / 10_000, count, 30)
    :credit(count) => ((price * 399 + 5000) / 10_000, count, 30)
  }
}

// Returns the payouts of the sales that were made between two dates.
pub fn sold_between(
  first: Str,
  last: Str,
  shop: Shop = :furniture,
  today: Str = "2027-03-01",
) -> List<Payout> {
  var payouts = List<Payout>()
  var sales = List<Sale>()
  for day in max(on(first), on(opening)).day_number()..=min(on(last), on(today)).day_number() {
    sales.append(invent_sales(shop, 1, day))
  }

  for sale in sales {
    sold = Date.from_day_number(sale.day)
    is_refunded = sale.refunded_on is some(day) and day <= on(today).day_number()
    (whole_fee, count, gap) = terms(sale.price, sale.payment)
    var net_left = sale.price - whole_fee, fee_left = whole_fee
    for done in 0..count {
      lands = next_open_day(plus(sold, gap * (done + 1) - 1))
      (net, fee) = (net_left.ceil_div(count - done), fee_left.ceil_div(count - done))
      net_left -= net
      fee_left -= fee
      payouts.push(Payout {
        receipt: sale.number,
        number: done + 1,
        payment: sale.payment,
        sold,
        lands,
        net,
        fee,
        is_refunded,
        is_canceled: is_refunded and sale.refunded_on is some(day) and day < lands.day_number(),
        refunded: if is_refunded {
          sale.refunded_on.map(day => Date.from_day_number(day))
        } else {
          none
        },
      })
    }
  }

  payouts
}

pub fn landing_between(
  first: Str,
  last: Str,
  shop: Shop = :furniture,
  today: Str = "2027-03-01",
) -> List<Payout> {
  sold_between(opening, last, shop: shop, today: today)
    .filter(it => on(first) <= it.lands <= on(last))
}

// Returns the six figures of "Where the money goes", for payouts that include a canceled one.
pub fn breakdown_of(payouts: [Payout], today: Str = "2027-03-01") -> List<Text> {
  [
    reais(payouts.sum(it => it.net + it.fee)),
    "−" + reais(payouts.sum(it => it.fee)),
    "−" + reais(payouts.sum(it => it.net - it.cash())),
    reais(payouts.sum(it => it.cash())),
    reais(payouts.filter(it => it.lands <= on(today)).sum(it => it.cash())),
    reais(payouts.filter(it => it.lands > on(today)).sum(it => it.cash())),
  ]
}

pub fn offered(payouts: [Payout], arrival: Str = "2027-03-02") -> List<Payout> {
  payouts.filter(it => not it.is_refunded and not it.is_advanced and it.lands > on(arrival))
}

pub fn cost_of(payouts: [Payout], percent_a_month: F64, arrival: Str = "2027-03-02") -> Int {
  payouts.sum(it => {
    days = F64(time.days_between(on(arrival), it.lands))
    basis_points = (percent_a_month * 100.0).round()  // This keeps half a centavo exact.
    (F64(it.net) * basis_points * days / 300_000.0).round().to_int() else panic("that's a number")
  })
}

// `payouts` has the receipt and the number of each that was taken.
pub data Taken { arrival: Date, basis_points: Int, payouts: Set<(Int, Int)> }

pub fn with_advances(payouts: [Payout], advances: [Taken]) -> List<Payout> {
  payouts.map(it => {
    holders = advances.filter(taken => taken.payouts.has((it.receipt, it.number)))
    expect holders.size <= 1
    taken = holders.first() else return it
    if it.refunded is some(day) and day < taken.arrival { return it }
    cost = cost_of([it], F64(taken.basis_points) / 100.0, arrival: "{taken.arrival}")
    Payout { ..it, lands: taken.arrival, is_advanced: true, is_canceled: false, cost }
  })
}

// Returns what lands anyway by a date, and the payouts to advance for the rest of an amount.
pub fn needed(
  payouts: [Payout],
  amount: Int,
  by: Str,
  percent_a_month: F64,
  today: Str,
  arrival: Str,
) -> (Int, List<Payout>) {
  anyway = payouts.filter(it => on(today) < it.lands <= on(by)).sum(it => it.cash())
  var late = offered(payouts, arrival: arrival).filter(it => it.lands > on(by))
  late.sort_by(it => it.receipt)
  late.sort_by(it => it.net)
  late.sort_by(it => it.lands)
  var quoted = List<Payout>(), in_hand = anyway
  for it in late {
    if in_hand >= amount { break }
    quoted.push(it)
    in_hand += it.net - cost_of([it], percent_a_month, arrival: arrival)
  }

  (anyway, quoted)
}

pub fn reais(centavos: Int) -> Text {
  "R$ {(centavos / 100).with_commas()}.{(centavos % 100).zero_pad(2)}"
}

// Returns the calendars' column for a date.
pub fn week_of(date: Date) -> Int { time.days_between(on("2026-02-23"), date) / 7 }
