// A slow, plain version of the page's sums, for the page tests to compare with. It takes each
// day's invented sales, and shares no other code with the page.
//
// Every day is a Date, every amount is in centavos, and every rate is in basis points a month. The
// receipts are those that the page opens on, the furniture shop's set 1, unless a shop is given.
import time { Date }
import ./rules/invent { invent_sales }
import ./rules/sale { Payment, Sale }
import ./rules/shops { Shop }

const opening = on("2026-01-01")

// These are the ones that fall on a weekday, from January 2026 to March 2029.
const holidays = """
  2026-01-01 2026-02-16 2026-02-17
  2026-04-03 2026-04-21 2026-05-01 2026-06-04 2026-09-07 2026-10-12 2026-11-02 2026-11-20 2026-12-25
  2027-01-01 2027-02-08 2027-02-09 2027-03-26 2027-04-21 2027-05-27 2027-09-07 2027-10-12 2027-11-02
  2027-11-15 2028-02-28 2028-02-29 2028-04-14 2028-04-21 2028-05-01 2028-06-15 2028-09-07 2028-10-12
  2028-11-02 2028-11-15 2028-11-20 2028-12-25 2029-01-01 2029-02-12 2029-02-13 2029-03-30
  """

// `refunded_on` is none until the refund has happened.
pub data Payout {
  receipt: Int,
  number: Int,
  payment: Payment,
  sold: Date,
  lands: Date,
  net: Int,
  fee: Int,
  refunded_on: Date?,
  is_advanced: Bool = false,
  cost: Int = 0,
}

pub fn Payout.is_refunded(self) -> Bool { @refunded_on is not none }

pub fn Payout.is_canceled(self) -> Bool { @refunded_on is some(day) and day < @lands }

pub fn Payout.cash(self) -> Int {
  if @is_canceled() { 0 } else { @net - @cost }
}

pub fn on(text: Str) -> Date { Date.parse(text) else panic("that's a date") }

fn plus(date: Date, days: Int) -> Date { date.plus_days(days) else panic("that's a date") }

pub fn next_open_day(after: Date) -> Date {
  var day = plus(after, 1)
  while day.weekday() > 5 or holidays.contains("{day}") { day = plus(day, 1) }
  day
}

// Returns the day that a request's advance arrives. If it's paid on the day, it waits for as long
// as the next open day would still be in time.
pub fn arrival_for(today: Date, by: Date, is_paid_on_the_day: Bool) -> Date {
  var day = next_open_day(today)
  while is_paid_on_the_day and next_open_day(day) <= by { day = next_open_day(day) }
  day
}

// Returns the fee, the number of installments and the days between them.
fn terms(price: Int, payment: Payment) -> (Int, Int, Int) {
  match payment {
    :pix => ((price * 99 + 5000) / 10_000, 1, 0)
    :debit => ((price * 149 + 5000) / 10_000, 1, 1)
    :boleto => (349, 1, 2)
    :credit(1) => ((price * 299 + 5000) / 10_000, 1, 30)
    :credit(count) if count <= 6 => ((price * 349 + 5000) / 10_000, count, 30)
    :credit(count) => ((price * 399 + 5000) / 10_000, count, 30)
  }
}

// Returns the payouts of the sales that were made between two dates, as they stand today.
pub fn sold_between(first: Date, last: Date, today: Date, shop: Shop = :furniture) -> List<Payout> {
  var payouts = List<Payout>()
  var sales = List<Sale>()
  for day in max(first, opening).day_number()..=min(last, today).day_number() {
    sales.append(invent_sales(shop, 1, day))
  }

  for sale in sales {
    sold = Date.from_day_number(sale.day)
    refund = sale.refunded_on.map(day => Date.from_day_number(day))
    refunded_on = if refund is some(day) and day <= today { refund } else { none }
    (whole_fee, count, gap) = terms(sale.price, sale.payment)
    var net_left = sale.price - whole_fee, fee_left = whole_fee
    for done in 0..count {
      lands = next_open_day(plus(sold, gap * (done + 1) - 1))
      (net, fee) = (net_left.ceil_div(count - done), fee_left.ceil_div(count - done))
      net_left -= net
      fee_left -= fee
      payouts.push(Payout {
        receipt: sale.number,
        number: done + 1,
        payment: sale.payment,
        sold,
        lands,
        net,
        fee,
        refunded_on,
      })
    }
  }

  payouts
}

pub fn all_payouts(today: Date, shop: Shop = :furniture) -> List<Payout> {
  sold_between(opening, today, today: today, shop: shop)
}

// These are selected when the page opens, until Black Friday of 2027.
pub fn black_friday_week(today: Date) -> List<Payout> {
  sold_between(on("2026-11-23"), on("2026-11-29"), today: today)
}

pub fn landing_between(
  first: Date,
  last: Date,
  today: Date,
  shop: Shop = :furniture,
) -> List<Payout> {
  sold_between(opening, last, today: today, shop: shop).filter(it => first <= it.lands <= last)
}

// Returns the six figures of "Where the money goes", for payouts that include a canceled one.
pub fn breakdown_of(payouts: [Payout], today: Date) -> List<Text> {
  [
    reais(payouts.sum(it => it.net + it.fee)),
    "−" + reais(payouts.sum(it => it.fee)),
    "−" + reais(payouts.sum(it => it.net - it.cash())),
    reais(payouts.sum(it => it.cash())),
    reais(payouts.filter(it => it.lands <= today).sum(it => it.cash())),
    reais(payouts.filter(it => it.lands > today).sum(it => it.cash())),
  ]
}

pub fn offered(payouts: [Payout], arrival: Date) -> List<Payout> {
  payouts.filter(it => not it.is_refunded() and not it.is_advanced and it.lands > arrival)
}

pub fn cost_of(payouts: [Payout], rate: Int, arrival: Date) -> Int {
  payouts.sum(it => {
    days = time.days_between(arrival, it.lands)
    (F64(it.net * rate * days) / 300_000.0).round().to_int() else panic("that's a number")
  })
}

// `payouts` has the receipt and the number of each that was taken.
pub data Taken { arrival: Date, rate: Int, payouts: Set<(Int, Int)> }

pub fn with_advances(payouts: [Payout], advances: [Taken]) -> List<Payout> {
  payouts.map(it => {
    holders = advances.filter(taken => taken.payouts.has((it.receipt, it.number)))
    expect holders.size <= 1
    taken = holders.first() else return it
    if it.refunded_on is some(day) and day < taken.arrival { return it }
    cost = cost_of([it], taken.rate, taken.arrival)
    Payout { ..it, lands: taken.arrival, is_advanced: true, cost }
  })
}

// Returns what lands anyway by a date, and the payouts to advance for the rest of an amount.
pub fn needed(
  payouts: [Payout],
  amount: Int,
  by: Date,
  rate: Int,
  today: Date,
  arrival: Date,
) -> (Int, List<Payout>) {
  anyway = payouts.filter(it => today < it.lands <= by).sum(it => it.cash())
  var late = offered(payouts, arrival).filter(it => it.lands > by)
  late.sort_by(it => it.receipt)
  late.sort_by(it => it.net)
  late.sort_by(it => it.lands)
  var quoted = List<Payout>(), in_hand = anyway
  for it in late {
    if in_hand >= amount { break }
    quoted.push(it)
    in_hand += it.net - cost_of([it], rate, arrival)
  }

  (anyway, quoted)
}

pub fn reais(centavos: Int) -> Text {
  "R$ {(centavos / 100).with_commas()}.{(centavos % 100).zero_pad(2)}"
}

// Returns the calendars' column for a date. They begin on the first of this month last year.
pub fn week_of(date: Date, today: Date) -> Int {
  first = Date.of(today.year - 1, today.month, 1) else panic("that's a date")
  (time.days_between(first, date) + first.weekday() - 1) / 7
}
