import ./calendar { Span }
import ./shops { black_friday }

test "Black Friday follows the fourth Thursday, even when November begins on a Friday" {
  expect black_friday(2024) == day_of(2024, 11, 29) and black_friday(2029) == day_of(2029, 11, 23)
}

test "every receipt pays into the calendar, and only one from before it has a payout that's off it" {
  today = each(day_of(2027, 1, 8), day_of(2028, 2, 29), day_of(2027, 1, 5))
  receipts = invent_receipts(each(Shop.all), 1, today)
  expect receipts.size > 1000 and receipts.any(it => it.sale.refunded_on is not none)
  expect Set.of(receipts.map(it => it.sale.number)).size == receipts.size
  for receipt in receipts {
    expect day_of(2026, 1, 1) <= receipt.sale.day <= today
    shown = receipt.installments.count(it => extent(:deposits, today).has(it.payday))
    expect shown > 0
    if extent(:sales, today).has(receipt.sale.day) { expect shown == receipt.installments.size }
    if receipt.sale.refunded_on is some(day) { expect receipt.sale.day < day <= today }
  }
}

test "the books have just the sales since the shop opened that pay into the calendar" {
  set_time_limit(120s)

  // The last three calendars begin just after a weekend, on a holiday and just after Carnival.
  today = each(
    day_of(2025, 12, 31),
    day_of(2026, 1, 1),
    day_of(2027, 2, 1),
    day_of(2028, 3, 1),
    day_of(2029, 1, 1),
    day_of(2029, 3, 1),
  )
  var expected = List<Int>()
  for day in day_of(2026, 1, 1)..=today {
    for sale in invent_sales(:furniture, 1, day) {
      if Receipt(sale).installments.any(it => extent(:deposits, today).has(it.payday)) {
        expected.push(sale.number)
      }
    }
  }

  expect invent_receipts(:furniture, 1, today).map(it => it.sale.number) == expected
}

test "the books never go back more than a year and a week before the calendars" {
  for today in day_of(2026, 1, 1)..day_of(2126, 1, 1) {
    expect first_day_on_books(today) >= extent(:sales, today).first - 372
  }
}

test "a new day adds sales and refunds, and changes nothing else" {
  before = invent_receipts(:furniture, 1, day_of(2027, 1, 8))
  after = invent_receipts(:furniture, 1, day_of(2027, 1, 9))
  expect after.size > before.size
  for at, receipt in before {
    sale = after[at].sale
    is_new_refund = sale.refunded_on == day_of(2027, 1, 9)
    expect receipt.sale == if is_new_refund { Sale { ..sale, refunded_on: none } } else { sale }
  }
}

test "a receipt keeps its number into a new month" {
  last = invent_receipts(:boutique, 1, day_of(2027, 1, 31)).last() else panic("it sells daily")
  february = invent_receipts(:boutique, 1, day_of(2027, 2, 1))
  expect february.first_where(it => it.sale.number == last.sale.number)?.sale.day == last.sale.day
}

// Returns each part of each deposit in a span: its payday, its sale, its amount and its fee.
fn statement(receipts: [Receipt], span: Span) -> List<(Day, Int, Int, Int)> {
  receipts
    .flat_map(receipt => receipt.installments)
    .filter(it => span.has(it.payday) and it.deposited() > 0)
    .map(it => (it.payday, it.receipt, it.net, it.fee))
}

fn expect_paid_deposits_stay(shop: Shop, set_number: Int, today: Day, later: Day) {
  paid = Span { first: extent(:deposits, later).first, last: today }
  before = statement(invent_receipts(shop, set_number, today), paid)
  after = statement(invent_receipts(shop, set_number, later), paid)
  expect after.size == before.size and after == before
}

type DaysOpen = Int where 0 <= it <= 20 * 365
type DaysLater = Int where 1 <= it <= 365

test "a paid deposit has the same sales, amounts and fees on any later day that shows it" (
  shop: Shop,
  set_number: u8,
  days_open: DaysOpen,
  days_later: DaysLater,
) {
  set_time_limit(120s)
  today = day_of(2026, 1, 1) + days_open
  expect_paid_deposits_stay(shop, set_number, today, today + days_later)
}

test "no paid deposit changes at the turn of any month of five years" {
  set_time_limit(120s)
  for year in 2026..=2030 {
    for month in 1..=12 {
      first = day_of(year, month, 1)
      expect_paid_deposits_stay(:furniture, 1, first - 1, first)
    }
  }
}
