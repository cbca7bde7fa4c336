// Invents a shop's receipts, as far back as the calendars need them.
import random { Rng }
import ./calendar { Day, day_of, is_business_day }
import ./extent { extent, longest_wait }
import ./receipt { Receipt }
import ./sale { Sale }
import ./shops { Shop, habits, items }
import ./taken { Advances }

const opening_day = day_of(2026, 1, 1)
const most_sales_a_day = 100
const refund_chance = 0.035
const latest_refund = 75

// Returns the first day whose sales could pay into the deposits calendar. Older sales are never
// invented, so the books don't grow as the years pass.
fn first_day_on_books(today: Day) -> Day {
  // What falls due while the banks are closed can be held over into the calendar.
  var earliest_due = extent(:deposits, today).first
  while not is_business_day(earliest_due - 1) { earliest_due -= 1 }
  max(earliest_due - longest_wait, opening_day)
}

// A sale that's too old for the books would add nothing to any deposit on the calendar.
pub proof fn older_sales_are_paid_off(receipt: Receipt, today: Day) {
  claim if first_day_on_books(today) returns first and extent(:deposits, today) returns deposits {
    if opening_day <= receipt.sale.day < first {
      every it in receipt.installments { it.payday < deposits.first }
    }
  }
}

// With any advances or none, no later day changes an installment whose payday has come, or moves
// one into a paid deposit.
pub proof fn paid_advances_stay(sale: Sale, advances: Advances, today: Day, later: Day) {
  require today <= later
  claim if Receipt(as_of(sale, today)) returns before
      and Receipt(as_of(sale, later)) returns after {
    before.installments.size == after.installments.size and every at, it in before.installments {
      if it.under(advances) returns was and after.installments[at].under(advances) returns now {
        if was.payday <= today or now.payday <= today {
          now.payday == was.payday
            and now.deposited() == was.deposited()
            and now.fee == was.fee
            and now.cost == was.cost
        }
      }
    }
  }
}

// Returns the receipts that have a payout on the deposits calendar, as they stand today.
pub fn invent_receipts(shop: Shop, set_number: Int, today: Day) -> List<Receipt> {
  // No sale is from before the shop opened, or from the future.
  claim every it in result { opening_day <= it.sale.day <= today }

  // A refund comes after its sale, and isn't on the books until it has happened.
  claim every it in result { is_refund_past(it.sale, today) }

  // No sale that pays into the calendar is left out.
  claim if first_day_on_books(today) returns oldest and extent(:deposits, today) returns deposits {
    every day in oldest..=today {
      every sale in invent_sales(shop, set_number, day) {
        is_booked(sale, result, deposits.first, today)
      }
    }
  }

  var receipts = List<Receipt>()
  (oldest, first) = (first_day_on_books(today), extent(:deposits, today).first)
  for day in oldest..=today {
    sales = invent_sales(shop, set_number, day)
    for at, sale in sales {
      invariant every done in oldest..day {
        every earlier in invent_sales(shop, set_number, done) {
          is_booked(earlier, receipts, first, today)
        }
      }

      invariant every done in 0..at { is_booked(sales[done], receipts, first, today) }

      receipt = Receipt(as_of(sale, today))
      if receipt.installments.any(it => it.payday >= first) { receipts.push(receipt) }
    }
  }

  receipts
}

// A sale has to have its receipt, unless it was paid off before the calendar's first day.
spec fn is_booked(sale: Sale, receipts: [Receipt], first: Day, today: Day) -> Bool {
  if Receipt(as_of(sale, today)) returns receipt {
    (any it in receipts { it.sale == receipt.sale })
      or every it in receipt.installments { it.payday < first }
  }
}

// Returns a day's sales, with any refunds that they'll ever have. The set's number is the seed,
// and each day has its own stream of random numbers, so tomorrow doesn't rewrite today's sales.
pub fn invent_sales(shop: Shop, set_number: Int, day: Day) -> List<Sale> {
  claim every it in result { it.day == day and (it.refunded_on else day + 1) > day }

  var rng = random.stream(set_number, day), sales = List<Sale>()
  count = (shop.expected_sales(day) * (0.6 + 0.8 * rng.float())).round()
    .to_int_clamped(0, most_sales_a_day)
  for at in 0..count {
    sales.push(invent_sale(edit rng, shop, receipt_number(day, at), day))
  }

  sales
}

fn as_of(take sale: Sale, today: Day) -> Sale {
  if sale.refunded_on is some(day) and day > today {
    Sale { ..sale, refunded_on: none }
  } else {
    sale
  }
}

spec fn is_refund_past(sale: Sale, today: Day) -> Bool {
  if sale.refunded_on is some(day) { sale.day < day <= today } else { true }
}

// A number comes from its day, so it stays the same when the oldest month drops off the books.
fn receipt_number(day: Day, at: Int) -> Int { (1000 + day.floor_mod(9000)) * most_sales_a_day + at }

fn invent_sale(edit rng: Rng, shop: Shop, number: Int, day: Day) -> Sale {
  (item, usual_reais) = rng.choice(items(shop)) else panic("every shop sells something")

  // Prices end in 90 centavos, as they do in a shop window.
  price = usual_reais * rng.between(75, 130) / 100 * 100 + 90
  ways = habits(shop)
  chosen = rng.weighted(ways.map(way => way.1)) else panic("every shop takes some payment")
  refunded_on = if rng.chance(refund_chance) {
    some(day + rng.between(1, latest_refund))
  } else {
    none
  }

  Sale { number, day, item, price, payment: ways[chosen].0, refunded_on }
}
