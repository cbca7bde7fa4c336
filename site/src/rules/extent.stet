// Where the two calendars begin and end.
import ./calendar { Day, Span, date_of, day_of, first_business_day }
import ./receipt { Receipt }
import ./sale { Tariff, most_installments }
import ./selection { Side }

// This is the most days that an installment can take to fall due.
pub const longest_wait = most_installments * Tariff.credit_long.wait

// Returns the days that a calendar covers. Both begin at the start of this month last year,
// and the deposits run on to the end of the month in which today's sales could last be paid.
pub fn extent(side: Side, today: Day) -> Span {
  date = date_of(today)
  first = day_of(date.year - 1, date.month, 1)
  if side is :sales { return Span { first, last: today } }
  last_payday = first_business_day(today + longest_wait)
  Span { first, last: Span.of_month(last_payday).last }
}

// Whatever is sold on a day of the sales calendar, each of its payouts has a day on the other.
pub proof fn payouts_fit_calendar(receipt: Receipt, today: Day) {
  claim if extent(:sales, today) returns sales and extent(:deposits, today) returns deposits {
    if sales.first <= receipt.sale.day <= sales.last {
      every it in receipt.installments { deposits.first <= it.payday <= deposits.last }
    }
  }

  // Nor does an earlier sale pay after that calendar ends.
  claim if extent(:deposits, today) returns deposits and receipt.sale.day <= today {
    every it in receipt.installments { it.payday <= deposits.last }
  }
}
