// Which deposit comes next, which are final, and which can still grow.
import ./calendar { Day, Span, first_business_day, is_business_day, soonest_arrival }
import ./receipt { Installment }
import ./sale { Payment, Tariff }
import ./terms { brought, promised_due_day }

// Returns the first day after today on which some of this money lands. If none will, it's the next
// business day.
pub fn next_deposit(installments: [Installment], today: Day) -> Day {
  claim result > today and is_business_day(result)

  // No money is passed over, and the day is only empty if all the later ones are.
  claim every it in installments {
    if lands_after(it, today) { result <= it.payday }
  }

  claim if any it in installments { lands_after(it, today) } {
    any it in installments { lands_after(it, today) and it.payday == result }
  } else {
    every skipped in today + 1..result { not is_business_day(skipped) }
  }

  coming = installments.filter(it => it.payday > today and it.deposited() > 0)
  coming.min_by(it => it.payday)?.payday else soonest_arrival(today)
}

spec fn lands_after(it: Installment, today: Int) -> Bool { today < it.payday and brought(it) > 0 }

// Returns whether a sale at this tariff, made after today, could put money into these days.
pub fn can_new_sale_land(span: Span, tariff: Tariff, today: Day) -> Bool {
  // A later installment can only land where the first of some later sale could.
  claim every payment: Payment {
    if payment.tariff() == tariff {
      result == any sold_on in today + 1..=span.last {
        lands_in(span, promised_due_day(payment, sold_on, 1))
      }
    }
  }

  earliest = max(span.first, today + 1 + tariff.wait)
  payday = first_business_day(earliest)

  // The sale that gets there is the one that falls due on that day.
  prove every payment: Payment {
    if payment.tariff() == tariff and payday <= span.last {
      lands_in(span, promised_due_day(payment, payday - tariff.wait, 1))
    }
  }

  payday <= span.last
}

spec fn lands_in(span: Span, due: Int) -> Bool {
  any payday in span.first..=span.last {
    due <= payday
      and is_business_day(payday)
      and every skipped in due..payday { not is_business_day(skipped) }
  }
}
