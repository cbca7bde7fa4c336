// Which installments to advance, to have some cash by some day.
import ./advance { MonthlyRate, Offer, discount }
import ./calendar { Day, is_business_day, last_business_day, soonest_arrival }
import ./quote { Quote }
import ./receipt { Installment }
import ./sale { Centavos }
import ./terms { brought, is_left_to_wait, promised_cost }

pub data Need { amount: Centavos, by: Day, is_paid_on_the_day: Bool = false }

// `anyway` lands in time with no advance, and the quote is for the rest.
pub data Plan { anyway: Centavos, quote: Quote }

// Returns what lands in time with no advance. Today's deposit has already been paid.
pub fn Need.anyway(self, installments: [Installment], today: Day) -> Centavos {
  claim result == installments.sum(it => if today < it.payday <= @by { brought(it) } else { 0 })

  installments.sum(it => if today < it.payday <= @by { it.deposited() } else { 0 })
}

pub fn Need.plan(self, installments: [Installment], today: Day, rate: MonthlyRate) -> Plan {
  // No advance could be in time for an earlier date, so the page refuses one.
  require soonest_arrival(today) <= @by

  claim result.anyway
    == installments.sum(it => if today < it.payday <= @by { brought(it) } else { 0 })
  spec offer = result.quote.offer
  spec missing = result.quote.missing
  claim offer.today == today and result.quote.rate == rate

  // The money is never late.
  claim offer.arrives_on <= @by

  // It arrives on the last business day that's in time, or else on the first.
  claim if @is_paid_on_the_day {
    every day in offer.arrives_on + 1..=@by { not is_business_day(day) }
  } else {
    every day in today + 1..offer.arrives_on { not is_business_day(day) }
  }

  // It quotes from the front of the queue, and only falls short when it has quoted all of it.
  claim if queue_after(@by, installments, today) returns queue {
    offer.installments.size <= queue.size
      and offer.installments == queue[..offer.installments.size]
      and (missing == 0 or offer.installments.size == queue.size)
  }

  spec shortfall = @amount - result.anyway
  spec quoted = offer.installments
  claim missing == max(shortfall - raised(quoted, offer.arrives_on, rate), 0)

  // The shop never pays for money that would have come in time, or for an installment too many.
  claim every it in quoted { it.payday > @by }
  claim if quoted.size > 0 {
    raised(quoted[..quoted.size - 1], offer.arrives_on, rate) < shortfall
  }

  anyway = @anyway(installments, today)
  queue = queue_after(@by, installments, today)
  arrives_on = if @is_paid_on_the_day { last_business_day(@by) } else { soonest_arrival(today) }

  var count = 0, short = @amount - anyway
  while short > 0 and count < queue.size {
    invariant 0 <= count <= queue.size
    invariant short == @amount - anyway - raised(queue[..count], arrives_on, rate)
    invariant count == 0 or raised(queue[..count - 1], arrives_on, rate) < @amount - anyway

    next = queue[count]
    short -= next.net - discount(next.net, next.payday - arrives_on, rate)
    count += 1
  }

  front = Offer(queue[..count], today).put_off_until(arrives_on)
  prove front.installments == queue[..count]
  Plan { anyway, quote: Quote { offer: front, rate, missing: max(short, 0) } }
}

// For the same request, being paid on the day never costs more, or leaves more missing.
pub proof fn on_the_day_costs_no_more(
  amount: Centavos,
  by: Day,
  installments: [Installment],
  today: Day,
  rate: MonthlyRate,
) {
  require soonest_arrival(today) <= by

  spec soonest = Need { amount, by, is_paid_on_the_day: false }
  spec on_the_day = Need { amount, by, is_paid_on_the_day: true }
  claim if soonest.plan(installments, today, rate) returns off
      and on_the_day.plan(installments, today, rate) returns on
      and off.quote.offer.cost(rate) returns off_cost
      and on.quote.offer.cost(rate) returns on_cost {
    on_cost <= off_cost and on.quote.missing <= off.quote.missing
  }

  // Both quote from one queue. Each installment brings more on the later day, so no more of them
  // are needed, and each of those costs less.
  if soonest.plan(installments, today, rate) returns off
      and on_the_day.plan(installments, today, rate) returns on
      and queue_after(by, installments, today) returns queue {
    (early, late) = (off.quote.offer.arrives_on, on.quote.offer.arrives_on)
    (off_count, on_count) = (off.quote.offer.installments.size, on.quote.offer.installments.size)
    prove early <= late
    later_costs_no_more(queue[..off_count], early, late, rate)
    if off_count < on_count {
      front_is_no_more(queue[..on_count - 1], off_count, late, rate)
    }

    prove on_count <= off_count
    front_is_no_more(queue[..off_count], on_count, late, rate)
  }
}

proof fn later_costs_no_more(quoted: [Installment], early: Day, late: Day, rate: MonthlyRate) {
  require early <= late and every it in quoted { it.payday > late }
  claim charged(quoted, late, rate) <= charged(quoted, early, rate)
  claim raised(quoted, late, rate) >= raised(quoted, early, rate)
}

proof fn front_is_no_more(quoted: [Installment], count: Int, day: Day, rate: MonthlyRate) {
  require 0 <= count <= quoted.size and every it in quoted { it.payday > day }
  claim charged(quoted[..count], day, rate) <= charged(quoted, day, rate)
  claim raised(quoted[..count], day, rate) <= raised(quoted, day, rate)
}

// Returns the offered installments that would land too late, in the order that they're quoted.
fn queue_after(by: Day, installments: [Installment], today: Day) -> List<Installment> {
  claim if Offer(installments, today) returns offer {
    is_permutation(result, offer.installments.filter(it => it.payday > by))
  }

  claim if soonest_arrival(today) returns arrives_on {
    every it in result {
      is_left_to_wait(it) and it.payday > arrives_on and it.payday > by
    }
  }

  claim every at in 1..result.size { not goes_before(result[at], result[at - 1]) }

  Offer(installments, today).installments
    .filter(it => it.payday > by)
    .sorted_by(it => (it.payday, it.net, it.receipt))
}

// "Earliest payday first, then smallest net amount, then lowest receipt number."
spec fn goes_before(a: Installment, b: Installment) -> Bool {
  a.payday < b.payday
    or (a.payday == b.payday and (a.net < b.net or (a.net == b.net and a.receipt < b.receipt)))
}

spec fn raised(installments: [Installment], arrives_on: Int, rate: Int) -> Int {
  installments.sum(it => it.net - promised_cost(it.net, rate, it.payday - arrives_on))
}

spec fn charged(installments: [Installment], arrives_on: Int, rate: Int) -> Int {
  installments.sum(it => promised_cost(it.net, rate, it.payday - arrives_on))
}
