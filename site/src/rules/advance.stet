// Early payment, or "antecipação": the provider pays future installments now, less a discount.
import ./calendar { Day, Span, is_business_day, soonest_arrival }
import ./receipt { Installment }
import ./sale { Centavos }
import ./selection { Side }
import ./terms { is_left_to_wait, is_paid, is_to_come, promised_cost }

// A rate is in basis points for each 30 days, so 200 is 2% a month.
pub type MonthlyRate = Int where 0 <= it <= 500

// How many installments weren't offered, for each reason. The `imminent` ones land on the day that
// an advance would.
pub data LeftOut { refunded: Int, paid: Int, advanced: Int, imminent: Int }

// What could be paid early, if the shop asked today.
pub type Offer {
  pub readonly today: Day,
  pub readonly arrives_on: Day,
  pub readonly installments: List<Installment>,
  pub readonly left_out: LeftOut,
}
  // A refunded installment is never offered, and nor is one that's already paid.
  claim every it in @installments { it.refunded_on is none and it.payday > @today }
  // Nor is one offered twice.
  claim every it in @installments { it.payday == it.scheduled }
  // Early money lands on a business day too, and always sooner than it would have.
  claim is_business_day(@arrives_on) and @arrives_on > @today
  claim every it in @installments { it.payday > @arrives_on }

pub fn Offer.new(candidates: [Installment], today: Day) -> Offer {
  claim result.today == today
  claim every skipped in today + 1..result.arrives_on { not is_business_day(skipped) }

  // Everything else is offered, and only once.
  claim result.installments
    == candidates.filter(it => is_left_to_wait(it) and it.payday > result.arrives_on)

  // Each reason counts just the installments that it's true of.
  claim result.left_out.refunded == candidates.count(it => it.refunded_on is not none)
  claim result.left_out.paid == candidates.count(it => is_paid(it, today))
  claim result.left_out.advanced
    == candidates.count(it => is_to_come(it, today) and it.payday < it.scheduled)
  claim result.left_out.imminent
    == candidates.count(it => is_left_to_wait(it) and it.payday == result.arrives_on)

  // No installment goes unexplained, or is counted twice.
  claim candidates.size
    == result.installments.size
      + result.left_out.refunded
      + result.left_out.paid
      + result.left_out.advanced
      + result.left_out.imminent

  arrives_on = soonest_arrival(today)
  installments = candidates.filter(it => is_waiting(it, today) and it.payday > arrives_on)
  left_out = LeftOut {
    refunded: candidates.count(it => it.refunded_on is not none),
    paid: candidates.count(it => it.status(today) is :paid),
    advanced: candidates.count(it => it.status(today) is :upcoming and it.is_advanced()),
    imminent: candidates.count(it => is_waiting(it, today) and it.payday <= arrives_on),
  }

  // No payday falls on the closed days between today and the advance.
  prove every it in candidates { it.payday <= today or arrives_on <= it.payday }
  Offer { today, arrives_on, installments, left_out }
}

fn is_waiting(it: Installment, today: Day) -> Bool {
  it.status(today) is :upcoming and not it.is_advanced()
}

// Returns the same offer, for a day that's no sooner but is still early for all of it.
pub fn Offer.put_off_until(self, day: Day) -> Offer {
  require day >= @arrives_on and is_business_day(day)
  require @installments.all(it => it.payday > day)

  Offer { ..self, arrives_on: day }
}

// This is what the shop gets by waiting.
pub fn Offer.face_value(self) -> Centavos { @installments.sum(it => it.net) }

pub fn Offer.cost(self, rate: MonthlyRate) -> Centavos {
  claim result == @installments.sum(it => promised_cost(it.net, rate, it.payday - @arrives_on))

  // The shop never ends up owing money for an advance, and pays nothing if there's no rate.
  claim result <= @face_value()
  claim if rate == 0 { result == 0 }

  @installments.sum(it => discount(it.net, it.payday - @arrives_on, rate))
}

pub fn Offer.proceeds(self, rate: MonthlyRate) -> Centavos {
  claim result + @cost(rate) == @installments.sum(it => it.net)

  // The quote's three lines add up.
  claim result + @cost(rate) == @face_value()

  @face_value() - @cost(rate)
}

// This is a simple discount with no compounding, to the nearest centavo.
pub fn discount(net: Centavos, days_early: Int, rate: MonthlyRate) -> Int {
  require days_early > 0
  claim result == promised_cost(net, rate, days_early)
  claim 0 <= result <= net

  min((net * rate * days_early + 150_000) / 300_000, net)
}

// A lower rate never costs the shop more.
pub proof fn cost_rises_with_rate(offer: Offer, lower: MonthlyRate, higher: MonthlyRate) {
  require lower <= higher
  claim offer.cost(lower) <= offer.cost(higher)

  // It's so of each installment, even after rounding.
  prove every it in offer.installments {
    promised_cost(it.net, lower, it.payday - offer.arrives_on)
      <= promised_cost(it.net, higher, it.payday - offer.arrives_on)
  }
}

// How much of an offer would have arrived by a day, if the shop waited for it.
pub data Step { day: Day, total: Int }

spec fn Offer.received_by(self, day: Int) -> Int {
  @installments.sum(it => if it.payday <= day { it.net } else { 0 })
}

// Returns a step for each day that brings some money, in order.
pub fn Offer.steps_if_waiting(self) -> List<Step> {
  claim every step in result { 0 < step.total == @received_by(step.day) }

  // No money arrives between two steps, or after the last.
  claim every at, step in result {
    @received_by(step.day - 1) == if at == 0 { 0 } else { result[at - 1].total }
  }

  claim (result.last()?.total else 0) == @face_value()

  last = @installments.map(it => it.payday).max() else return []
  span = Span { first: @arrives_on, last }
  var steps = List<Step>(), total = 0
  for at, amount in Side.deposits.daily_amounts(@installments, span) {
    invariant total == @received_by(span.first + at - 1)
    invariant total == (steps.last()?.total else 0)

    prove amount == @installments.sum(it => if it.payday == span.first + at { it.net } else { 0 })
    prove @received_by(span.first + at) == @received_by(span.first + at - 1) + amount
    total += amount
    if amount > 0 { steps.push(Step { day: span.first + at, total }) }
  }

  steps
}

// Returns the first day on which waiting has brought in as much as the advance would.
pub fn Offer.break_even(self, rate: MonthlyRate) -> Day? {
  claim (result is none) == (@face_value() == 0)
  claim if result is some(day) {
    @received_by(day) >= @proceeds(rate)
      and (@received_by(day - 1) < @proceeds(rate) or @proceeds(rate) == 0)
  }

  proceeds = @proceeds(rate)
  @steps_if_waiting().first_where(step => step.total >= proceeds)?.day
}
