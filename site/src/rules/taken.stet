// The advances that a shop has taken, and the installments that are in each.
import json { Json }
import ./advance { MonthlyRate, Offer }
import ./calendar { Day, Span, is_business_day }
import ./receipt { Installment, Receipt }
import ./terms { promised_cost }

// These never change once it's taken, so nor does an installment's cost.
pub data Advance { taken_on: Day, arrives_on: Day, rate: MonthlyRate }
  where taken_on < arrives_on and is_business_day(arrives_on)

pub Advance is Json

// This is an installment's receipt, its number and the day of its sale. The day is there because
// receipts' numbers come round again after 24 years.
pub type InstallmentId = (Int, Int, Day)

pub fn id_of(it: Installment) -> InstallmentId { (it.receipt, it.number, it.sold_on) }

// Advances are numbered as they're taken. `holders` has one number for each installment in it, so
// there's no way to write down an installment that's in two advances.
pub type Advances {
  pub readonly by_number: Map<Int, Advance>,
  pub readonly holders: Map<InstallmentId, Int>,
  pub readonly last_number: Int,
}
  claim every _, number in @holders { @by_number.has(number) }
  // The number after the last is free, so taking an advance never replaces another.
  claim every number, _ in @by_number { number <= @last_number }

pub Advances is Json

pub fn Advances.new() -> Advances {
  Advances { by_number: Map(), holders: Map(), last_number: 0 }
}

// Returns the advance that an installment was taken in, even if a refund has since taken it out.
pub fn Advances.holding(self, it: Installment) -> Advance? {
  @by_number[try @holders.get(id_of(it))]
}

// Takes all of an offer, or returns false and takes none of it.
pub fn Advances.add(edit self, offer: Offer, rate: MonthlyRate) -> Bool {
  claim result
    == (offer.installments.size > 0 and every it in offer.installments { old @holding(it) is none })
  claim if not result { identical(self, old self) }
  claim if result {
    every it in offer.installments {
      @holding(it) == Advance { taken_on: offer.today, arrives_on: offer.arrives_on, rate }
    }
  }

  // Nothing else is taken, and nothing moves from one advance to another.
  claim every it: Installment {
    @holding(it) == old @holding(it)
      or (result and any taken in offer.installments { id_of(taken) == id_of(it) })
  }

  // The shop gets just what it was quoted, and nothing that's been paid changes.
  claim if result {
    every it in offer.installments {
      if it.sold_on <= offer.today {
        it.under(self).payday == offer.arrives_on
          and it.under(self).cost == promised_cost(it.net, rate, it.payday - offer.arrives_on)
      }
    }
  }

  claim every it: Installment { is_untouched_if_paid(it, old self, self, offer.today) }

  if offer.installments.is_empty() or offer.installments.any(it => @holders.has(id_of(it))) {
    return false
  }

  @last_number += 1
  @by_number[@last_number] = Advance { taken_on: offer.today, arrives_on: offer.arrives_on, rate }
  for it in offer.installments { @holders[id_of(it)] = @last_number }
  true
}

pub fn Advance.can_be_undone(self, today: Day) -> Bool { today < @arrives_on }

// Returns false if the advance has arrived, or has already been undone.
pub fn Advances.undo(edit self, number: Int, today: Day) -> Bool {
  claim result == (old @by_number.get(number) is some(advance) and today < advance.arrives_on)
  claim if result { not @by_number.has(number) } else { identical(self, old self) }

  // Its installments are free again, and all the others stay where they were.
  claim every it: Installment {
    if result and old @holders.get(id_of(it)) == number {
      @holding(it) is none
    } else {
      @holding(it) == old @holding(it)
    }
  }

  claim every it: Installment { is_untouched_if_paid(it, old self, self, today) }

  advance = @by_number.get(number) else return false
  if not advance.can_be_undone(today) { return false }
  @holders.retain((_, holder) => holder != number)
  _ = @by_number.swap_remove(number)
  true
}

// Nothing leaves a deposit that has been paid, or joins one, or changes in it.
spec fn is_untouched_if_paid(
  it: Installment,
  before: Advances,
  after: Advances,
  today: Int,
) -> Bool {
  if it.under(before).payday <= today or it.under(after).payday <= today {
    it.under(after).payday == it.under(before).payday
      and it.under(after).cost == it.under(before).cost
  }
}

// What an advance comes to, without any installments that a refund has taken out of it.
pub data Standing {
  number: Int,
  advance: Advance,
  installments: Int = 0,
  cost: Int = 0,
  proceeds: Int = 0,
}

pub fn Advances.has_any_arriving_in(self, span: Span) -> Bool {
  @by_number.any((_, advance) => span.has(advance.arrives_on))
}

// Returns the advances that arrive within the span, newest first. The receipts are under them all.
pub fn Advances.standings(self, receipts: [Receipt], span: Span) -> List<Standing> {
  var found = Map<Int, Standing>()
  for number, advance in @by_number { found[number] = Standing { number, advance } }

  for receipt in receipts {
    for it in receipt.installments {
      if not it.is_advanced() { continue }
      edit standing = found[@holders[id_of(it)]]
      standing.installments += 1
      standing.cost += it.cost
      standing.proceeds += it.deposited()
    }
  }

  found.values().filter(it => span.has(it.advance.arrives_on)).sorted_by(it => -it.number)
}
