// The link between the two calendars. Every installment is on both: under the day of its sale on
// one, and under its payday on the other. So a span of either picks out a list of installments.
import ./calendar { Day, Span }
import ./receipt { Installment }
import ./sale { Centavos }
import ./terms { brought }

pub table Side | label: Str {
  sales        | "Sales"
  deposits     | "Deposits"
}

pub fn Side.day_of(self, installment: Installment) -> Day {
  if self is :sales { installment.sold_on } else { installment.payday }
}

// Sales are counted at their full price, and deposits by what reaches the bank.
pub fn Side.amount_of(self, installment: Installment) -> Centavos {
  if self is :sales { installment.gross() } else { installment.deposited() }
}

// Leaves out the installments that are from before a calendar begins.
pub fn Side.since(self, first: Day, installments: [Installment]) -> List<Installment> {
  claim result
    == installments.filter(it => first <= if self is :sales { it.sold_on } else { it.payday })

  installments.filter(it => @day_of(it) >= first)
}

// Returns what the installments come to on each day of the span.
pub fn Side.daily_amounts(self, installments: [Installment], span: Span) -> List<Int> {
  claim result.size == span.last - span.first + 1
  claim every at, amount in result { amount == @amount_on(installments, span.first + at) }

  // If the span has a day for each of them, not a centavo is lost.
  claim if every it in installments { span.has(@day_of(it)) } {
    result.sum() == installments.sum(it => @amount_of(it))
  }

  var amounts = List.filled(span.length(), 0)
  for installment in installments {
    day = @day_of(installment)
    if span.has(day) { amounts[day - span.first] += @amount_of(installment) }
  }

  amounts
}

pub spec fn Side.amount_on(self, installments: [Installment], day: Int) -> Int {
  match self {
    :sales => installments.sum(it => if it.sold_on == day { it.net + it.fee } else { 0 })
    :deposits => installments.sum(it => if it.payday == day { brought(it) } else { 0 })
  }
}

// Returns the net amount that advances have taken from these days' deposits.
pub fn advanced_from(span: Span, installments: [Installment]) -> Centavos {
  claim result == installments.sum(it => {
    if it.payday != it.scheduled and span.first <= it.scheduled <= span.last { it.net } else { 0 }
  })

  installments.sum(it => if it.is_advanced() and span.has(it.scheduled) { it.net } else { 0 })
}

pub data Selection { side: Side, span: Span }

pub fn Selection.of_day(side: Side, day: Day) -> Selection {
  Selection { side, span: Span.of_day(day) }
}

pub fn Selection.pick(self, installments: [Installment]) -> List<Installment> {
  claim if @side is :sales {
    result == installments.filter(it => @span.first <= it.sold_on <= @span.last)
  }

  claim if @side is :deposits {
    result == installments.filter(it => @span.first <= it.payday <= @span.last)
  }

  installments.filter(it => @span.has(@side.day_of(it)))
}

// Returns the picked installments that link the selection to its sales. A canceled one is still
// part of what was sold, but it puts nothing into a deposit.
pub fn Selection.links(self, installments: [Installment]) -> List<Installment> {
  claim if @side is :sales { result == @pick(installments) }
  claim if @side is :deposits { result == @pick(installments).filter(it => brought(it) > 0) }

  picked = @pick(installments)
  if @side is :sales { picked } else { bringing_money(picked) }
}

// Leaves out the installments that put nothing into a deposit, as when a refund has canceled one.
pub fn bringing_money(installments: [Installment]) -> List<Installment> {
  claim result == installments.filter(it => brought(it) > 0)

  installments.filter(it => it.deposited() > 0)
}
