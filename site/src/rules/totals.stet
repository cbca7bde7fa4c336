// Where the money in a list of installments goes.
import ./calendar { Day }
import ./receipt { Installment, Receipt }
import ./terms { brought, is_canceled, is_paid, is_returned, is_to_come }

// `cost` is that of advances. `returned` is the net amount of the paid installments that have since
// gone back to customers.
pub data Totals {
  gross: Int = 0,
  fees: Int = 0,
  cost: Int = 0,
  canceled: Int = 0,
  paid: Int = 0,
  upcoming: Int = 0,
  returned: Int = 0,
}

pub fn Totals.of(installments: [Installment], today: Day) -> Totals {
  claim result.gross == installments.sum(it => it.net + it.fee)
  claim result.fees == installments.sum(it => it.fee)
  claim result.cost == installments.sum(it => it.cost)
  claim result.canceled == net_of(installments, is_canceled)
  claim result.returned == net_of(installments, is_returned)
  claim result.paid == brought_by(installments, it => is_paid(it, today) or is_returned(it))
  claim result.upcoming == brought_by(installments, it => is_to_come(it, today))
  claim result.paid + result.upcoming == installments.sum(it => it.deposited())

  // Every centavo of the price is in exactly one place.
  claim result.gross == result.fees + result.cost + result.canceled + result.paid + result.upcoming

  // "Reaches the bank" is what the lines above it leave.
  claim result.deposited() == result.gross - result.fees - result.cost - result.canceled

  // The shop never returns more than it was paid, apart from what those installments cost to
  // advance.
  claim 0
    <= result.returned
    <= result.paid + installments.sum(it => if is_returned(it) { it.cost } else { 0 })

  // "Already paid" is just what the bank has by now. `invent_receipts` claims the condition.
  claim if every it in installments { (it.refunded_on else today) <= today } {
    result.paid == brought_by(installments, it => it.payday <= today)
  }

  var totals = Totals {}
  for installment in installments {
    totals.gross += installment.gross()
    totals.fees += installment.fee
    totals.cost += installment.cost
    status = installment.status(today)
    match status {
      :paid | :returned => totals.paid += installment.deposited()
      :upcoming => totals.upcoming += installment.deposited()
      :canceled => totals.canceled += installment.net
    }

    if status is :returned { totals.returned += installment.net }
  }

  totals
}

spec fn net_of(installments: [Installment], counts: fn(Installment) -> Bool) -> Int {
  installments.sum(it => if counts(it) { it.net } else { 0 })
}

spec fn brought_by(installments: [Installment], counts: fn(Installment) -> Bool) -> Int {
  installments.sum(it => if counts(it) { brought(it) } else { 0 })
}

pub fn Totals.deposited(self) -> Int { @paid + @upcoming }

// For any sales, with any advances and refunds, every centavo of their price is in just one place.
pub proof fn sales_add_up(receipts: [Receipt], installments: [Installment], today: Day) {
  require installments == receipts.flat_map(receipt => receipt.installments)
  claim if Totals.of(installments, today) returns totals {
    totals.fees + totals.cost + totals.canceled + totals.deposited()
      == receipts.sum(receipt => receipt.sale.price)
  }

  shares_make_prices(receipts)
}

proof fn shares_make_prices(receipts: [Receipt]) {
  claim receipts.flat_map(receipt => receipt.installments).sum(it => it.net + it.fee)
    == receipts.sum(receipt => receipt.sale.price)

  if receipts.size > 0 {
    shares_make_prices(receipts[1..])
    prove receipts[0].installments.sum(it => it.net + it.fee) == receipts[0].sale.price
  }
}

// Returns how many days the average real takes to get from the till to the bank, to the nearest
// day. It's none if nothing gets there.
pub fn average_wait(installments: [Installment]) -> Int? {
  spec banked = installments.sum(brought)
  spec waited = installments.sum(it => brought(it) * (it.payday - it.sold_on))
  claim (result is none) == (banked == 0)
  claim if result is some(days) { -banked <= 2 * (days * banked - waited) <= banked }

  deposited = installments.sum(it => it.deposited())
  if deposited == 0 { return none }
  (installments.sum(it => it.deposited() * (it.payday - it.sold_on)) + deposited / 2) / deposited
}
