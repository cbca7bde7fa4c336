// How a sale is expanded into dated payouts.
import ./advance { discount }
import ./calendar { Day, first_business_day, is_business_day }
import ./sale { Centavos, InstallmentCount, Sale, Tariff }
import ./taken { Advances }
import ./terms {
  is_canceled, is_paid, is_returned, is_to_come, promised_cost, promised_due_day, promised_fee,
  promised_installments, promised_share,
}

// One payout of one sale. `net` is what the shop is owed, and `fee` is its share of the sale's fee.
// It falls `due` by the tariff, and is `scheduled` for the first business day from then. That's its
// `payday`, the one day on which it lands, unless an advance brings it sooner at a `cost`.
pub type Installment {
  pub readonly receipt: Int,
  pub readonly number: Int,
  pub readonly tariff: Tariff,
  pub readonly sold_on: Day,
  pub readonly refunded_on: Day?,
  pub readonly due: Day,
  pub readonly scheduled: Day,
  pub readonly payday: Day,
  pub readonly net: Centavos,
  pub readonly fee: Centavos,
  pub readonly cost: Centavos,
}
  // Payouts never land on a nonbusiness day, or are scheduled before they're due.
  claim is_business_day(@payday) and is_business_day(@scheduled)
  claim @sold_on <= @due <= @scheduled
  // Nor is one held past a day on which the banks were open.
  claim every skipped in @due..@scheduled { not is_business_day(skipped) }
  claim @sold_on <= @payday <= @scheduled
  // The shop only pays for money that it gets early, and never more than that money.
  claim @cost <= @net
  claim if @payday == @scheduled { @cost == 0 }
  claim if @refunded_on is some(refund_day) and refund_day < @payday { @payday == @scheduled }

pub type Receipt {
  pub readonly sale: Sale,
  pub readonly fee: Centavos,
  pub readonly installments: List<Installment>,
}
  // The installments add up to the net amount, and their fees to the fee, to the centavo.
  claim @installments.sum(it => it.net) == @sale.price - @fee
  claim @installments.sum(it => it.fee) == @fee
  // The fee and the number of installments are the ones that the shop was promised.
  claim @fee == promised_fee(@sale.price, @sale.payment)
  claim @installments.size == promised_installments(@sale.payment)
  // They're numbered from 1, and each is due on the day that the small print gives.
  claim every at, it in @installments {
    it.number == at + 1
      and it.tariff == @sale.payment.tariff()
      and it.due == promised_due_day(@sale.payment, @sale.day, at + 1)
  }
  // No installment loses track of its sale, or of that sale's refund.
  claim every it in @installments {
    it.receipt == @sale.number and it.sold_on == @sale.day and it.refunded_on == @sale.refunded_on
  }

pub fn Receipt.new(take sale: Sale) -> Receipt {
  claim result.sale == sale and result.fee == sale.fee()

  // None is advanced.
  claim every it in result.installments { it.payday == it.scheduled }

  // The installments are as equal as whole centavos allow.
  claim every a in result.installments {
    every b in result.installments { a.net - b.net <= 1 and a.fee - b.fee <= 1 }
  }

  // An installment never lands before an earlier one, and the odd centavos go to the earliest.
  claim every at in 1..result.installments.size {
    result.installments[at - 1].payday <= result.installments[at].payday
      and result.installments[at - 1].net >= result.installments[at].net
      and result.installments[at - 1].fee >= result.installments[at].fee
  }

  // So the price and the way to pay settle each share, and a refund doesn't change it.
  claim every at, it in result.installments {
    it.net == promised_share(sale.price - result.fee, result.installments.size, at + 1)
      and it.fee == promised_share(result.fee, result.installments.size, at + 1)
  }

  (fee, count, tariff) = (sale.fee(), sale.payment.installment_count(), sale.payment.tariff())
  nets = split(sale.price - fee, count)
  fees = split(fee, count)
  var installments = List<Installment>()
  for at in 0..count {
    due = sale.day + tariff.wait * (at + 1)
    scheduled = first_business_day(due)
    installments.push(Installment {
      receipt: sale.number,
      number: at + 1,
      tariff,
      sold_on: sale.day,
      refunded_on: sale.refunded_on,
      due,
      scheduled,
      payday: scheduled,
      net: nets[at],
      fee: fees[at],
      cost: 0,
    })
  }

  Receipt { sale, fee, installments }
}

// Returns the receipt as it stands with just these advances taken.
pub fn Receipt.under(self, advances: Advances) -> Receipt {
  claim result.sale == @sale
  claim result.installments == @installments.map(it => it.under(advances))

  Receipt { ..self, installments: @installments.map(it => it.under(advances)) }
}

pub fn Installment.under(self, advances: Advances) -> Installment {
  // Only the payday and the cost can change.
  claim result.receipt == @receipt and result.number == @number and result.tariff == @tariff
  claim result.sold_on == @sold_on and result.refunded_on == @refunded_on
  claim result.due == @due and result.scheduled == @scheduled
  claim result.net == @net and result.fee == @fee

  // It lands when its advance arrives, unless its sale was refunded before that day.
  claim if advances.holding(self) is some(advance)
      and @sold_on <= advance.arrives_on < @scheduled
      and (@refunded_on else advance.arrives_on) >= advance.arrives_on {
    result.payday == advance.arrives_on
      and result.cost == promised_cost(@net, advance.rate, @scheduled - advance.arrives_on)
  } else {
    result.payday == @scheduled and result.cost == 0
  }

  if advances.holding(self) is some(advance) and @can_land_early_on(advance.arrives_on) {
    cost = discount(@net, @scheduled - advance.arrives_on, advance.rate)
    return Installment { ..self, payday: advance.arrives_on, cost }
  }

  Installment { ..self, payday: @scheduled, cost: 0 }
}

fn Installment.can_land_early_on(self, day: Day) -> Bool {
  is_refunded_first = @refunded_on is some(refund_day) and refund_day < day
  @sold_on <= day < @scheduled and not is_refunded_first
}

pub fn Installment.is_advanced(self) -> Bool { @payday < @scheduled }

pub fn Receipt.net(self) -> Centavos {
  claim result == @installments.sum(it => it.net)

  @sale.price - @fee
}

// The odd centavos go one each to the earliest shares.
fn split(amount: Centavos, count: InstallmentCount) -> List<Centavos> {
  claim result.size == count and result.sum() == amount
  claim every share in result { amount / count <= share <= amount / count + 1 }
  claim every at in 1..result.size { result[at - 1] >= result[at] }
  claim every at, share in result { share == promised_share(amount, count, at + 1) }

  var shares = List<Centavos>()
  for at in 0..count {
    shares.push(amount / count + if at < amount % count { 1 } else { 0 })
  }

  shares
}

// A refund cancels the installments that hadn't been paid yet. Those that had stay in their
// deposits, and the shop returns that money to the customer from its own account.
pub table Status | label: Str {
  paid           | "Paid"
  upcoming       | "To come"
  canceled       | "Canceled"
  returned       | "Paid, then returned"
}

// Deposits arrive in the morning, so today's has been paid, and so has one on the day of a refund.
pub fn Installment.status(self, today: Day) -> Status {
  claim match result {
    :paid => is_paid(self, today)
    :upcoming => is_to_come(self, today)
    :canceled => is_canceled(self)
    :returned => is_returned(self)
  }

  if @refunded_on is some(refund_day) {
    return if @payday > refund_day { :canceled } else { :returned }
  }

  if @payday > today { :upcoming } else { :paid }
}

// This is what reaches the bank on the payday.
pub fn Installment.deposited(self) -> Centavos {
  if @refunded_on is some(refund_day) and @payday > refund_day { 0 } else { @net - @cost }
}

// This is the installment's share of the price.
pub fn Installment.gross(self) -> Centavos { @net + @fee }
