// The rows of the two tables. A table can only search a row's fields, so those that end in `_text`
// have what the cells show.
import fields { Fields }
import time { Date }
import ../rules/calendar { Day, Span, date_of }
import ../rules/receipt { Installment, Receipt, Status }
import ../rules/selection { Selection }
import ../rules/totals { Totals }
import ../words { money }

// The tables sort and search by amounts in reais, and not by centavos.
pub type Reais = Decimal(2)

// `deposited` is just the part of the receipt that's in the selection.
pub data ReceiptRow {
  number: Int,
  reference: Text,
  item: Text,
  sold: Date,
  payment: Text,
  progress: Text,
  price: Reais,
  fee: Reais,
  deposited: Reais,
  price_text: Text,
  fee_text: Text,
  deposited_text: Text,
}

pub ReceiptRow is Fields

// Returns a row for each receipt that has one of the selection's `links`.
pub fn receipt_rows(receipts: [Receipt], links: [Installment], today: Day) -> List<ReceiptRow> {
  var deposited = Map<Int, Int>()
  for it in links { deposited.get_or_insert(it.receipt, 0) += it.deposited() }

  receipts.filter_map(receipt => {
    sale = receipt.sale
    part = try deposited.get(sale.number)
    ReceiptRow {
      number: sale.number,
      reference: "#{sale.number}",
      item: sale.item,
      sold: date_of(sale.day),
      payment: sale.payment.label(),
      progress: progress(receipt, today),
      price: Reais.units(sale.price),
      fee: Reais.units(receipt.fee),
      deposited: Reais.units(part),
      price_text: money(sale.price),
      fee_text: money(receipt.fee),
      deposited_text: money(part),
    }
  })
}

fn progress(receipt: Receipt, today: Day) -> Text {
  if receipt.sale.refunded_on is not none { return "Refunded" }
  paid = receipt.installments.count(it => it.status(today) is :paid)
  if paid == 0 { return "To come" }
  if paid == receipt.installments.size {
    "Paid"
  } else {
    "{paid} of {receipt.installments.size} paid"
  }
}

pub data DepositRow {
  date: Date,
  status: Text,
  sales: Int,
  fees: Reais,
  cost: Reais,
  amount: Reais,
  date_text: Text,
  fees_text: Text,
  cost_text: Text,
  amount_text: Text,
}

pub DepositRow is Fields

// Returns a row for each day on which some of the selection's `links` bring money.
pub fn deposit_rows(links: [Installment], today: Day) -> List<DepositRow> {
  // The rows add up to the money that lands, and to the fees and the cost of just that.
  claim result.sum(row => row.amount.units) == links.sum(it => it.deposited())
  claim result.sum(row => row.fees.units)
    == links.sum(it => if it.deposited() > 0 { it.fee } else { 0 })
  claim result.sum(row => row.cost.units)
    == links.sum(it => if it.deposited() > 0 { it.cost } else { 0 })

  var by_payday = Map<Day, List<Installment>>()
  for at, it in links {
    invariant by_payday.values().sum(day => day.sum(part => part.deposited()))
      == links[..at].sum(part => part.deposited())
    invariant by_payday.values().sum(day => day.sum(part => part.fee))
      == links[..at].sum(part => if part.deposited() > 0 { part.fee } else { 0 })
    invariant by_payday.values().sum(day => day.sum(part => part.cost))
      == links[..at].sum(part => if part.deposited() > 0 { part.cost } else { 0 })

    if it.deposited() > 0 { by_payday.get_or_insert(it.payday, []).push(it) }
  }

  by_payday.map((payday, installments) => {
    (fees, amount) = (installments.sum(it => it.fee), installments.sum(it => it.deposited()))
    cost = installments.sum(it => it.cost)
    DepositRow {
      date: date_of(payday),
      status: if payday > today { Status.upcoming.label } else { Status.paid.label },
      // An advance can bring several of a sale's installments on one day.
      sales: Set.of(installments.map(it => it.receipt)).size,
      fees: Reais.units(fees),
      cost: Reais.units(cost),
      amount: Reais.units(amount),
      date_text: words.long_date(payday),
      fees_text: money(fees),
      cost_text: money(cost),
      amount_text: money(amount),
    }
  })
}

// For any deposits, the totals that the caption and the cards show are what the rows add up to.
pub proof fn totals_match_rows(span: Span, installments: [Installment], today: Day) {
  claim if Selection { side: :deposits, span }.links(installments) returns links
      and Totals.of(links, today) returns totals
      and deposit_rows(links, today) returns rows {
    totals.fees == rows.sum(row => row.fees.units)
      and totals.cost == rows.sum(row => row.cost.units)
      and totals.deposited() == rows.sum(row => row.amount.units)
      and totals.canceled == 0
  }
}
