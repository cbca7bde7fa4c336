// One receipt in full, drawn as the paper slip that a card machine prints.
import widgets/dialog
import ../books
import ../brush
import ../rules/advance { MonthlyRate, Offer }
import ../rules/calendar { Day, holiday }
import ../rules/extent { extent }
import ../rules/receipt { Installment, Receipt }
import ../rules/selection { Selection, Side }
import ../words { money }

pub view Slip(receipt: Receipt, on.close) {
  live sale = receipt.sale

  fn go_to(side: Side, day: Day) {
    brush.choose(Selection.of_day(side, day))
    on.close()
    Window.scroll_into_view("calendars")
  }

  <dialog.Dialog class="slip" aria-label="Receipt {@sale.number}" on.close={on.close()}>
    <header>
      <h2 tabindex="-1" autofocus>{books.shop.title}</h2>
      <p>"Receipt #{@sale.number} · {@sale.payment.label()}"</p>
      <DayLink side={:sales} day={@sale.day} on.pick={go_to(:sales, @sale.day)}>
        "Sold on {words.long_date(@sale.day)}"
      </DayLink>
    </header>
    <dl class="sums">
      <div><dt>{@sale.item}</dt><dd>{money(@sale.price)}</dd></div>
      <div><dt>"Fee"</dt><dd>{words.deduction(receipt.fee)}</dd></div>
      <div class="total"><dt>"Net"</dt><dd>{money(receipt.net())}</dd></div>
    </dl>
    <ol>
      for installment in receipt.installments key installment.number {
        <Line installment={installment} on.pick={go_to(:deposits, installment.payday)}/>
      }
    </ol>
    <p class="verdict">{verdict(receipt, books.today, books.rate)}</p>
    <button on.click={on.close()}>"Close"</button>
  </dialog.Dialog>
}

view Line(installment: Installment, on.pick) {
  live status = installment.status(books.today)

  <li class="is-{@status.name}">
    <span class="count">"{installment.number}"</span>
    <DayLink side={:deposits} day={installment.payday} on.pick={on.pick()}>
      {words.long_date(installment.payday)}
    </DayLink>
    <span class="status-word">{@status.label}</span>
    <span class="net">{money(installment.net - installment.cost)}</span>
    if installment.is_advanced() {
      <small class="advanced">
        "{money(installment.net)} advanced from {words.date(installment.scheduled)}, "
        "at a cost of {money(installment.cost)}"
      </small>
    } else if installment.due != installment.payday {
      <small>
        "Moved from {words.month_and_day(installment.due)}, {holiday(installment.due) else "a weekend"}"
      </small>
    }
  </li>
}

// A day that's off its calendar can't be selected, so it's plain text.
view DayLink(side: Side, day: Day, children: view(), on.pick) {
  if extent(side, books.today).has(day) {
    <button class="link" on.click={on.pick()}>children()</button>
  } else {
    <span class="off-calendar">children()</span>
  }
}

fn verdict(receipt: Receipt, today: Day, rate: MonthlyRate) -> Text {
  if receipt.sale.refunded_on is some(day) {
    return "Refunded on {words.date(day)}, so none of it can be paid early."
  }

  offer = Offer(receipt.installments, today)
  if offer.installments.is_empty() { return "There's nothing left to pay early." }
  "Getting {money(offer.face_value())} of it early would cost {money(offer.cost(rate))}, "
    + "at {words.percent(rate)} a month."
}
