// Where the selection's money goes, and what each way to pay costs.
import ../books
import ../brush
import ../rules/sale { Tariff }
import ../rules/selection { advanced_from }
import ../rules/totals { Totals }
import ../words { money, percent }

pub view Breakdown() {
  live totals = brush.totals
  live is_sales = brush.selection.side is :sales

  <section class="panel breakdown">
    <h2>"Where the money goes"</h2>
    <div class="meter" aria-hidden="true">
      <i class="paid" style.flex-grow={@totals.paid}></i>
      <i class="upcoming" style.flex-grow={@totals.upcoming}></i>
      if @is_sales {
        <i class="canceled" style.flex-grow={@totals.canceled}></i>
      }
      if @totals.cost > 0 {
        <i class="advance-cost" style.flex-grow={@totals.cost}></i>
      }
      <i class="fees" style.flex-grow={@totals.fees}></i>
    </div>
    <dl class="sums">
      <div>
        <dt>
          if @is_sales { "Sold for" } else { "Installments before fees" }
        </dt>
        <dd>{money(@totals.gross)}</dd>
      </div>
      <div><dt><i class="swatch fees"></i>"Fees"</dt><dd>{words.deduction(@totals.fees)}</dd></div>
      if @is_sales {
        <div>
          <dt><i class="swatch canceled"></i>"Canceled by refunds"</dt>
          <dd>{words.deduction(@totals.canceled)}</dd>
        </div>
      }
      if @totals.cost > 0 {
        <div>
          <dt><i class="swatch advance-cost"></i>"Cost of advances"</dt>
          <dd>{words.deduction(@totals.cost)}</dd>
        </div>
      }
      <div class="total"><dt>"Reaches the bank"</dt><dd>{money(@totals.deposited())}</dd></div>
      <div><dt><i class="swatch paid"></i>"Already paid"</dt><dd>{money(@totals.paid)}</dd></div>
      <div>
        <dt><i class="swatch upcoming"></i>"Still to come"</dt><dd>{money(@totals.upcoming)}</dd>
      </div>
    </dl>
    if not @is_sales { <CanceledNote/><AdvancedNote/> }
    if @totals.returned > 0 {
      <p class="aside">
        "The shop has since returned {money(@totals.returned)} of what was paid to refunded customers."
      </p>
    }
  </section>
}

// What refunds canceled is in no deposit, so it's told apart from the sums.
view CanceledNote() {
  live lost = Totals.of(brush.picked.filter(it => it.status(books.today) is :canceled), books.today)

  if @lost.gross > 0 {
    <p class="aside canceled-note">
      "Refunds canceled {money(@lost.canceled)} that would have landed then. "
      "The fees on it, {money(@lost.fees)}, count with their sales."
    </p>
  }
}

view AdvancedNote() {
  live amount = advanced_from(brush.selection.span, books.shown_advanced_installments)

  if @amount > 0 {
    <p class="aside advanced-note">
      "{money(@amount)} was advanced from these days, before its cost."
    </p>
  }
}

pub view Fees() {
  <section class="panel fee-list">
    <header>
      <h2>"Fees"</h2>
      if brush.totals.gross > 0 {
        <p>"{percent(basis_points_of(brush.totals))} on average"</p>
      }
    </header>
    <ul>
      for tariff in Tariff.all { <TariffRow tariff={tariff}/> }
    </ul>
  </section>
}

fn basis_points_of(totals: Totals) -> Int {
  (totals.fees * 10_000 + totals.gross / 2) / totals.gross
}

view TariffRow(tariff: Tariff) {
  live totals = Totals.of(brush.links.filter(it => it.tariff == tariff), books.today)
  live price = if tariff.flat_fee > 0 {
    "{money(tariff.flat_fee)} each"
  } else {
    percent(tariff.basis_points)
  }

  <li class.unused={@totals.gross == 0}>
    <span>{tariff.label} " " <small>{@price}</small></span>
    <span class="charged">
      {money(@totals.fees)} " " <small>"on {money(@totals.gross)}"</small>
    </span>
    <i style.width="{100.0 * F64(@totals.fees) / F64(max(brush.totals.fees, 1))}%"></i>
  </li>
}
