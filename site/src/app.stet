import icons { Icon }
import widgets/floating
import widgets/toasts
import widgets/tooltips
import ./books
import ./brush
import ./cards/advances { Advances }
import ./cards/breakdown { Breakdown, Fees }
import ./cards/early { EarlyPayment }
import ./cards/need { NeedCash }
import ./chart/stage { Stage }
import ./ledger/ledger { Ledger }
import ./rules/sale { Tariff }
import ./rules/shops { Shop }
import ./small_print { SmallPrint }
import ./toolbar { Toolbar }

view Page() {
  // `on.keydown.escape` wouldn't hear it while Shift is held, as it is to add to a selection.
  <main class="dashboard" on.keydown={if event.key == "Escape" { brush.cancel() }}>
    <Masthead/>
    <Toolbar/>
    <Stage/>
    <div class="panels"><Breakdown/><Fees/><EarlyPayment/></div>
    <div class="advancing"><NeedCash/><Advances/></div>
    <Ledger/>
    <SmallPrint/>
    <toasts.ToastList/>
    <tooltips.Tooltips
      placement={floating.Placement { side: :top, align: :center, gap: 10 }}
      popup_class="day-tip"
      delay={120ms}
    />
  </main>
}

view Masthead() {
  <header class="masthead">
    <hgroup>
      <h1><span class="sold">"Sold today,"</span> " " <span class="banked">"paid later"</span></h1>
      <p>
        "Brazilians pay by card in monthly installments, so a shop's sales and its deposits look nothing alike."
      </p>
    </hgroup>
    <div class="row">
      <div class="segmented" role="group" aria-label="Shop">
        for shop in Shop.all {
          <button aria-pressed={shop == books.shop} on.click={books.open(shop)}>
            {shop.trade}
          </button>
        }
      </div>
      <select aria-label="Payments" value={books.only} on.change={books.show_only(value)}>
        <option value="">"All payments"</option>
        for tariff in Tariff.all { <option value={tariff.name}>"{tariff.label} only"</option> }
      </select>
      <div class="receipts">
        <button class="ghost" on.click={books.open_next_set()}>
          <Icon name={icons.dices}/>"New receipts"
        </button>
        <span class="set muted" aria-live="polite">"Set {books.set_number}"</span>
      </div>
    </div>
  </header>
}
