// A quote's figures, for both cards and for the confirmation.
import ../rules/advance { Offer }
import ../rules/calendar { date_of, soonest_arrival }
import ../rules/quote { Quote }
import ../words { money }

// An advance can be put off for a year, and then its month and day alone would mislead.
fn arrival(offer: Offer) -> Text {
  (soonest, day) = (soonest_arrival(offer.today), offer.arrives_on)
  if date_of(day).year == date_of(soonest).year {
    words.month_and_day(day)
  } else {
    words.date(day)
  }
}

// The brief form leaves out the rate and the last payday, for a card that has a slider and a chart.
pub view Figures(quote: Quote, is_brief: Bool = false) {
  offer = quote.offer

  <dl class="sums">
    <div>
      <dt>"{offer.installments.size.with_noun("installment", "installments")}, if you wait"</dt>
      <dd>{money(offer.face_value())}</dd>
    </div>
    if not is_brief and offer.installments.map(it => it.payday).max() is some(last) {
      <div><dt>"The last would land on"</dt><dd>{words.date(last)}</dd></div>
    }
    <div>
      <dt>
        if is_brief {
          "Cost of not waiting"
        } else {
          "Cost, at {words.percent(quote.rate)} a month"
        }
      </dt>
      <dd class="cost">{words.deduction(offer.cost(quote.rate))}</dd>
    </div>
    <div class="total">
      <dt>"You'd get on {arrival(offer)}"</dt>
      <dd>{money(offer.proceeds(quote.rate))}</dd>
    </div>
    if quote.missing > 0 {
      <div><dt>"Still missing"</dt><dd class="cost">{money(quote.missing)}</dd></div>
    }
  </dl>
}
