// An advance's figures, before it's taken.
import ../rules/advance { MonthlyRate, Offer }
import ../rules/calendar { date_of, soonest_arrival }
import ../rules/sale { Centavos }
import ../words { money }

// `missing` is how far it falls short of what was asked for.
pub data Quote { offer: Offer, rate: MonthlyRate, missing: Centavos = 0 }

// A quote can outlast midnight, if the same money would still arrive on the same day.
pub fn Quote.is_same_as(self, other: Quote) -> Bool {
  @offer.installments == other.offer.installments
    and @offer.arrives_on == other.offer.arrives_on
    and @rate == other.rate
    and @missing == other.missing
}

// An advance can be put off for a year, and then its month and day alone would mislead.
fn arrival(offer: Offer) -> Text {
  (soonest, day) = (soonest_arrival(offer.today), offer.arrives_on)
  if date_of(day).year == date_of(soonest).year {
    words.month_and_day(day)
  } else {
    words.date(day)
  }
}

pub view Figures(quote: Quote) {
  live offer = quote.offer

  <dl class="sums">
    <div>
      <dt>"{@offer.installments.size.with_noun("installment", "installments")}, if you wait"</dt>
      <dd>{money(@offer.face_value())}</dd>
    </div>
    if @offer.installments.map(it => it.payday).max() is some(last) {
      <div><dt>"The last would land on"</dt><dd>{words.date(last)}</dd></div>
    }
    <div>
      <dt>"Cost, at {words.percent(quote.rate)} a month"</dt>
      <dd class="cost">{words.deduction(@offer.cost(quote.rate))}</dd>
    </div>
    <div class="total">
      <dt>"You'd get on {arrival(@offer)}"</dt>
      <dd>{money(@offer.proceeds(quote.rate))}</dd>
    </div>
    if quote.missing > 0 {
      <div><dt>"Still missing"</dt><dd class="cost">{money(quote.missing)}</dd></div>
    }
  </dl>
}
