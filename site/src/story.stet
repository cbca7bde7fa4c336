// Says in a sentence what a selection comes to.
import ./rules/calendar { Day, Span, first_business_day, holiday }
import ./rules/extent { extent }
import ./rules/outlook { can_new_sale_land }
import ./rules/receipt { Installment }
import ./rules/sale { Tariff }
import ./rules/selection { Selection }
import ./words { money }

// `landing` has those of the `picked` installments that bring money. `only` is the one way to pay
// that the page is narrowed to, if it is.
pub fn story(
  selection: Selection,
  picked: [Installment],
  landing: [Installment],
  only: Tariff?,
  today: Day,
) -> Text {
  match selection.side {
    :sales => story_of_sales(picked, landing)
    :deposits => story_of_deposits(selection.span, landing, only, today)
  }
}

fn story_of_sales(picked: [Installment], landing: [Installment]) -> Text {
  if picked.is_empty() { return "Nothing was sold then." }
  sales = "{sale_count(picked)} worth {money(picked.sum(it => it.gross()))}"
  if landing.is_empty() {
    return "{sales}, refunded before any of it reached the bank."
  }

  paydays = Set.of(landing.map(it => it.payday))
  "{sales}, paid out as {money(landing.sum(it => it.deposited()))} "
    + "in {paydays.size.with_noun("deposit", "deposits")} {period(landing.map(it => it.payday))}."
}

fn story_of_deposits(span: Span, landing: [Installment], only: Tariff?, today: Day) -> Text {
  reopening = first_business_day(span.first)
  if reopening > span.last {
    return "The banks are closed{for_holidays(span)}, "
      + "so whatever falls due waits until {words.long_date(reopening)}."
  }

  can_grow =
    Tariff.all.any(it => (only is none or only == it) and can_new_sale_land(span, it, today))
  if landing.is_empty() {
    if not can_grow { return "No money lands then." }
    return "No money lands then from the sales made so far, but new sales can add some."
  }

  paydays = Set.of(landing.map(it => it.payday))
  outlook = if can_grow { " New sales will add to it." } else { "" }
  "{money(landing.sum(it => it.deposited()))} "
    + "in {paydays.size.with_noun("deposit", "deposits")}, "
    + "from {sale_count(landing)} made {period(landing.map(it => it.sold_on))}."
    + earlier_sales(landing, today)
    + outlook
}

fn earlier_sales(landing: [Installment], today: Day) -> Text {
  first = extent(:sales, today).first
  earlier = landing.filter(it => it.sold_on < first)
  if earlier.is_empty() { return "" }
  count = Set.of(earlier.map(it => it.receipt)).size
  " {count.with_commas()} of the sales, which brought {money(earlier.sum(it => it.deposited()))}, "
    + "{if count == 1 { "was" } else { "were" }} made before the calendar begins."
}

// A square's tip names its holiday too, but only a pointer can reach that.
fn for_holidays(span: Span) -> Text {
  var names = Set<Text>()
  for day in span.first..=span.last {
    if holiday(day) is some(name) { names.add(name) }
  }

  if names.is_empty() { "" } else { " for {names.keys().join(" and ")}" }
}

fn sale_count(installments: [Installment]) -> Text {
  Set.of(installments.map(it => it.receipt)).size.with_noun("sale", "sales")
}

fn period(days: [Day]) -> Text {
  (some(first), some(last)) = (days.min(), days.max()) else panic("there's at least one day")
  if first == last { return "on {words.date(first)}" }
  "between {words.date(first)} and {words.date(last)}"
}
