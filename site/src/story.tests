import test_tabs { BrowserTab }
import time { Date }
import ./by_hand { next_open_day }
import ./driving { brazil, none_yet, noon_on, open_in, select_dates, shown, take_from }
import ./rules/calendar { day_of }
import ./rules/examples { all_installments, refunded_desk }
import ./rules/selection { Side, bringing_money }

fn story_of_examples(selection: Selection, only: Tariff?, today: Day) -> Text {
  picked = selection.pick(all_installments())
  story(selection, picked, bringing_money(picked), only, today).replace("\u{a0}", " ")
}

fn told(side: Side, first: Day, last: Day) -> Text {
  story_of_examples(Selection { side, span: Span { first, last } }, none, day_of(2027, 1, 8))
}

test "sales are followed to their deposits" {
  expect told(:sales, day_of(2026, 11, 1), day_of(2026, 11, 30))
    == "2 sales worth R$ 1,600.00, paid out as R$ 1,158.12 in 4 deposits between Dec 10, 2026 and Feb 10, 2027."
  expect told(:sales, day_of(2027, 1, 8), day_of(2027, 1, 8))
    == "1 sale worth R$ 100.00, paid out as R$ 98.51 in 1 deposit on Jan 11, 2027."
}

test "a deposit is traced to its sales, leaving out the one that was refunded" {
  expect told(:deposits, day_of(2027, 1, 11), day_of(2027, 1, 11))
    == "R$ 420.21 in 1 deposit, from 2 sales made between Nov 10, 2026 and Jan 8, 2027. "
      + "New sales will add to it."
  expect told(:deposits, day_of(2026, 12, 10), day_of(2026, 12, 10))
    == "R$ 321.70 in 1 deposit, from 1 sale made on Nov 10, 2026."
}

test "a sale from before the calendar is told apart, if it put money in" {
  // The desk is from then too, but its refund canceled what it would have brought.
  selection = Selection { side: :deposits, span: Span.of_month(day_of(2027, 1, 1)) }
  (today, earlier) = each(
    (day_of(2027, 11, 30), ""),
    (
      day_of(2027, 12, 1),
      " 1 of the sales, which brought R$ 321.70, was made before the calendar begins.",
    ),
  )
  expect story_of_examples(selection, none, today)
    == "R$ 420.21 in 1 deposit, from 2 sales made between Nov 10, 2026 and Jan 8, 2027.{earlier}"
}

test "an empty selection says why" {
  expect told(:sales, day_of(2026, 12, 1), day_of(2026, 12, 2)) == "Nothing was sold then."
  expect told(:deposits, day_of(2027, 1, 9), day_of(2027, 1, 10))
    == "The banks are closed, so whatever falls due waits until Mon, Jan 11, 2027."
  expect told(:deposits, day_of(2027, 1, 12), day_of(2027, 1, 12)) == none_yet
  expect told(:deposits, day_of(2027, 1, 7), day_of(2027, 1, 8)) == "No money lands then."
  canceled = refunded_desk().installments[1..]
  expect story_of_sales(canceled, bringing_money(canceled)).ends_with("reached the bank.")
}

test "each holiday that closes the banks is named once" {
  expect told(:deposits, day_of(2027, 2, 6), day_of(2027, 2, 9))
    == "The banks are closed for Carnival, so whatever falls due waits until Wed, Feb 10, 2027."
  expect told(:deposits, day_of(2025, 4, 18), day_of(2025, 4, 21))
    .starts_with("The banks are closed for Good Friday and Tiradentes, so")
}

fn caption_of(tab: BrowserTab, first: Str, last: Str) -> Text {
  select_dates(tab, "deposits", first, last)
  shown(tab, ".story")[0]
}

test "empty days say that new sales can add to them, unless they're past or closed" with test_tabs {
  with Clock = noon_on("2027-01-08") {
    tab = open_in(brazil)
    tab.type("Payments", "pix")
    tab.click("Next 30 days")
    expect shown(tab, ".story") == [none_yet]
    expect caption_of(tab, "2027-01-11", "2027-01-11") == none_yet
    expect caption_of(tab, "2027-01-04", "2027-01-07") == "No money lands then."
    expect caption_of(tab, "2027-01-09", "2027-01-10").starts_with("The banks are closed")
  }
}

test "new sales aren't said to add to deposits that they're too late for" with test_tabs {
  with Clock = noon_on("2027-01-08") {
    tab = open_in(brazil)
    tab.click("Next deposit")
    expect shown(tab, ".story")[0].ends_with("New sales will add to it.")

    // A credit sale takes 30 days to bring anything.
    tab.type("Payments", "credit_long")
    expect shown(tab, ".story")[0].ends_with("and Dec 12, 2026.")

    // It's Friday, so the week's last deposit has been paid.
    tab.type("Payments", "")
    select_dates(tab, "deposits", "2027-01-04", "2027-01-10")
    expect shown(tab, ".story")[0].ends_with("and Jan 8, 2027.")
  }
}

test "days that an advance has emptied can only grow once a new sale could land" with test_tabs {
  set_time_limit(120s)
  with Clock = noon_on("2027-01-08") {
    tab = open_in(brazil)
    tab.click("All sales")
    take_from(tab, "early")
    tab.type("Payments", "credit_long")
    expect caption_of(tab, "2027-01-12", "2027-02-05") == "No money lands then."
    expect caption_of(tab, "2027-02-10", "2027-02-10") == none_yet
  }
}

type DaysIn = Int where 0 <= it < 500
type DaysAhead = Int where -5 <= it <= 40
type Length = Int where 1 <= it <= 6

// Returns the days on which the first payouts of sales after today would land, by the small print.
fn new_paydays(only: Tariff?, today: Day) -> List<Day> {
  waits = match only {
    none => [0, 1, 2, 30][..]
    some(:pix) => [0][..]
    some(:debit) => [1][..]
    some(:boleto) => [2][..]
    else => [30][..]
  }

  waits.flat_map(
    wait => List.filled_by(
      50,
      later => next_open_day(Date.from_day_number(today + later + wait)).day_number(),
    )
  )
}

test "the caption never rules out money that a new sale could bring, or holds out hope of any other" (
  days_in: DaysIn,
  ahead: DaysAhead,
  length: Length,
  only: Tariff?,
) {
  today = day_of(2026, 10, 1) + days_in
  span = Span { first: today + ahead, last: today + ahead + length - 1 }
  selection = Selection { side: :deposits, span }
  said = story_of_examples(selection, only, today)
  is_hopeful = said == none_yet or said.ends_with("New sales will add to it.")
  expect is_hopeful == new_paydays(only, today).any(day => span.has(day))
}
