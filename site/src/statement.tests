// A merchant checks each deposit against the bank's statement, so it has one amount and one fee,
// and they stay put.
import random
import test_tabs { BrowserTab, open_tab, role, wait }
import time { Date }
import ./by_hand { on, reais }
import ./driving { brazil, clock_at, noon_on, open_in, select_dates, shown }

with test_tabs

fn expect_deposits(tab: BrowserTab, amount: Str, sales: Int, fees: Str) {
  story = shown(tab, ".story")[0]
  expect story.starts_with("R$ {amount} in ") and story.contains(" from {sales} sales ")
  expect shown(tab, ".breakdown .total dd") == ["R$ {amount}"]
  expect shown(tab, ".caption dd")[1] == "R$ {fees}"
    and shown(tab, ".breakdown dd")[1] == "−R$ {fees}"
  expect tab.is_visible("1–10 of {sales}")
}

fn expect_earlier(tab: BrowserTab, sales: Int, amount: Str) {
  story = shown(tab, ".story")[0]
  expect story.contains("before the calendar") == (sales > 0)
  if sales > 0 {
    expect story.ends_with(
      ". {sales} of the sales, which brought R$ {amount}, were made before the calendar begins."
    )
  }
}

test "March 2026's deposits are the same after January 2026 has left the calendar" {
  (today, earlier, brought) = each(("2027-01-31", 0, ""), ("2027-02-01", 88, "20,804.21"))
  with Clock = noon_on(today) {
    tab = open_in(brazil)
    select_dates(tab, "deposits", "2026-03-01", "2026-03-31")
    expect_deposits(tab, "68,134.61", 195, "1,677.72")
    expect_earlier(tab, earlier, brought)
  }
}

test "March 2026's deposits don't shrink in a page that's left open over that midnight" {
  with Clock = clock_at("2027-01-31T23:59:00-03:00") {
    tab = open_in(brazil)
    select_dates(tab, "deposits", "2026-03-01", "2026-03-31")
    expect_deposits(tab, "68,134.61", 195, "1,677.72")
    wait(2m)
    expect shown(tab, ".today") == ["Today, Feb 1"]
    expect_deposits(tab, "68,134.61", 195, "1,677.72")
    expect_earlier(tab, 88, "20,804.21")
  }
}

test "April 2026's deposits are the same until the last month that shows them" {
  set_time_limit(120s)
  today = each("2027-01-31", "2027-03-31", "2027-04-01")
  with Clock = noon_on(today) {
    tab = open_in(brazil)
    select_dates(tab, "deposits", "2026-04-01", "2026-04-30")
    expect_deposits(tab, "89,351.32", 287, "2,239.10")
    if today == "2027-04-01" { expect_earlier(tab, 259, "48,920.88") }
  }
}

test "the boutique's deposits of January 2028 are the same when the year turns" {
  set_time_limit(120s)
  (today, earlier, brought) =
    each(("2028-12-31", 316, "25,118.61"), ("2029-01-01", 494, "49,627.99"))
  with Clock = noon_on(today) {
    tab = open_in(brazil)
    tab.click("Boutique")
    select_dates(tab, "deposits", "2028-01-01", "2028-01-31")
    expect_deposits(tab, "67,769.24", 561, "1,950.82")
    expect_earlier(tab, earlier, brought)
  }
}

test "the next deposit has the same fees in the caption, the cards and the table" {
  with Clock = noon_on("2027-01-08") {
    tab = open_in(brazil)
    tab.click("Next deposit")
    tab.click(role(:tab, "Deposits"))
    expect shown(tab, "tbody :is(td, th)")[3..] == ["R$ 635.85", "R$ 20,071.93"]
    expect shown(tab, ".caption dd")[1] == "R$ 635.85"
    expect shown(tab, ".breakdown dd")[..3] == ["R$ 20,707.78", "−R$ 635.85", "R$ 20,071.93"]
    expect shown(tab, ".canceled-note") == [
      "Refunds canceled R$ 108.08 that would have landed then. The fees on it, R$ 4.49, count with their sales.",
    ]
    expect shown(tab, ".charged").last() == "R$ 387.72 on R$ 9,716.00"
    expect shown(tab, ".fee-list header p") == ["3.07% on average"]
    expect shown(tab, ".left-out .badge") == ["1 refunded", "107 due on the next business day"]
  }
}

test "a selection of sales still has the fees on what refunds canceled" {
  with Clock = noon_on("2027-01-08") {
    tab = open_in(brazil)
    tab.click("Black Friday week")
    expect shown(tab, ".breakdown dd")[..3] == ["R$ 123,420.60", "−R$ 4,075.31", "−R$ 4,736.58"]
    expect shown(tab, ".caption dd")[1] == "R$ 4,075.31"
  }
}

// Reads the first amount in a text.
fn centavos(text: Str) -> Int {
  amount = text.cut_text("R$ ").1 else panic("there's no amount in {text}")
  amount.cut(' ').0.replace(",", "").replace(".", "").to_int() else panic("that's a number")
}

// Returns the status, the fees and the amount of each row of the table of deposits, on all its
// pages.
fn deposit_rows(tab: BrowserTab) -> List<(Text, Int, Int)> {
  var rows = List<(Text, Int, Int)>()
  while not tab.is_visible("There are no deposits in this selection.") {
    for cells in shown(tab, "tbody :is(td, th)").chunks(5) {
      rows.push((cells[1], centavos(cells[3]), centavos(cells[4])))
    }

    if not tab.is_visible("Next page") or tab.is_disabled("Next page") { break }
    tab.click("Next page")
  }

  rows
}

test "for any deposits, the caption and the cards have the fees and the money of the table's rows" {
  set_time_limit(120s)
  (shop, only) = each(("Furniture", ""), ("Boutique", "credit_short"), ("Bakery", ""))
  tab = open_tab("/")
  tab.click(shop)
  tab.type("Payments", only)
  tab.click(role(:tab, "Deposits"))
  var rng = random.new(1)
  for _ in 0..15 {
    first = on("2026-03-01").day_number() + rng.below(690)
    last = first + rng.below(40)
    select_dates(tab, "deposits", "{Date.from_day_number(first)}", "{Date.from_day_number(last)}")
    rows = deposit_rows(tab)
    (fees, amount) = (rows.sum(row => row.1), rows.sum(row => row.2))
    to_come = rows.filter(row => row.0 == "To come").sum(row => row.2)

    expect shown(tab, ".caption dd")[1..3] == [reais(fees), reais(to_come)]
    if amount > 0 { expect centavos(shown(tab, ".story")[0]) == amount }
    expect shown(tab, ".breakdown dd").map(text => centavos(text))
      == [amount + fees, fees, amount, amount - to_come, to_come]
    expect shown(tab, ".charged").sum(text => centavos(text)) == fees
    expect shown(tab, ".charged small").sum(text => centavos(text)) == amount + fees
  }
}
