import test_tabs { BrowserTab, css, wait }
import time
import ../driving {
  ask_for, brazil, clock_at, listed, noon_on, on_the_day, open_in, select_dates, shown, take_from,
}
import ../sample_advances { payroll_row, take_payroll }

with test_tabs
with Clock = noon_on("2027-01-08")

test "advances are listed newest first, and whole, whichever way to pay is shown" {
  tab = open_in(brazil)
  expect tab.is_visible("Casa Jatobá has no advances on the calendar.")
  take_payroll(tab)
  expect tab.is_focused(css("#advances"))
  ask_for(tab, "110,000", "2027-01-20")
  take_from(tab, "need")
  tab.type("Monthly rate", "500")
  tab.type("Payments", "pix")
  expect listed(tab)
    == ["Jan 8, 2027 | Jan 11, 2027 | 2.00% | 90 | R$ 133.54 | R$ 10,092.32 | Undo", payroll_row]

  tab.click(css(".advances tbody tr:first-child .link"))
  expect shown(tab, ".ledger > header h2") == ["Deposits of Mon, Jan 11, 2027"]
  tab.double_click(css(".advances tbody tr:first-child button", text: "Undo"))
  expect listed(tab) == [payroll_row] and tab.is_focused(css("#advances"))
}

fn everything(tab: BrowserTab) -> List<Text> { shown(tab, ".stage, .panel") }

test "after an undo, every figure is as it was" {
  tab = open_in(brazil)
  before = everything(tab)
  take_from(tab, "early")
  expect everything(tab) != before
  tab.type("Monthly rate", "500")
  tab.click("Undo")
  tab.type("Monthly rate", "200")
  expect everything(tab) == before
}

test "a refund shrinks an advance until it arrives, and from that day it's final" {
  set_time_limit(120s)
  with Clock = clock_at("2027-01-08T23:59:00-03:00") {
    tab = open_in(brazil)
    take_payroll(tab)
    shrunk = "Jan 8, 2027 | Jan 11, 2027 | 2.00% | 305 | R$ 374.99 | R$ 40,146.95"
    for (passing, action) in [(2m, "Undo"), (47h + 58m, "Undo"), (2m, "Final")] {
      wait(passing)
      expect listed(tab) == ["{shrunk} | {action}"]
    }

    expect shown(tab, ".today") == ["Today, Jan 11"]
  }
}

test "paid on the day, it shrinks and can be undone until it arrives, and then its deposit stays put" {
  set_time_limit(120s)
  tab = open_in(brazil)
  tab.click(on_the_day)
  take_payroll(tab)
  tab.click(css(".advances .link"))
  shrunk = "Jan 8, 2027 | Jan 20, 2027 | 2.00% | 300 | R$ 130.27 | R$ 40,097.85"
  for (days, today, action) in [
    (1, "Jan 9", "Undo"), (10, "Jan 19", "Undo"), (1, "Jan 20", "Final"), (2, "Jan 22", "Final"),
  ] {
    wait(24h * days)
    expect shown(tab, ".today") == ["Today, {today}"] and listed(tab) == ["{shrunk} | {action}"]
    if action == "Final" {
      expect shown(tab, ".breakdown .total dd") == ["R$ 45,925.22"]
    }
  }
}

test "an advance that a refund has emptied is still listed, and leaves no hole" {
  set_time_limit(120s)
  tab = open_in(brazil)
  tab.type("Payments", "credit_long")
  select_dates(tab, "sales", "2026-10-27", "2026-10-27")
  take_from(tab, "early")
  terms = "Jan 8, 2027 | Jan 11, 2027 | 2.00%"
  expect listed(tab) == ["{terms} | 10 | R$ 155.92 | R$ 1,407.36 | Undo"]
  expect tab.count(css(".bars .hole")) == 10

  // They're all of one sale, which is refunded on January 9.
  for (passing, today, action) in [(24h, "Jan 9", "Undo"), (48h, "Jan 11", "Final")] {
    wait(passing)
    expect shown(tab, ".today") == ["Today, {today}"]
    expect listed(tab) == ["{terms} | 0 | R$ 0.00 | R$ 0.00 | {action}"]
    expect tab.count(css(".hole")) == 0
  }
}

test "older advances are on a second page, and a new one turns back to the first" {
  set_time_limit(120s)
  tab = open_in(brazil)
  for month in time.month_names[1..] {
    tab.click("Deposits of {month} 2027")
    take_from(tab, "early")
  }

  tab.click(css(`.advances [aria-label="Next page"]`))
  expect listed(tab).size == 1
  tab.click("Next 30 days")
  take_from(tab, "early")
  expect listed(tab).size == 10
}
