// A merchant checks each deposit against the bank's statement, so it has one amount and one fee,
// and they stay put.
import test_tabs { BrowserTab, role, wait }
import ./driving { brazil, clock_at, noon_on, open_in, select_dates, shown }

with test_tabs

fn expect_deposits(tab: BrowserTab, amount: Str, sales: Int) {
  story = shown(tab, ".story")[0]
  expect story.starts_with("R$ {amount} in ") and story.contains(" from {sales} sales ")
  expect shown(tab, ".breakdown .total dd") == ["R$ {amount}"]
  expect tab.is_visible("1–10 of {sales}")
}

fn expect_earlier(tab: BrowserTab, sales: Int, amount: Str) {
  story = shown(tab, ".story")[0]
  expect story.contains("before the calendar") == (sales > 0)
  if sales > 0 {
    expect story.ends_with(
      ". {sales} of the sales, which brought R$ {amount}, were made before the calendar begins."
    )
  }
}

test "March 2026's deposits are the same after January 2026 has left the calendar" {
  (today, earlier, brought) = each(("2027-01-31", 0, ""), ("2027-02-01", 88, "20,804.21"))
  with Clock = noon_on(today) {
    tab = open_in(brazil)
    select_dates(tab, "deposits", "2026-03-01", "2026-03-31")
    expect_deposits(tab, "68,134.61", 195)
    expect_earlier(tab, earlier, brought)
  }
}

test "March 2026's deposits don't shrink in a page that's left open over that midnight" {
  with Clock = clock_at("2027-01-31T23:59:00-03:00") {
    tab = open_in(brazil)
    select_dates(tab, "deposits", "2026-03-01", "2026-03-31")
    expect_deposits(tab, "68,134.61", 195)
    wait(2m)
    expect shown(tab, ".today") == ["Today, Feb 1"]
    expect_deposits(tab, "68,134.61", 195)
    expect_earlier(tab, 88, "20,804.21")
  }
}

test "April 2026's deposits are the same until the last month that shows them" {
  set_time_limit(120s)
  today = each("2027-01-31", "2027-03-31", "2027-04-01")
  with Clock = noon_on(today) {
    tab = open_in(brazil)
    select_dates(tab, "deposits", "2026-04-01", "2026-04-30")
    expect_deposits(tab, "89,351.32", 287)
    if today == "2027-04-01" { expect_earlier(tab, 259, "48,920.88") }
  }
}

test "the boutique's deposits of January 2028 are the same when the year turns" {
  set_time_limit(120s)
  (today, earlier, brought) =
    each(("2028-12-31", 316, "25,118.61"), ("2029-01-01", 494, "49,627.99"))
  with Clock = noon_on(today) {
    tab = open_in(brazil)
    tab.click("Boutique")
    select_dates(tab, "deposits", "2028-01-01", "2028-01-31")
    expect_deposits(tab, "67,769.24", 561)
    expect_earlier(tab, earlier, brought)
  }
}

test "the next deposit has the same fees in the caption, the cards and the table" {
  with Clock = noon_on("2027-01-08") {
    tab = open_in(brazil)
    tab.click("Next deposit")
    tab.click(role(:tab, "Deposits"))
    expect shown(tab, "tbody :is(td, th)")[3..] == ["R$ 635.85", "R$ 20,071.93"]
    expect shown(tab, ".caption dd")[1] == "R$ 635.85"
    expect shown(tab, ".breakdown dd")[..3] == ["R$ 20,707.78", "−R$ 635.85", "R$ 20,071.93"]
    expect shown(tab, ".charged").last() == "R$ 387.72 on R$ 9,716.00"
    expect shown(tab, ".fee-list header p") == ["3.07% on average"]
    expect shown(tab, ".left-out .badge") == ["1 refunded", "107 due on the next business day"]
  }
}
