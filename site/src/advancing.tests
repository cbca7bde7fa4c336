// What the rest of the page shows once an advance is taken. Each test starts on January 8, 2027.
import json
import test_tabs { BrowserTab, css, role, wait }
import ./driving {
  brazil, lines, listed, noon_on, on_the_day, open_in, open_slip, search, select_dates, shown,
  take_from,
}
import ./rules/calendar { day_of }
import ./rules/invent { invent_receipts }
import ./rules/need { Need }
import ./rules/taken { Advances }
import ./sample_advances { old_save, payroll_row, sofa_installment, store_advances, take_payroll }

with test_tabs
with Clock = noon_on("2027-01-08")

// Returns the parts of one line of a receipt's slip. The receipt has to be in the selection.
fn slip_line(tab: BrowserTab, receipt: Int, number: Int) -> List<Text> {
  open_slip(tab, receipt)
  line = shown(tab, ".slip li:nth-child({number}) > :not(.count)")
  tab.press("escape")
  search(tab, "")
  line
}

test "an advance's deposit has its cost apart from the fees, in the card and in the table" {
  tab = open_in(brazil)
  take_payroll(tab)
  tab.click("Next deposit")
  expect lines(tab, ".breakdown")[..4] == [
    "Installments before fees | R$ 62,995.00",
    "Fees | −R$ 2,244.80",
    "Cost of advances | −R$ 376.45",
    "Reaches the bank | R$ 60,373.75",
  ]
  expect shown(tab, ".story")[0].starts_with("R$ 60,373.75 in 1 deposit, from 413 sales")
  tab.click(role(:tab, "Deposits"))
  expect shown(tab, ".ledger thead th")[3..] == ["Fees", "Cost of advances", "Deposit"]
  expect shown(tab, ".ledger tbody :is(td, th)")
    == ["Mon, Jan 11, 2027", "To come", "413", "R$ 2,244.80", "R$ 376.45", "R$ 60,373.75"]

  // Where there's no cost, its line and its column go, even if the table was sorted by it.
  tab.click(css(".ledger thead button", text: "Cost of advances"))
  select_dates(tab, "deposits", "2027-02-01", "2027-02-28")
  expect lines(tab, ".breakdown")[2] == "Reaches the bank | R$ 112,006.43"
  expect shown(tab, ".ledger thead th")[3..] == ["Fees", "Deposit"]
  expect tab.count(css(".ledger tbody tr")) == 10
}

test "an advance at no rate costs nothing, and no line or column is given to its cost" {
  tab = open_in(brazil)
  tab.type("Monthly rate", "0")
  take_from(tab, "early")
  expect listed(tab) == ["Jan 8, 2027 | Jan 11, 2027 | 0.00% | 648 | R$ 0.00 | R$ 76,305.77 | Undo"]
  tab.click("Next deposit")
  expect shown(tab, ".breakdown .total dd") == ["R$ 96,377.70"]
  expect shown(tab, ".left-out .badge").has("648 already advanced")
  expect shown(tab, ".breakdown dt")
    == ["Installments before fees", "Fees", "Reaches the bank", "Already paid", "Still to come"]
  tab.click(role(:tab, "Deposits"))
  expect shown(tab, ".ledger thead th") == ["Date", "Status", "Sales", "Fees", "Deposit"]
}

test "advanced sales go by their new day and amount, whatever the rate is later" {
  tab = open_in(brazil)
  take_from(tab, "early")
  tab.type("Monthly rate", "500")
  expect lines(tab, ".breakdown") == [
    "Sold for | R$ 123,420.60",
    "Fees | −R$ 4,075.31",
    "Canceled by refunds | −R$ 4,736.58",
    "Cost of advances | −R$ 6,146.46",
    "Reaches the bank | R$ 108,462.25",
    "Already paid | R$ 38,302.94",
    "Still to come | R$ 70,159.31",
  ]
  expect shown(tab, ".caption dd") == ["34 days", "R$ 4,075.31", "R$ 70,159.31", "Not offered"]
  expect shown(tab, ".story")[0].ends_with("between Nov 24, 2026 and Jan 11, 2027.")
  expect shown(tab, ".left-out .badge")
    == ["111 already paid", "27 refunded", "648 already advanced"]
  expect slip_line(tab, 378405, 5) == [
    "Mon, Jan 11, 2027",
    "To come",
    "R$ 735.43",
    "R$ 790.78 advanced from Apr 26, 2027, at a cost of R$ 55.35",
  ]
}

test "the deposits that were advanced from shrink, and a note says by how much" {
  tab = open_in(brazil)
  select_dates(tab, "deposits", "2027-01-21", "2027-01-31")
  expect shown(tab, ".breakdown .total dd") == ["R$ 45,505.43"]
  expect tab.count(css(".advanced-note")) == 0
  take_payroll(tab)
  expect shown(tab, ".breakdown .total dd") == ["R$ 4,827.16"]
  expect shown(tab, ".advanced-note")
    == ["R$ 40,678.27 was advanced from these days, before its cost."]
  tab.type("Payments", "pix")
  expect tab.count(css(".advanced-note, .hole")) == 0
  tab.type("Payments", "")
  tab.click("Deposits of February 2027")
  expect tab.count(css(".advanced-note")) == 0
}

fn deposit_of(tab: BrowserTab, first: Str, last: Str) -> Text {
  select_dates(tab, "deposits", first, last)
  shown(tab, ".breakdown .total dd")[0]
}

test "paid on the day, the whole page goes by the arrival, and its installments are taken at once" {
  tab = open_in(brazil)
  tab.click(on_the_day)
  take_payroll(tab)
  expect deposit_of(tab, "2027-01-11", "2027-01-11") == "R$ 20,071.93"
  expect deposit_of(tab, "2027-01-20", "2027-01-20") == "R$ 45,326.67"
  expect shown(tab, ".breakdown dd")[1..3] == ["−R$ 1,798.28", "−R$ 130.79"]
  expect shown(tab, ".early dt")[0] == "27 installments, if you wait"
  expect shown(tab, ".early dd")[1] == "−R$ 30.44"
  expect shown(tab, ".left-out .badge") == ["4 refunded", "301 already advanced"]
  expect deposit_of(tab, "2027-01-21", "2027-01-31") == "R$ 5,120.98"
  expect shown(tab, ".advanced-note")
    == ["R$ 40,384.45 was advanced from these days, before its cost."]
}

// Opens the page with the payroll's advance already saved. All of a test's tabs have one clock, so
// the advance can't be taken in another.
fn open_after_payroll() -> BrowserTab {
  taken_on = day_of(2027, 1, 8)
  installments = invent_receipts(:furniture, 1, taken_on).flat_map(it => it.installments)
  plan = Need { amount: 100_000_00, by: day_of(2027, 1, 20) }.plan(installments, taken_on, 200)
  var advances = Advances()
  expect advances.add(plan.quote.offer, 200)
  tab = open_in(brazil)
  store_advances(tab, 1, json.encode(advances))
  tab
}

test "a hole is still shown after the day that its advance arrived has left the calendar" {
  (today, count) = each(("2028-01-31", 1), ("2028-02-01", 0))
  with Clock = noon_on(today) {
    tab = open_in(brazil)
    store_advances(tab, 1, old_save([sofa_installment]))
    expect listed(tab).size == count
    tab.click("Deposits of April 2027")
    expect tab.count(css(".deposits .hole")) == 1
    expect shown(tab, ".advanced-note")[0].starts_with("R$ 790.78 was advanced")
    tab.click("Deposits of February 2027")
    expect slip_line(tab, 378405, 5)[..3] == ["Mon, Jan 11, 2027", "Paid", "R$ 735.43"]
  }
}

test "a refund before an advance arrives cancels its installment on the old payday, at no cost" {
  tab = open_in(brazil)
  take_payroll(tab)
  tab.click("All sales")
  expect slip_line(tab, 375300, 3)[..3] == ["Mon, Jan 11, 2027", "To come", "R$ 154.87"]
  wait(24h)
  expect slip_line(tab, 375300, 3) == ["Mon, Jan 25, 2027", "Canceled", "R$ 156.33"]
}

test "once an advance has arrived, its deposit stays put, and a refund returns the whole net amount" {
  set_time_limit(120s)
  today = each("2027-01-11", "2027-01-22", "2027-03-01")
  with Clock = noon_on(today) {
    tab = open_after_payroll()
    if today == "2027-01-22" {
      expect lines(tab, ".breakdown")[2..5] == [
        "Canceled by refunds | −R$ 5,882.14",
        "Cost of advances | −R$ 114.48",
        "Reaches the bank | R$ 113,348.67",
      ]
      expect shown(tab, ".breakdown .aside")[0].contains("returned R$ 1,247.82 of")
      expect slip_line(tab, 378413, 2)[..3]
        == ["Mon, Jan 11, 2027", "Paid, then returned", "R$ 189.02"]
    }

    tab.click(css(".advances .link"))
    expect shown(tab, ".story")[0].starts_with("R$ 60,387.10 in 1 deposit")
    expect listed(tab)[0].ends_with("305 | R$ 374.99 | R$ 40,146.95 | Final")
  }
}

test "an advance stays taken in a page that's opened on an earlier date" {
  with Clock = noon_on("2027-01-04") {
    tab = open_after_payroll()
    expect shown(tab, ".today") == ["Today, Jan 4"]
    expect listed(tab) == [payroll_row]
    tab.click(css(".advances .link"))
    expect shown(tab, ".left-out .badge").has("306 already advanced")
  }
}
