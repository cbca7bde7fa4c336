// The page on other days than the usual Monday, and in other time zones than UTC.
import clock { FakeClock }
import test_tabs { BrowserTab, css, role, wait }
import time { Date }
import ./by_hand { Payout, breakdown_of, cost_of, offered, on, reais, sold_between }
import ./driving { brazil, clock_at, open_in, open_largest_slip, open_slip, select_dates, shown }

with test_tabs

fn month_and_day(date: Date) -> Text { "{time.month_names[date.month - 1][..3]} {date.day}" }

// Reads back the figures that rest on the date. `arrival` is the next business day.
fn expect_date(tab: BrowserTab, today: Date, arrival: Date) {
  expect shown(tab, ".today") == ["Today, {month_and_day(today)}"]
  tab.click("All sales")
  first = on("{today.year - 1}-{today.month.zero_pad(2)}-01")
  payouts = sold_between(first, today, today: today)
  expect (tab.value("From"), tab.value("To")) == ("{first}", "{today}")

  expect shown(tab, ".breakdown dd") == breakdown_of(payouts, today)
  returned = payouts.filter(it => it.is_refunded()).sum(it => it.cash())
  expect shown(tab, ".breakdown .aside")[0].contains("returned {reais(returned)} of")

  early = offered(payouts, arrival)
  (face, cost) = (early.sum(it => it.net), cost_of(early, 200, arrival))
  expect shown(tab, ".early dd") == [reais(face), "−{reais(cost)}", reais(face - cost)]
  expect shown(tab, ".early dt").last() == "You'd get on {month_and_day(arrival)}"
  kept = payouts.filter(it => not it.is_refunded())
  expect shown(tab, ".left-out .badge") == [
    "{kept.count(it => it.lands <= today).with_commas()} already paid",
    "{payouts.size - kept.size} refunded",
    "{kept.count(it => it.lands == arrival)} due on the next business day",
  ]

  // Every payday has a square, and none of those is a closed one.
  paydays = Set.of(payouts.filter(it => it.cash() > 0).map(it => it.lands))
  expect tab.count(css(".deposits .lit")) == paydays.size
  expect tab.count(css(".lit.closed")) == 0

  // The tables draw the same line between paid and to come.
  latest = paydays.keys().filter(day => day <= today).max() else panic("something was paid")
  tab.click("Next deposit")
  expect (tab.value("From"), tab.value("To")) == ("{arrival}", "{arrival}")
  tab.type("From", "{latest}")
  tab.click("Select")
  tab.click(role(:tab, "Deposits"))
  expect shown(tab, "tbody tr > :nth-child(2)") == ["Paid", "To come"]
}

test "the page opens on a Friday, a weekend, a holiday or the edge of a month" {
  set_time_limit(120s)
  (date, arrival) = each(
    ("2027-01-08", "2027-01-11"),  // Friday
    ("2027-01-09", "2027-01-11"),  // Saturday
    ("2027-01-31", "2027-02-01"),  // Sunday, and the month's last day
    ("2027-02-05", "2027-02-10"),  // The Friday before Carnival
    ("2027-04-21", "2027-04-22"),  // Tiradentes, on a Wednesday
    ("2027-01-01", "2027-01-04"),  // New Year's Day
    ("2028-02-29", "2028-03-01"),  // A leap day, in Carnival
  )
  with Clock = clock_at("{date}T12:00:00-03:00") {
    expect_date(open_in(brazil), on(date), on(arrival))
  }
}

test "at one moment, today is the device's date, on either side of UTC's" {
  set_time_limit(120s)
  (moment, zone, date, arrival) = each(
    ("2027-03-04T23:30:00-03:00", brazil, "2027-03-04", "2027-03-05"),
    ("2027-03-04T23:30:00-03:00", "UTC", "2027-03-05", "2027-03-08"),
    ("2027-03-05T00:30:00+09:00", "Asia/Tokyo", "2027-03-05", "2027-03-08"),
  )
  with Clock = clock_at(moment) { expect_date(open_in(zone), on(date), on(arrival)) }
}

test "a page that's open in Brazil turns the month at its own midnight, and not at UTC's" {
  set_time_limit(120s)
  (date, tomorrow, arrival, next_arrival) = each(
    ("2027-03-31", "2027-04-01", "2027-04-01", "2027-04-02"),
    ("2027-12-31", "2028-01-01", "2028-01-03", "2028-01-03"),
  )
  with Clock = clock_at("{date}T20:30:00-03:00") {
    tab = open_in(brazil)
    wait(3h + 29m)
    expect_date(tab, on(date), on(arrival))
    wait(2m)
    expect_date(tab, on(tomorrow), on(next_arrival))
  }
}

test "a page that's in view has the new date just after midnight" {
  with Clock = clock_at("2027-03-04T23:59:50-03:00") {
    tab = open_in(brazil)
    wait(11s)
    expect shown(tab, ".today") == ["Today, Mar 5"]
    expect shown(tab, ".early dt").last() == "You'd get on Mar 8"
  }
}

test "whenever it was opened or come back to, the page turns the date within a second of midnight" {
  set_time_limit(120s)
  (zone, offset) = each((brazil, "-03:00"), ("Asia/Kathmandu", "+05:45"))
  (opened, is_come_back_to) = each((125s, false), (90s, true), (61500ms, false), (200s, true))
  midnight = clock_at("2027-03-05T00:00:00{offset}").ms
  with Clock = FakeClock { ms: midnight - opened.ms() } {
    tab = open_in(zone)
    wait(17s)
    if is_come_back_to {
      tab.hide()
      tab.show()
    }

    wait(opened - 18s)
    expect shown(tab, ".today") == ["Today, Mar 4"]
    wait(2s)
    expect shown(tab, ".today") == ["Today, Mar 5"]
  }
}

test "a selection of the oldest month leaves with it, and so does a slip that was paid by then" {
  (payment, slips_left) = each(("pix", 0), ("12x", 1))
  with Clock = clock_at("2027-03-31T23:58:00-03:00") {
    tab = open_in(brazil)
    select_dates(tab, "sales", "2026-03-01", "2026-03-30")
    open_largest_slip(tab, payment)
    expect tab.count(role(:dialog)) == 1 and tab.count(css(".slip header .link")) == 1
    wait(3m)
    expect tab.count(role(:dialog)) == slips_left and tab.count(css(".slip header .link")) == 0
    expect shown(tab, ".ledger > header h2") == ["Sales of Wed, Apr 1, 2026"]
    first_day = sold_between(on("2026-04-01"), on("2026-04-01"), today: on("2027-04-01"))
    expect shown(tab, ".breakdown dd")[0] == reais(first_day.sum(it => it.net + it.fee))
  }
}

// A device that wakes has a new date, and its timers are where they were. A tab's clock can't be
// made to jump, so here the date changes between two of the page's looks at it.
test "a page that's come back to has the new date at once" {
  set_time_limit(120s)
  with Clock = clock_at("2027-03-04T23:59:50-03:00") {
    tab = open_in(brazil)
    expect shown(tab, ".today") == ["Today, Mar 4"]
    tab.hide()
    wait(20s)
    tab.show()
    expect_date(tab, on("2027-03-05"), on("2027-03-08"))
  }
}

// A tab's clock can't be made to jump, but these zones' dates did. That was before any shop
// opened, so the books are empty. jumping.tests has such dates with sales and advances.
test "after the date skips a day or goes back a month, the page is as if it had just been opened" {
  set_time_limit(120s)
  (moment, zone, before, after) = each(
    ("2011-12-29T23:59:10-10:00", "Pacific/Apia", "Today, Dec 29", "Today, Dec 31"),
    ("2009-11-01T00:00:10-02:30", "America/St_Johns", "Today, Nov 1", "Today, Oct 31"),
  )
  with Clock = clock_at(moment) {
    tab = open_in(zone)
    tab.click("All sales")
    expect shown(tab, ".today") == [before]
    wait(1m)
    expect shown(tab, ".today") == [after]

    fresh = open_in(zone)
    select_dates(fresh, "sales", tab.value("From"), tab.value("To"))
    expect shown(tab, "main") == shown(fresh, "main")
  }
}

// Returns the payouts of a sale that has one on each side of one that lands on this date.
fn sale_around(payouts: [Payout], date: Date) -> List<Payout> {
  middle = payouts.first_where(it => {
    it.lands == date
      and not it.is_refunded()
      and it.payment is :credit(10)
      and 40 < time.days_between(it.sold, it.lands) < 280
  }) else panic("the furniture shop has such a sale for most days")

  payouts.filter(it => it.receipt == middle.receipt)
}

test "on a Friday night, a slip has Friday's installment as paid, and doesn't offer Monday's" {
  set_time_limit(120s)
  (friday, monday, tuesday) = (on("2027-03-05"), on("2027-03-08"), on("2027-03-09"))
  with Clock = clock_at("{friday}T23:30:00-03:00") {
    tab = open_in(brazil)
    all = sold_between(on("2026-03-01"), friday, today: friday)
    payouts = sale_around(all, each(friday, monday, tuesday))
    tab.click("All sales")
    open_slip(tab, payouts[0].receipt)
    paid = payouts.count(it => it.lands <= friday)
    expect shown(tab, ".slip .status-word")
      == List<Text>.filled(paid, "Paid") + List<Text>.filled(10 - paid, "To come")
    expect shown(tab, "tbody .progress") == ["{paid} of 10 paid"]
    expect tab.count(css(".marks .is-paid")) == paid

    early = offered(payouts, monday)
    (face, cost) = (early.sum(it => it.net), cost_of(early, 200, monday))
    expect shown(tab, ".verdict")
      == ["Getting {reais(face)} of it early would cost {reais(cost)}, at 2.00% a month."]
  }
}
