// Each part of the page that says which sales are behind a selection has to name the same ones.
import random
import test_tabs { BrowserTab, css, open_tab }
import time { Date }
import ./by_hand { Payout, all_payouts, on }
import ./driving { march_1, select_dates, shown }

with test_tabs

fn expect_sales(tab: BrowserTab, payouts: [Payout]) {
  count = Set.of(payouts.map(it => it.receipt)).size
  days = Set.of(payouts.map(it => it.sold).filter(day => day >= on("2026-03-01")))
  expect tab.count(css(".sales .lit")) == days.size
  if count == 0 {
    expect tab.is_visible("There are no receipts in this selection.")
    return
  }

  expect " {shown(tab, ".story")[0]}".contains(" {count.with_noun("sale", "sales")} ")
  expect tab.is_visible("1–{min(count, 10)} of {count.with_commas()}")
}

// Opening the page is slow, so one tab is given many runs of up to five days.
fn draw_spans(opening: Str, days: Int) -> List<(Date, Date)> {
  var rng = random.new(1), spans = List<(Date, Date)>()
  for _ in 0..25 {
    first = on(opening).day_number() + rng.below(days - 5)
    spans.push((Date.from_day_number(first), Date.from_day_number(first + rng.below(5))))
  }

  spans
}

test "the sales behind any deposits are just those that put money into them" {
  set_time_limit(120s)
  tab = open_tab("/")
  payouts = all_payouts(march_1)
  for (first, last) in draw_spans("2026-03-01", 731) {
    select_dates(tab, "deposits", "{first}", "{last}")
    expect_sales(tab, payouts.filter(it => first <= it.lands <= last and it.cash() > 0))
  }
}

test "the sales of any days are all that were made then, even if a refund left nothing of one" {
  set_time_limit(120s)
  tab = open_tab("/")
  payouts = all_payouts(march_1)
  for (first, last) in draw_spans("2026-03-01", 366) {
    select_dates(tab, "sales", "{first}", "{last}")
    expect_sales(tab, payouts.filter(it => first <= it.sold <= last))
  }
}
