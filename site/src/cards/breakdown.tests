import test_tabs { BrowserTab, css, open_tab }
import ../by_hand { Payout, black_friday_week, breakdown_of, landing_between, on, reais }
import ../driving { march_1, none_yet, shown }

with test_tabs

fn expect_breakdown(tab: BrowserTab, payouts: [Payout]) {
  expect shown(tab, ".breakdown dd") == breakdown_of(payouts, march_1)
}

// Deposits have only what lands, and a note of what was canceled.
fn expect_deposits(tab: BrowserTab, payouts: [Payout]) {
  var figures = breakdown_of(payouts.filter(it => not it.is_canceled()), march_1)
  _ = figures.remove(2)
  expect shown(tab, ".breakdown dd") == figures
  expect not tab.is_visible("Canceled by refunds") and tab.count(css(".meter .canceled")) == 0
  canceled = payouts.filter(it => it.is_canceled())
  expect shown(tab, ".canceled-note") == [
    "Refunds canceled {reais(canceled.sum(it => it.net))} that would have landed then. "
      + "The fees on it, {reais(canceled.sum(it => it.fee))}, count with their sales.",
  ]
}

test "the breakdown follows the selection, on either calendar and in any shop" {
  tab = open_tab("/")
  week = black_friday_week(march_1)
  expect_breakdown(tab, week)
  expect tab.is_visible("Canceled by refunds") and tab.count(css(".canceled-note")) == 0
  returned = week.filter(it => it.is_refunded()).sum(it => it.cash())
  expect shown(tab, ".breakdown .aside")[0].contains("returned {reais(returned)} of")

  // March has today's deposit, which is paid, and later ones, which aren't.
  tab.click("Deposits of March 2027")
  expect_deposits(tab, landing_between(march_1, on("2027-03-31"), today: march_1))
  tab.click("Boutique")
  expect_deposits(tab, landing_between(march_1, on("2027-03-31"), today: march_1, shop: :boutique))
}

test "the fees are split by the way that people paid" {
  tab = open_tab("/")
  week = black_friday_week(march_1)
  groups = [
    week.filter(it => it.payment is :pix),
    week.filter(it => it.payment is :debit),
    week.filter(it => it.payment is :boleto),
    week.filter(it => it.payment is :credit(1)),
    week.filter(it => it.payment is :credit(2..=6)),
    week.filter(it => it.payment is :credit(7..=12)),
  ]
  expect shown(tab, ".charged") == groups.map(group => {
    "{reais(group.sum(it => it.fee))} on {reais(group.sum(it => it.net + it.fee))}"
  })

  expect shown(tab, ".fee-list li > :first-child") == [
    "Pix 0.99%",
    "Debit 1.49%",
    "Boleto R$ 3.49 each",
    "Credit 1x 2.99%",
    "Credit 2–6x 3.49%",
    "Credit 7–12x 3.99%",
  ]
  share = 100.0 * F64(week.sum(it => it.fee)) / F64(week.sum(it => it.net + it.fee))
  expect shown(tab, ".fee-list header p") == ["{share.to_fixed(2)}% on average"]
}

test "a selection with nothing in it comes to zero" {
  tab = open_tab("/")
  tab.click("Bakery")
  tab.click("Deposits of January 2028")
  expect shown(tab, ".story") == [none_yet]
  expect shown(tab, ".breakdown dd") == List.filled(5, "R$ 0.00")
  expect tab.count(css(".canceled-note")) == 0
  expect shown(tab, ".fee-list header p").is_empty()
}

test "the meter's parts and the fees' bars are in proportion" {
  tab = open_tab("/")
  week = black_friday_week(march_1)
  (fees, canceled) = (week.sum(it => it.fee), week.sum(it => it.net - it.cash()))
  paid = week.filter(it => it.lands <= march_1).sum(it => it.cash())
  upcoming = week.sum(it => it.cash()) - paid
  gross = week.sum(it => it.net + it.fee)
  for (part, amount) in [
    ("paid", paid),
    ("upcoming", upcoming),
    ("canceled", canceled),
    ("fees", fees),
  ] {
    expect_share(tab, ".meter .{part}", ".meter", F64(amount) / F64(gross))
  }

  longest = week.filter(it => it.payment is :credit(7..=12)).sum(it => it.fee)
  expect_share(tab, ".fee-list li:last-child i", ".fee-list ul", F64(longest) / F64(fees))
}

// The part's width has to be right to within a pixel.
fn expect_share(tab: BrowserTab, part: Str, whole: Str, share: F64) {
  expect (tab.bounding_box(css(part)).width - share * tab.bounding_box(css(whole)).width).abs()
    < 1.0
}
