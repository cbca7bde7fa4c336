import test_tabs { BrowserTab, css, open_tab }
import ../by_hand { Payout, breakdown_of, landing_between, on, reais, sold_between }
import ../driving { none_yet, shown }

with test_tabs

fn expect_breakdown(tab: BrowserTab, payouts: [Payout]) {
  expect shown(tab, ".breakdown dd") == breakdown_of(payouts)
}

// Deposits have only what lands, and a note of what was canceled.
fn expect_deposits(tab: BrowserTab, payouts: [Payout]) {
  var figures = breakdown_of(payouts.filter(it => not it.is_canceled))
  _ = figures.remove(2)
  expect shown(tab, ".breakdown dd") == figures
  expect not tab.is_visible("Canceled by refunds") and tab.count(css(".meter .canceled")) == 0
  canceled = payouts.filter(it => it.is_canceled)
  expect shown(tab, ".canceled-note") == [
    "Refunds canceled {reais(canceled.sum(it => it.net))} that would have landed then. "
      + "The fees on it, {reais(canceled.sum(it => it.fee))}, count with their sales.",
  ]
}

test "the breakdown follows the selection, on either calendar and in any shop" {
  tab = open_tab("/")
  week = sold_between("2026-11-23", "2026-11-29")
  expect_breakdown(tab, week)
  expect tab.is_visible("Canceled by refunds") and tab.count(css(".canceled-note")) == 0
  returned = week.filter(it => it.is_refunded).sum(it => it.cash())
  expect shown(tab, ".breakdown .aside")[0].contains("returned {reais(returned)} of")

  // March has today's deposit, which is paid, and later ones, which aren't.
  tab.click("Deposits of March 2027")
  expect_deposits(tab, landing_between("2027-03-01", "2027-03-31"))
  tab.click("Boutique")
  expect_deposits(tab, landing_between("2027-03-01", "2027-03-31", shop: :boutique))
}

test "the fees are split by the way that people paid" {
  tab = open_tab("/")
  week = sold_between("2026-11-23", "2026-11-29")
  groups = [
    week.filter(it => it.payment is :pix),
    week.filter(it => it.payment is :debit),
    week.filter(it => it.payment is :boleto),
    week.filter(it => it.payment is :credit(1)),
    week.filter(it => it.payment is :credit(2..=6)),
    week.filter(it => it.payment is :credit(7..=12)),
  ]
  expect shown(tab, ".charged") == groups.map(group => {
    "{reais(group.sum(it => it.fee))} on {reais(group.sum(it => it.net + it.fee))}"
  })

  expect shown(tab, ".fee-list li > :first-child") == [
    "Pix 0.99%",
    "Debit 1.49%",
    "Boleto R$ 3.49 each",
    "Credit 1x 2.99%",
    "Credit 2–6x 3.49%",
    "Credit 7–12x 3.99%",
  ]
  share = 100.0 * F64(week.sum(it => it.fee)) / F64(week.sum(it => it.net + it.fee))
  expect shown(tab, ".fee-list header p") == ["{share.to_fixed(2)}% on average"]
}

test "a selection with nothing in it comes to zero" {
  tab = open_tab("/")
  tab.click("Bakery")
  tab.click("Deposits of January 2028")
  expect shown(tab, ".story") == [none_yet]
  expect shown(tab, ".breakdown dd") == List.filled(5, "R$ 0.00")
  expect tab.count(css(".canceled-note")) == 0
  expect shown(tab, ".fee-list header p").is_empty()
}

test "the meter's parts and the fees' bars are in proportion" {
  tab = open_tab("/")
  week = sold_between("2026-11-23", "2026-11-29")
  (fees, canceled) = (week.sum(it => it.fee), week.sum(it => it.net - it.cash()))
  paid = week.filter(it => it.lands <= on("2027-03-01")).sum(it => it.cash())
  upcoming = week.sum(it => it.cash()) - paid
  gross = week.sum(it => it.net + it.fee)
  for (part, amount) in [
    ("paid", paid),
    ("upcoming", upcoming),
    ("canceled", canceled),
    ("fees", fees),
  ] {
    expect_share(tab, ".meter .{part}", ".meter", F64(amount) / F64(gross))
  }

  longest = week.filter(it => it.payment is :credit(7..=12)).sum(it => it.fee)
  expect_share(tab, ".fee-list li:last-child i", ".fee-list ul", F64(longest) / F64(fees))
}

// The part's width has to be right to within a pixel.
fn expect_share(tab: BrowserTab, part: Str, whole: Str, share: F64) {
  expect (tab.bounding_box(css(part)).width - share * tab.bounding_box(css(whole)).width).abs()
    < 1.0
}
