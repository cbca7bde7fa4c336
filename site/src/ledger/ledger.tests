import test_tabs { css, open_tab, role }
import ../by_hand { black_friday_week, landing_between, on, reais, sold_between }
import ../driving { brazil, march_1, noon_on, open_in, search, select_dates, shown }

with test_tabs

test "a deposit can be traced to the receipts that make it up" {
  tab = open_tab("/")
  tab.click(role(:tab, "Deposits"))
  first = black_friday_week(march_1).filter(it => it.lands == on("2026-11-24"))
  expect shown(tab, "tbody tr:first-child :is(td, th)") == [
    "Tue, Nov 24, 2026",
    "Paid",
    "{first.size}",
    reais(first.sum(it => it.fee)),
    reais(first.sum(it => it.cash())),
  ]

  tab.click("Tue, Nov 24, 2026")
  expect shown(tab, ".ledger h2") == ["Deposits of Tue, Nov 24, 2026"]
  largest =
    landing_between(on("2026-11-24"), on("2026-11-24"), today: march_1).sorted_by(it => -it.cash())
  expect shown(tab, "tbody b") == largest[..10].map(it => reais(it.cash()))
  expect shown(tab, "tbody small") == largest[..10].map(it => "#{it.receipt}")
  expect tab.count(css(".marks .picked")) == 10
}

test "a search finds the refunds" {
  tab = open_tab("/")
  search(tab, "refunded")
  refunded = Set.of(black_friday_week(march_1).filter(it => it.is_refunded()).map(it => it.receipt))
  expect refunded.size > 0 and tab.count(css("tbody tr")) == refunded.size
}

test "a search finds an amount or a date that's typed as the table shows it" {
  tab = open_tab("/")
  search(tab, "R$ 4,096.90")
  expect shown(tab, "tbody small") == ["#378405"]
  tab.click(role(:tab, "Deposits"))
  search(tab, "Mon, Dec 28, 2026")
  expect shown(tab, "tbody .row-link") == ["Mon, Dec 28, 2026"]
}

test "in either table, every cell's text finds its row, whether it's typed or pasted" {
  set_time_limit(120s)
  tab = open_tab("/")
  tab.click(role(:tab, each("Receipts", "Deposits")))
  row = shown(tab, "tbody tr")[0]
  for cell in shown(tab, "tbody tr:first-child :is(td, th)") {
    // A copied amount has a space that doesn't break.
    for text in [cell, cell.replace("R$ ", "R$\u{a0}")] {
      search(tab, text)
      expect shown(tab, "tbody tr").first() == row
    }
  }
}

test "a new selection starts at the first page" {
  tab = open_tab("/")
  tab.click("Sales of June 2026")
  june = shown(tab, "tbody small")
  tab.click("Sales of July 2026")
  tab.click("Next page")
  tab.click("Sales of June 2026")
  expect shown(tab, "tbody small") == june
}

test "the table of deposits starts at the first page too, and can be sorted by amount" {
  set_time_limit(120s)
  with Clock = noon_on("2027-01-08") {
    tab = open_in(brazil)
    tab.click("All sales")
    tab.click(role(:tab, "Deposits"))
    tab.click("Next page")
    expect tab.has_text(css(".ledger"), "11–20 of")
    tab.click("Deposits of February 2027")
    expect tab.is_visible("1–10 of 18") and shown(tab, "tbody .row-link")[0] == "Mon, Feb 1, 2027"

    for _ in 0..2 { tab.click(css(".ledger thead button", text: "Deposit")) }
    expect shown(tab, "tbody :is(.row-link, b)")[..4]
      == ["Wed, Feb 10, 2027", "R$ 18,712.37", "Mon, Feb 22, 2027", "R$ 12,572.98"]
  }
}

test "a receipt's row shows its figures, and a mark for each installment" {
  tab = open_tab("/")
  day = sold_between(on("2026-11-27"), on("2026-11-27"), today: march_1)
  number = day.first_where(it => it.payment is :credit(10) and not it.is_refunded())?.receipt else 0
  payouts = day.filter(it => it.receipt == number)
  (net, fee) = (payouts.sum(it => it.net), payouts.sum(it => it.fee))
  search(tab, "{number}")
  expect shown(tab, "tbody :is(td, th):not(:first-child)")
    == ["Nov 27, 2026", "Credit 10x", "3 of 10 paid", reais(net + fee), reais(fee), reais(net)]
  expect tab.count(css(".marks .is-paid")) == 3 and tab.count(css(".marks .is-upcoming")) == 7
}

test "a sale whose installment was canceled isn't shown as part of that deposit" {
  // Of the 15 installments that were to land on this day, a refund has canceled one.
  tab = open_tab("/")
  select_dates(tab, "deposits", "2027-06-02", "2027-06-02")
  expect shown(tab, ".story")[0].contains("from 14 sales")
  expect tab.count(css(".sales .lit")) == 7
  expect tab.is_visible("1–10 of 14")
}
