import test_tabs { css, open_tab, role }
import ../by_hand { landing_between, on, reais, sold_between }
import ../driving { shown }

with test_tabs

test "a deposit can be traced to the receipts that make it up" {
  tab = open_tab("/")
  tab.click(role(:tab, "Deposits"))
  first = sold_between("2026-11-23", "2026-11-29").filter(it => it.lands == on("2026-11-24"))
  expect shown(tab, "tbody tr:first-child :is(td, th)") == [
    "Tue, Nov 24, 2026",
    "Paid",
    "{first.size}",
    reais(first.sum(it => it.fee)),
    reais(first.sum(it => it.cash())),
  ]

  tab.click("Tue, Nov 24, 2026")
  expect shown(tab, ".ledger h2") == ["Deposits of Tue, Nov 24, 2026"]
  largest = landing_between("2026-11-24", "2026-11-24").sorted_by(it => -it.cash())
  expect shown(tab, "tbody b") == largest[..10].map(it => reais(it.cash()))
  expect shown(tab, "tbody small") == largest[..10].map(it => "#{it.receipt}")
  expect tab.count(css(".marks .picked")) == 10
}

test "a search finds the refunds" {
  tab = open_tab("/")
  tab.type(css(".ledger input[type=search]"), "refunded")
  refunded = Set.of(
    sold_between("2026-11-23", "2026-11-29").filter(it => it.is_refunded).map(it => it.receipt)
  )
  expect refunded.size > 0 and tab.count(css("tbody tr")) == refunded.size
}

test "a new selection starts at the first page" {
  tab = open_tab("/")
  tab.click("Sales of June 2026")
  june = shown(tab, "tbody small")
  tab.click("Sales of July 2026")
  tab.click("Next page")
  tab.click("Sales of June 2026")
  expect shown(tab, "tbody small") == june
}
