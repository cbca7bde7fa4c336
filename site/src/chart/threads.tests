import test_tabs { css, open_tab }
import ../by_hand { black_friday_week, landing_between, on }
import ../driving { march_1 }
import ./measuring { column, number_at }

with test_tabs

test "a thread runs to each week that the selection pays into, and is as wide as its share" {
  tab = open_tab("/")
  var weeks = Map<Int, Int>()
  for it in black_friday_week(march_1) {
    if it.cash() > 0 { weeks.get_or_insert(column(it.lands), 0) += it.cash() }
  }

  largest = weeks.values().max() else 1
  expect tab.count(css(".threads path")) == weeks.size
  for week, amount in weeks {
    width = number_at(tab, ".threads [d^='M474 0'][d$=' {12 * week + 6} 130']", "stroke-width")
    expect (width - max(8.0 * F64(amount) / F64(largest), 0.5)).abs() < 0.001
  }
}

test "one thread from the left edge stands for the sales from before the calendar" {
  tab = open_tab("/")
  tab.click("Deposits of December 2026")
  landing =
    landing_between(on("2026-12-01"), on("2026-12-31"), today: march_1).filter(it => it.cash() > 0)
  var threads = Map<(Int, Int), Int>(), earlier = Map<Int, Int>()
  for it in landing {
    if it.sold < on("2026-03-01") {
      earlier.get_or_insert(column(it.lands), 0) += it.cash()
    } else {
      threads.get_or_insert((column(it.sold), column(it.lands)), 0) += it.cash()
    }
  }

  expect earlier.size > 1 and tab.count(css(".threads path")) == threads.size + 1
  (brought, busiest) = (earlier.values().sum(), earlier.keys().max_by(week => earlier[week]) else 0)
  width = number_at(tab, ".threads [d^='M0 '][d$=' {12 * busiest + 6} 130']", "stroke-width")
  largest = max(threads.values().max() else 0, brought)
  expect (width - 8.0 * F64(brought) / F64(largest)).abs() < 0.001

  tab.click("All sales")
  expect tab.count(css(".threads [d^='M0 ']")) == 0
}
