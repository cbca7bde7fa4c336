import test_tabs { css, open_tab, wait }
import ../by_hand { black_friday_week, cost_of, landing_between, offered, on, reais, sold_between }
import ../driving { brazil, lines, march_1, march_2, noon_on, open_in, shown }
import ../rules/calendar { day_of }

with test_tabs

test "the quote prices what's unpaid and unrefunded, at the slider's rate" {
  tab = open_tab("/")
  future = offered(black_friday_week(march_1), march_2)
  face = future.sum(it => it.net)
  expect shown(tab, ".early dt")
    == ["{future.size} installments, if you wait", "Cost of not waiting", "You'd get on Mar 2"]
  for (rate, percent) in [(200, "2.00%"), (350, "3.50%")] {
    tab.type("Monthly rate", "{rate}")
    cost = cost_of(future, rate, march_2)
    expect shown(tab, ".early output") == ["{percent} a month"]
    expect shown(tab, ".early dd") == [reais(face), "−{reais(cost)}", reais(face - cost)]
    expect shown(tab, ".caption dd").last() == reais(cost)
  }
}

test "the card has the quote in three lines, and its confirmation has it in four" {
  with Clock = noon_on("2027-01-08") {
    tab = open_in(brazil)
    expect lines(tab, ".early") == [
      "648 installments, if you wait | R$ 76,305.77",
      "Cost of not waiting | −R$ 6,146.46",
      "You'd get on Jan 11 | R$ 70,159.31",
    ]
    tab.click(css(".early .take"))
    expect lines(tab, "dialog") == [
      "648 installments, if you wait | R$ 76,305.77",
      "The last would land on | Nov 24, 2027",
      "Cost, at 2.00% a month | −R$ 6,146.46",
      "You'd get on Jan 11 | R$ 70,159.31",
    ]
  }
}

test "every installment that isn't offered is counted under its reason" {
  tab = open_tab("/")
  tab.click("Sales of January 2027")
  january = sold_between(on("2027-01-01"), on("2027-01-31"), today: march_1)
  (refunded, kept) =
    (january.filter(it => it.is_refunded()), january.filter(it => not it.is_refunded()))
  expect shown(tab, ".left-out .badge") == [
    "{kept.count(it => it.lands <= march_1)} already paid",
    "{refunded.size} refunded",
    "{kept.count(it => it.lands == march_2)} due on the next business day",
  ]
}

test "the advance's line is at its share of the whole, and waiting crosses it on the day named" {
  tab = open_tab("/")
  future = offered(black_friday_week(march_1), march_2).sorted_by(it => it.lands)
  (face, cost) = (future.sum(it => it.net), cost_of(future, 200, march_2))
  level = tab.attribute(css(".advance"), "y1")?.to_float() else 0.0
  expect (level - 100.0 * F64(cost) / F64(face)).abs() < 0.001

  paydays = Set.of(future.map(it => it.lands))
  outline = tab.attribute(css(".waiting"), "d") else ""
  expect outline.split('V').list().size == paydays.size + 2
    and outline.ends_with("H96.0V0.0H100V100Z")

  var received = 0, at = 0
  while received + future[at].net < face - cost {
    received += future[at].net
    at += 1
  }

  expect shown(tab, ".break-even")
    == ["Waiting catches up on {words.date(future[at].lands.day_number())}"]
}

test "the staircase rises on each payday" {
  start = day_of(2027, 3, 2)
  last = Step { day: start + 40, total: 400 }
  expect staircase([Step { day: start + 10, total: 100 }, last], start, last)
    == "M0 100H24.0V75.0H96.0V0.0H100V100Z"
}

test "past deposits have nothing to offer" {
  tab = open_tab("/")
  expect not tab.is_visible("Nothing in this selection can be paid early.")
  tab.click("Deposits of February 2027")
  expect tab.is_visible("Nothing in this selection can be paid early.")
}

test "a page that's left open overnight stops offering what has been paid" {
  tab = open_tab("/")
  tab.click("Deposits of March 2027")
  wait(16h)
  landed = landing_between(march_1, march_2, today: march_2).count(it => not it.is_refunded())
  expect shown(tab, ".left-out .badge")[0] == "{landed} already paid"
  expect shown(tab, ".today") == ["Today, Mar 2"]
  expect shown(tab, ".early dt").last() == "You'd get on Mar 3"
}
