import test_tabs { BrowserTab, css, wait }
import ../by_hand { all_payouts, arrival_for, cost_of, needed, on, reais }
import ../driving {
  ask_for, brazil, clock_at, listed, noon_on, on_the_day, open_in, open_slip, shown, take_from,
}
import ../rules/sale { Tariff }
import ../rules/shops { Shop }
import ../sample_advances { on_the_day_payroll_row, take_payroll }

with test_tabs
with Clock = noon_on("2027-01-08")

const today = on("2027-01-08")

// Returns what lands anyway, the number of installments and then the quote's figures.
fn answer(tab: BrowserTab) -> List<Text> {
  shown(tab, ".need p b, .need dl > :first-child dt, .need dd")
}

test "a request is quoted from the earliest installments after its date, whatever is selected" {
  tab = open_in(brazil)
  expect tab.value("Needed by") == "2027-01-11"
  expect shown(tab, ".need p") == ["Enter an amount, such as 100,000."]
  ask_for(tab, "100,000", "2027-01-20")
  for preset in ["Black Friday week", "Next deposit"] {
    tab.click(preset)
    expect shown(tab, ".need :is(p, dt, dd)") == [
      "R$ 59,756.70 lands anyway by Jan 20, 2027, from sales already made.",
      "306 installments, if you wait",
      "R$ 40,678.27",
      "The last would land on",
      "Jan 29, 2027",
      "Cost, at 2.00% a month",
      "−R$ 376.45",
      "You'd get on Jan 11",
      "R$ 40,301.82",
    ]
  }
}

test "the quote follows the rate and the way to pay" {
  tab = open_in(brazil)
  ask_for(tab, "100,000", "2027-01-20")
  tab.type("Monthly rate", "500")
  expect answer(tab)[1] == "311 installments, if you wait"
  expect answer(tab)[4..] == ["−R$ 957.99", "R$ 40,275.06"]
  tab.type("Monthly rate", "200")
  tab.type("Payments", "credit_short")
  ask_for(tab, "30,000", "2027-01-20")
  expect answer(tab)[..2] == ["R$ 19,845.96", "44 installments, if you wait"]
  expect answer(tab)[4..] == ["−R$ 88.22", "R$ 10,361.91"]
}

test "a request may need no advance, just one installment, or more than there is" {
  tab = open_in(brazil)
  ask_for(tab, "59,756.70", "2027-01-20")
  expect answer(tab) == ["R$ 59,756.70"]
    and tab.is_visible("That's enough, so no advance is needed.")
  ask_for(tab, "59,756.71", "2027-01-20")
  expect answer(tab)[1..]
    == ["1 installment, if you wait", "R$ 13.12", "Jan 21, 2027", "−R$ 0.09", "R$ 13.03"]
  ask_for(tab, "1,000,000", "2027-01-20")
  expect answer(tab)[1] == "5,064 installments, if you wait"
  expect answer(tab)[4..] == ["−R$ 45,438.27", "R$ 572,160.65", "R$ 368,082.65"]
  expect shown(tab, ".need dt").last() == "Still missing"

  // Nothing lands after the calendar's last day.
  ask_for(tab, "1,000,000", "2028-01-31")
  expect shown(tab, ".need p")[1]
    == "Nothing later can be paid early, so R$ 322,644.38 is still missing."
}

test "a bad amount or date gets a message, and no quote" {
  set_time_limit(120s)
  tab = open_in(brazil)
  format = "Write the amount like 100,000 or 1,500.50, with two decimals at most."
  dates = "Choose a date from Jan 11, 2027 to Jan 31, 2028."
  for (amount, date, message) in [
    ("0", "2027-01-20", "The amount has to be above zero."),
    ("-5", "2027-01-20", format),
    ("1.500", "2027-01-20", format),
    ("1,50", "2027-01-20", format),
    ("99999999999999999999", "2027-01-20", "That amount is too large to count."),
    ("100,000", "2027-01-10", dates),
    ("100,000", "2028-02-01", dates),
    ("100,000", "", dates),
  ] {
    ask_for(tab, "92,233,720,368,547,758.07", "2027-01-11")
    expect tab.count(css(".need dl")) == 1
    ask_for(tab, amount, date)
    expect shown(tab, ".need .answer") == [message]
  }
}

test "the date moves on with the next business day, until one has been chosen" {
  with Clock = clock_at("2027-01-10T23:59:00-03:00") {
    (untouched, chosen) = (open_in(brazil), open_in(brazil))
    ask_for(chosen, "100,000", "2027-01-20")
    wait(2m)
    expect untouched.value("Needed by") == "2027-01-12"
      and chosen.value("Needed by") == "2027-01-20"
  }
}

test "in another shop, the quotes agree with the plain model" {
  tab = open_in(brazil)
  tab.click("Boutique")
  payouts = all_payouts(today, :boutique)
  is_paid_on_the_day = each(false, true)
  if is_paid_on_the_day { tab.click(on_the_day) }
  for (amount, by) in [
    (9_000_00, "2027-01-11"), (40_000_01, "2027-01-23"), (90_000_00, "2027-02-08"),
  ] {
    arrival = arrival_for(today, on(by), is_paid_on_the_day)
    ask_for(tab, reais(amount)[3..], by)
    (anyway, quoted) = needed(payouts, amount, on(by), 200, today: today, arrival: arrival)
    (face, cost) = (quoted.sum(it => it.net), cost_of(quoted, 200, arrival))
    expect answer(tab)[..3]
      == [reais(anyway), "{quoted.size} installments, if you wait", reais(face)]
    expect answer(tab)[4..] == ["−{reais(cost)}", reais(face - cost)]
  }
}

// Returns the number of installments, their cost, the arrival and what they bring.
fn outcome(tab: BrowserTab) -> Text {
  (labels, figures) = (shown(tab, ".need dt"), shown(tab, ".need dd"))
  "{labels[0].cut(' ').0} | {figures[2]} | {labels[3]} | {figures[3]}"
}

test "the checkbox starts off, and with it on the quote arrives on the day and costs less" {
  tab = open_in(brazil)
  expect not tab.is_checked(on_the_day)
  ask_for(tab, "100,000", "2027-01-20")
  tab.click(on_the_day)
  expect shown(tab, ".need :is(p, dt, dd)") == [
    "R$ 59,756.70 lands anyway by Jan 20, 2027, from sales already made.",
    "301 installments, if you wait",
    "R$ 40,384.45",
    "The last would land on",
    "Jan 29, 2027",
    "Cost, at 2.00% a month",
    "−R$ 130.79",
    "You'd get on Jan 20",
    "R$ 40,253.66",
  ]
  tab.type("Monthly rate", "500")
  expect outcome(tab).starts_with("305 | −R$ 330.06 | You'd get on Jan 20")
  tab.type("Monthly rate", "200")
  tab.click(on_the_day)
  expect outcome(tab) == "306 | −R$ 376.45 | You'd get on Jan 11 | R$ 40,301.82"
}

// Returns the quotes in "Get it early", the caption and a slip.
fn other_quotes(tab: BrowserTab) -> List<Text> {
  open_slip(tab, 378405)
  quotes = shown(tab, ".early :is(dt, dd), .caption dd, .slip .verdict")
  tab.press("escape")
  quotes
}

test "the checkbox has no effect on the page's other quotes" {
  tab = open_in(brazil)
  ask_for(tab, "100,000", "2027-01-20")
  before = other_quotes(tab)
  expect ["−R$ 6,146.46", "You'd get on Jan 11", "R$ 6,146.46"].all(it => before.has(it))
  expect before.any(it => it.starts_with("Getting R$"))
  tab.click(on_the_day)
  expect other_quotes(tab) == before
}

test "paying on the day saves more for a later date, and nothing for the next business day" {
  tab = open_in(brazil)
  soonest = "570 | −R$ 516.93 | You'd get on Jan 11 | R$ 79,936.06"
  ask_for(tab, "300,000", "2027-03-05")
  expect outcome(tab).contains("−R$ 2,661.12 | You'd get on Jan 11")
  tab.click(on_the_day)
  expect outcome(tab) == "469 | −R$ 402.01 | You'd get on Mar 5 | R$ 60,303.88"
  ask_for(tab, "100,000", "2027-01-11")
  expect outcome(tab) == soonest
  tab.click(on_the_day)
  expect outcome(tab) == soonest
}

test "paid on the day, a request may need no advance, one installment, or more than there is" {
  tab = open_in(brazil)
  tab.click(on_the_day)
  ask_for(tab, "59,756.70", "2027-01-20")
  expect answer(tab) == ["R$ 59,756.70"]
    and tab.is_visible("That's enough, so no advance is needed.")
  ask_for(tab, "59,756.71", "2027-01-20")
  expect answer(tab)[1..]
    == ["1 installment, if you wait", "R$ 13.12", "Jan 21, 2027", "−R$ 0.01", "R$ 13.11"]
  ask_for(tab, "1,000,000", "2027-01-20")
  expect outcome(tab) == "5,064 | −R$ 41,732.87 | You'd get on Jan 20 | R$ 575,866.05"
  expect answer(tab).last() == "R$ 364,377.25"
  ask_for(tab, "1,000,000", "2028-01-31")
  expect shown(tab, ".need p")[1]
    == "Nothing later can be paid early, so R$ 322,644.38 is still missing."
}

test "a request for a day before an advance arrives neither counts it nor quotes its installments" {
  tab = open_in(brazil)
  tab.click(on_the_day)
  take_payroll(tab)
  ask_for(tab, "65,000", "2027-01-15")
  expect shown(tab, ".need p b") == ["R$ 38,755.45"]
  expect shown(tab, ".need dt")[0] == "190 installments, if you wait"
  expect shown(tab, ".need dd")[1..] == ["Feb 1, 2027", "−R$ 102.10", "R$ 26,254.02"]
  take_from(tab, "need")
  expect listed(tab) == [
    "Jan 8, 2027 | Jan 15, 2027 | 2.00% | 190 | R$ 102.10 | R$ 26,254.02 | Undo",
    on_the_day_payroll_row,
  ]
}

test "if the banks are closed on the day, the quote arrives before it, and says why" {
  tab = open_in(brazil)
  ask_for(tab, "300,000", "2027-02-09")
  expect tab.count(css(".need .aside")) == 0
  tab.click(on_the_day)
  for (by, named, arrival) in [
    ("2027-02-09", "Tue, Feb 9, 2027", "Feb 5"),
    ("2027-01-23", "Sat, Jan 23, 2027", "Jan 22"),
  ] {
    tab.type("Needed by", by)
    expect shown(tab, ".need .total dt") == ["You'd get on {arrival}"]
    expect shown(tab, ".need .aside")
      == ["The banks are closed on {named}, so it arrives on the last business day before."]
  }
}

test "an arrival that's put off until another year says which" {
  (opened, by, soonest, arrival) = each(
    ("2027-03-01", "2028-01-20", "Mar 2", "Jan 20, 2028"),
    ("2026-12-31", "2027-01-20", "Jan 4", "Jan 20"),
  )
  with Clock = noon_on(opened) {
    tab = open_in(brazil)
    ask_for(tab, "1,000,000", by)
    expect shown(tab, ".need .total dt") == ["You'd get on {soonest}"]
    tab.click(on_the_day)
    expect shown(tab, ".need .total dt") == ["You'd get on {arrival}"]
  }
}

test "a quote for one way to pay says so, and what lands with all payments" {
  tab = open_in(brazil)
  tab.type("Payments", "credit_long")
  ask_for(tab, "50,000", "2027-01-20")
  expect outcome(tab) == "166 | −R$ 156.94 | You'd get on Jan 11 | R$ 17,855.21"
  expect shown(tab, ".need p") == [
    "R$ 32,318.53 lands anyway by Jan 20, 2027, from sales already made.",
    "This counts Credit 7–12x only. With all payments, R$ 59,756.70 lands anyway by then.",
  ]
  take_from(tab, "need")
  expect shown(tab, ".need p") == [
    "R$ 50,173.74 lands anyway by Jan 20, 2027, from sales already made.",
    "That's enough, so no advance is needed.",
    "This counts Credit 7–12x only. With all payments, R$ 77,611.91 lands anyway by then.",
  ]
  tab.type("Payments", "")
  expect shown(tab, ".need p") == [
    "R$ 77,611.91 lands anyway by Jan 20, 2027, from sales already made.",
    "That's enough, so no advance is needed.",
  ]
}

test "whatever the way to pay and the answer, a valid request is told all that lands by its date" {
  set_time_limit(120s)
  shop = each(Shop.furniture, Shop.boutique, Shop.bakery)
  payouts = all_payouts(today, shop)
  tab = open_in(brazil)
  tab.click(shop.trade)
  for tariff in Tariff.all {
    tab.type("Payments", tariff.name)

    // These get no advance, some, all that there is, and none because nothing lands later.
    for (amount, by) in [
      ("0.01", "2027-01-11"), ("40,000", "2027-01-23"), ("9,000,000", "2027-02-10"),
      ("9,000,000", "2028-01-31"),
    ] {
      ask_for(tab, amount, by)
      all = payouts.filter(it => today < it.lands <= on(by)).sum(it => it.cash())
      expect shown(tab, ".need .answer p").last()
        == "This counts {tariff.label} only. With all payments, {reais(all)} lands anyway by then."
    }

    ask_for(tab, "0", "2027-01-20")
    expect shown(tab, ".need .answer") == ["The amount has to be above zero."]
  }
}
