// The simulated clock starts on Monday, March 1, 2027.
import test_tabs { BrowserTab, css, open_tab }
import ./by_hand { black_friday_week, reais }
import ./driving {
  ask_for, brazil, lines, listed, march_1, noon_on, on_the_day, open_in, open_largest_slip, shown,
  take_from,
}
import ./sample_advances { payroll_row }

with test_tabs

test "the example in README.md goes as it says" {
  set_time_limit(120s)
  with Clock = noon_on("2027-01-08") {
    tab = open_in(brazil)
    tab.click("Next deposit")
    story = shown(tab, ".story")
    expect shown(tab, ".caption h2") == ["Mon, Jan 11, 2027"]
    expect story[0].starts_with(
      "R$ 20,071.93 in 1 deposit, from 107 sales made between Jan 15, 2026 and Jan 8, 2027."
    )
    tab.click("Sofa #376801")
    expect shown(tab, ".slip header .link") == ["Sold on Wed, Nov 11, 2026"]
    expect tab.count(css(".slip li")) == 5
    expect shown(tab, ".slip li:nth-child(2) > :not(.count)")
      == ["Mon, Jan 11, 2027", "To come", "R$ 803.14", "Moved from Jan 10, a weekend"]
    tab.click("Close")

    ask_for(tab, "100,000", "2027-01-20")
    expect shown(tab, ".need p b") == ["R$ 59,756.70"]
    expect shown(tab, ".need dt")[0] == "306 installments, if you wait"
    expect lines(tab, ".need")[2..]
      == ["Cost, at 2.00% a month | −R$ 376.45", "You'd get on Jan 11 | R$ 40,301.82"]

    take_from(tab, "need")
    expect listed(tab) == [payroll_row] and tab.count(css(".bars .hole")) == 2
    expect shown(tab, ".story")[0].starts_with("R$ 60,373.75 in 1 deposit")

    tab.click("Undo")
    expect listed(tab).is_empty() and shown(tab, ".story") == story
  }
}

test "the page can be narrowed to one way to pay, and widened again" {
  tab = open_tab("/")
  week = black_friday_week(march_1)
  tab.type("Payments", "pix")
  expect shown(tab, ".eyebrow") == ["Casa Jatobá · Sales · Pix only"]
  expect shown(tab, ".breakdown .total dd")
    == [reais(week.filter(it => it.payment is :pix).sum(it => it.cash()))]
  tab.type("Payments", "")
  expect shown(tab, ".breakdown .total dd") == [reais(week.sum(it => it.cash()))]
}

test "a shop that never takes a way to pay has empty calendars" {
  tab = open_tab("/")
  tab.click("Bakery")
  tab.type("Payments", "boleto")
  expect shown(tab, ".story") == ["Nothing was sold then."]
  expect tab.count(css(".day")) == 366 + 731 and tab.count(css(".lit, .mark")) == 0
  expect tab.is_visible("There are no receipts in this selection.")
}

test "new receipts change the figures, and keep the selection" {
  tab = open_tab("/")
  tab.click("Next 30 days")
  before = shown(tab, ".story")
  tab.click("New receipts")
  expect shown(tab, ".story") != before
  expect shown(tab, ".caption h2") == ["Mar 2 – Mar 31, 2027"]
}

test "at any phone's width, the cards and every kind of slip fit, with the largest amounts" {
  set_time_limit(120s)
  tab = open_tab("/")
  tab.click("All sales")
  for kind in ["pix", "3x", "12x", "refunded pix", "refunded 12x"] {
    open_largest_slip(tab, kind)
    for width in [430, 412, 390, 375, 360, 344, 320] {
      tab.resize(width, 740)
      expect not tab.overflows_horizontally(css("html, .panel, .slip"))
    }

    tab.press("escape")
  }
}

test "at any width, a quote, its confirmation and the list of advances fit, with the largest amounts" {
  set_time_limit(120s)
  tab = open_tab("/")

  // The later two are Saturdays, and the last one's arrival is written with its year.
  (by, is_paid_on_the_day) = each(("2027-03-02", false), ("2027-03-06", true), ("2028-01-22", true))
  ask_for(tab, "92,233,720,368,547,758.07", by)
  if is_paid_on_the_day { tab.click(on_the_day) }
  for button in [".need .take", "dialog .primary"] {
    tab.click(css(button))
    for width in [1440, 1152, 800, 430, 360, 320] {
      tab.resize(width, 740)
      expect not tab.overflows_horizontally(css("html, .panel, dialog, .advances div:has(> table)"))
    }
  }

  expect listed(tab).size == 1
}

test "an advance can be asked for, taken, traced and undone with just the keyboard" {
  tab = open_tab("/")
  ask_for(tab, "100,000", "2027-03-10")
  tab.press_in(css(".need .take"), "enter")
  tab.press("escape")
  expect tab.is_focused(css(".need .take"))
  for key in ["enter", "tab", "tab", "enter"] { tab.press(key) }
  expect listed(tab).size == 1 and tab.is_focused(css("#advances"))

  tab_to(tab, ".advances .link")
  tab.press("enter")
  expect shown(tab, ".caption h2") == ["Tue, Mar 2, 2027"]
  tab_to(tab, ".advances .small")
  tab.press("enter")
  expect listed(tab).is_empty() and tab.is_focused(css("#advances"))
}

fn tab_to(tab: BrowserTab, selector: Str) {
  for _ in 0..3 {
    if not tab.is_focused(css(selector)) { tab.press("tab") }
  }

  expect tab.is_focused(css(selector))
}

test "nothing that's clicked or typed at random breaks the page" {
  set_time_limit(120s)
  open_tab("/").run_random_steps(60)
}
