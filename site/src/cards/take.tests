import test_tabs { css, role, wait }
import ../driving {
  ask_for, brazil, clock_at, listed, noon_on, on_the_day, open_in, shown, take_from,
}
import ../sample_advances { on_the_day_payroll_row, take_payroll }

with test_tabs
with Clock = noon_on("2027-01-08")

const first_quote: List<Text> = ["R$ 40,678.27", "Jan 29, 2027", "−R$ 376.45", "R$ 40,301.82"]

test "a confirmation repeats the quote, and nothing is taken if it's canceled" {
  tab = open_in(brazil)
  expect tab.count(css(".need .take")) == 0
  ask_for(tab, "100,000", "2027-01-20")
  tab.click(css(".need .take"))
  expect shown(tab, "dialog dt")[0] == "306 installments, if you wait"
  expect shown(tab, "dialog dd") == first_quote
  expect tab.is_visible("This is only an example, and no real money moves.")
  tab.click("Cancel")
  expect tab.count(role(:dialog)) == 0 and shown(tab, ".need dd") == first_quote
}

test "what's taken lands on the next business day, and is never offered again" {
  tab = open_in(brazil)
  take_payroll(tab)
  expect tab.is_visible("Advance taken. It arrives on Jan 11, 2027.")
  expect shown(tab, ".need p") == [
    "R$ 100,058.52 lands anyway by Jan 20, 2027, from sales already made.",
    "That's enough, so no advance is needed.",
  ]
  ask_for(tab, "110,000", "2027-01-20")
  expect shown(tab, ".need dt")[0] == "90 installments, if you wait"
  expect shown(tab, ".need dd")[2..] == ["−R$ 133.54", "R$ 10,092.32"]

  expect shown(tab, ".early dt")[0] == "567 installments, if you wait"
  expect shown(tab, ".early dd")[1] == "−R$ 6,031.98"
  expect shown(tab, ".left-out .badge").last() == "81 already advanced"
  tab.click("Next deposit")
  expect shown(tab, ".left-out .badge")
    == ["1 refunded", "306 already advanced", "107 due on the next business day"]
}

test "paid on the day, the confirmation and the list show the arrival, which is kept after a reload" {
  tab = open_in(brazil)
  tab.click(on_the_day)
  ask_for(tab, "100,000", "2027-01-20")
  tab.click(css(".need .take"))
  expect shown(tab, "dialog .total > *") == ["You'd get on Jan 20", "R$ 40,253.66"]
  tab.click("Confirm")
  expect tab.is_visible("Advance taken. It arrives on Jan 20, 2027.")
    and listed(tab) == [on_the_day_payroll_row]
  tab.reload()
  expect listed(tab) == [on_the_day_payroll_row] and not tab.is_checked(on_the_day)
}

test "a quote that changes at midnight can't be confirmed, and the page says why" {
  // Receipt 375300 is refunded on the 9th, and from the 11th an advance arrives a day later.
  (today, tomorrow) = each(("2027-01-08", "Jan 9"), ("2027-01-10", "Jan 11"))
  with Clock = clock_at("{today}T23:59:00-03:00") {
    tab = open_in(brazil)
    ask_for(tab, "100,000", "2027-01-20")
    tab.click(css(".need .take"))
    expect tab.is_visible("Confirm")
    wait(2m)
    expect shown(tab, "dialog .alert")
      == ["Nothing was taken. The quote changed, because the date is now {tomorrow}, 2027."]
    expect not tab.is_visible("Confirm") and tab.is_focused("Close")
    tab.click("Close")
    expect not shown(tab, ".left-out")[0].contains("already advanced")
    take_from(tab, "need")
    expect shown(tab, ".left-out")[0].contains("already advanced")
  }
}

test "a quote that's the same after midnight can still be confirmed, and is taken on the new day" {
  with Clock = clock_at("2027-01-09T23:59:00-03:00") {
    tab = open_in(brazil)
    tab.click(css(".early .take"))
    wait(2m)
    expect shown(tab, ".today") == ["Today, Jan 10"] and tab.count(role(:alert)) == 0
    tab.click("Confirm")
    expect listed(tab)
      == ["Jan 10, 2027 | Jan 11, 2027 | 2.00% | 648 | R$ 6,146.46 | R$ 70,159.31 | Undo"]
  }
}

test "paid on the day, a confirmation that's open when that day begins is refused" {
  // On Friday the 22nd, it's too late for an advance that's needed by Sunday.
  (eve, by) = each(("2027-01-19", "2027-01-20"), ("2027-01-21", "2027-01-24"))
  with Clock = clock_at("{eve}T23:59:00-03:00") {
    tab = open_in(brazil)
    tab.click(on_the_day)
    ask_for(tab, "100,000", by)
    tab.click(css(".need .take"))
    expect tab.is_visible("Confirm")
    wait(2m)
    expect not tab.is_visible("Confirm")
    tab.click("Close")
    expect shown(tab, ".need .answer")[0].starts_with("Choose a date from")
    expect tab.count(css(".need .take")) == 0 and listed(tab).is_empty()
  }
}

test "playing the year pauses for a confirmation, so that its quote holds still" {
  tab = open_in(brazil)
  tab.click("Play the year")
  wait(6s)
  tab.click(css(".early .take"))
  wait(2s)
  tab.click("Confirm")
  expect tab.is_visible("Nothing in this selection can be paid early.")
}
