// Advances that are paid on the day they're needed, once they're taken. Each test starts on
// January 8, 2027.
import test_tabs { BrowserTab, css, wait }
import ./driving {
  ask_for, brazil, clock_at, listed, noon_on, on_the_day, open_in, select_dates, shown, take_from,
}
import ./sample_advances {
  old_save, on_the_day_payroll_row, sofa_installment, store_advances, take_payroll,
}

with test_tabs
with Clock = noon_on("2027-01-08")

fn open_with_checkbox_on() -> BrowserTab {
  tab = open_in(brazil)
  tab.click(on_the_day)
  tab
}

fn deposit_of(tab: BrowserTab, first: Str, last: Str) -> Text {
  select_dates(tab, "deposits", first, last)
  shown(tab, ".breakdown .total dd")[0]
}

test "the confirmation and the list show the arrival, which is kept after a reload" {
  tab = open_with_checkbox_on()
  ask_for(tab, "100,000", "2027-01-20")
  tab.click(css(".need .take"))
  expect shown(tab, "dialog .total > *") == ["You'd get on Jan 20", "R$ 40,253.66"]
  tab.click("Confirm")
  expect tab.is_visible("Advance taken. It arrives on Jan 20, 2027.")
    and listed(tab) == [on_the_day_payroll_row]
  tab.reload()
  expect listed(tab) == [on_the_day_payroll_row] and not tab.is_checked(on_the_day)
}

test "the whole page goes by the arrival, and its installments are already advanced at once" {
  tab = open_with_checkbox_on()
  take_payroll(tab)
  expect deposit_of(tab, "2027-01-11", "2027-01-11") == "R$ 20,071.93"
  expect deposit_of(tab, "2027-01-20", "2027-01-20") == "R$ 45,326.67"
  expect shown(tab, ".breakdown dd")[1..3] == ["−R$ 1,798.28", "−R$ 130.79"]
  expect shown(tab, ".early dt")[0] == "27 installments, if you wait"
  expect shown(tab, ".early dd")[1] == "−R$ 30.44"
  expect shown(tab, ".left-out .badge") == ["4 refunded", "301 already advanced"]
  expect deposit_of(tab, "2027-01-21", "2027-01-31") == "R$ 5,120.98"
  expect shown(tab, ".advanced-note")
    == ["R$ 40,384.45 was advanced from these days, before its cost."]
}

test "a request for an earlier day neither counts that advance nor quotes its installments" {
  tab = open_with_checkbox_on()
  take_payroll(tab)
  ask_for(tab, "65,000", "2027-01-15")
  expect shown(tab, ".need p b") == ["R$ 38,755.45"]
  expect shown(tab, ".need dt")[0] == "190 installments, if you wait"
  expect shown(tab, ".need dd")[1..] == ["Feb 1, 2027", "−R$ 102.10", "R$ 26,254.02"]
  take_from(tab, "need")
  expect listed(tab) == [
    "Jan 8, 2027 | Jan 15, 2027 | 2.00% | 190 | R$ 102.10 | R$ 26,254.02 | Undo",
    on_the_day_payroll_row,
  ]
}

test "refunds shrink it and it can be undone until it arrives, and then its deposit stays put" {
  set_time_limit(120s)
  tab = open_with_checkbox_on()
  take_payroll(tab)
  tab.click(css(".advances .link"))
  shrunk = "Jan 8, 2027 | Jan 20, 2027 | 2.00% | 300 | R$ 130.27 | R$ 40,097.85"
  for (days, today, action) in [
    (1, "Jan 9", "Undo"), (10, "Jan 19", "Undo"), (1, "Jan 20", "Final"), (2, "Jan 22", "Final"),
  ] {
    wait(24h * days)
    expect shown(tab, ".today") == ["Today, {today}"] and listed(tab) == ["{shrunk} | {action}"]
    if action == "Final" {
      expect shown(tab, ".breakdown .total dd") == ["R$ 45,925.22"]
    }
  }
}

test "a confirmation that's open when its day begins is refused, and nothing arrives late" {
  // On Friday the 22nd, it's too late for an advance that's needed by Sunday.
  (eve, by) = each(("2027-01-19", "2027-01-20"), ("2027-01-21", "2027-01-24"))
  with Clock = clock_at("{eve}T23:59:00-03:00") {
    tab = open_with_checkbox_on()
    ask_for(tab, "100,000", by)
    tab.click(css(".need .take"))
    expect tab.is_visible("Confirm")
    wait(2m)
    expect not tab.is_visible("Confirm")
    tab.click("Close")
    expect shown(tab, ".need .answer")[0].starts_with("Choose a date from")
    expect tab.count(css(".need .take")) == 0 and listed(tab).is_empty()
  }
}

test "an advance that was saved before there was a checkbox still opens, beside a new one" {
  tab = open_with_checkbox_on()
  store_advances(tab, 1, old_save([sofa_installment]))

  // The saved advance brings R$ 735.43 of this, which leaves the payroll's shortfall.
  ask_for(tab, "100,735.43", "2027-01-20")
  take_from(tab, "need")
  tab.reload()
  expect listed(tab) == [
    on_the_day_payroll_row,
    "Jan 8, 2027 | Jan 11, 2027 | 2.00% | 1 | R$ 55.35 | R$ 735.43 | Undo",
  ]
}
