// Advances are kept in the browser, and shared by its tabs. Each test starts on January 8, 2027.
import test_tabs { BrowserTab, css, open_tab, role }
import ../driving {
  alerts, ask_for, brazil, dropped, erased, listed, noon_on, on_the_day, open_in, shown, take_from,
  unreadable, unsaved,
}
import ../sample_advances {
  old_save, on_the_day_payroll_row, payroll_row, sofa_installment, store_advances, take_payroll,
}

with test_tabs
with Clock = noon_on("2027-01-08")

const other_tab =
  "Nothing was taken. The quote changed, because an advance was taken or undone in another tab."

fn open_confirmation(amount: Str) -> BrowserTab {
  tab = open_in(brazil)
  ask_for(tab, amount, "2027-01-20")
  tab.click(css(".need .take"))
  tab
}

test "a quote that two tabs are confirming is taken once, for just its shop and set of receipts" {
  set_time_limit(120s)
  (first, second) = (open_confirmation("100,000"), open_confirmation("100,000"))
  expect second.is_visible("Confirm")
  first.click("Confirm")
  expect shown(second, "dialog .alert") == [other_tab] and not second.is_visible("Confirm")
  second.click("Close")
  expect listed(first) == [payroll_row] and listed(second) == [payroll_row]
  first.reload()
  expect listed(first) == [payroll_row]

  first.click("Boutique")
  expect listed(first).is_empty() and first.count(css(".hole")) == 0
  second.click("New receipts")
  expect listed(second).is_empty() and second.count(css(".hole")) == 0

  // Their advances don't disturb the first one.
  take_from(first, "early")
  take_from(second, "early")
  first.click("Undo")
  second.reload()
  expect listed(second) == [payroll_row]
}

test "another tab's undo is followed, and stops a confirmation whose quote it changes" {
  first = open_in(brazil)
  take_payroll(first)
  second = open_confirmation("110,000")
  first.click("Undo")
  expect shown(second, "dialog .alert") == [other_tab]
  second.press("escape")
  expect listed(second).is_empty()
}

test "a confirmation goes ahead if another tab's advance leaves its quote as it was" {
  (first, second) = (open_in(brazil), open_in(brazil))
  second.click("Deposits of June 2027")
  take_from(second, "early")
  first.click("Deposits of July 2027")
  first.click(css(".early .take"))
  second.click("Undo")
  first.click("Confirm")
  expect listed(first).size == 1 and listed(second) == listed(first)
}

test "a tab that missed another's save doesn't take its old quote, or undo the wrong advance" {
  first = open_in(brazil)
  take_payroll(first)
  saved = first.stored(:local, "advances") else panic("the advance was saved")
  first.click("Undo")
  take_from(first, "early")
  replaced = first.stored(:local, "advances") else panic("the advance was saved")

  behind = open_in(brazil)
  behind.store(:local, "advances", none)
  behind.click(css(".early .take"))
  behind.store(:local, "advances", saved, is_heard: false)
  behind.click("Confirm")
  expect shown(behind, "dialog .alert") == [other_tab] and listed(behind) == [payroll_row]
  behind.click("Close")

  behind.store(:local, "advances", replaced, is_heard: false)
  behind.click("Undo")
  expect behind.is_visible("That advance has arrived, or was undone in another tab.")
  expect shown(behind, ".advances tbody b") == ["R$ 70,159.31"]
}

test "if saving fails, the page says so until a save works" {
  tab = open_in(brazil)
  tab.set_storage_full(true)
  take_payroll(tab)
  expect alerts(tab) == [unsaved]
  expect listed(tab) == [payroll_row]
  tab.set_storage_full(false)
  take_from(tab, "early")
  expect tab.count(role(:alert)) == 0
  tab.reload()
  expect listed(tab).size == 2
}

// The first tab takes two advances, and only the older one is saved. There's room again afterwards.
fn tabs_after_a_failed_save() -> (BrowserTab, BrowserTab) {
  (first, second) = (open_in(brazil), open_in(brazil))
  take_payroll(first)
  first.set_storage_full(true)
  take_from(first, "early")
  expect shown(first, ".advances tbody :is(td, th):nth-child(4)") == ["567", "306"]
  expect listed(second) == [payroll_row]
  first.set_storage_full(false)
  (first, second)
}

test "another tab's save wins over unsaved changes, and the tab says so and goes on saving" {
  set_time_limit(120s)
  (first, second) = tabs_after_a_failed_save()
  second.click("Undo")
  expect listed(first).is_empty() and listed(second).is_empty()
  expect alerts(first) == [dropped] and alerts(second).is_empty()

  ask_for(first, "65,000", "2027-01-20")
  take_from(first, "need")
  expect alerts(first).is_empty()
  for tab in [first, second] {
    taken = "Jan 8, 2027 | Jan 11, 2027 | 2.00% | 54 | R$ 36.05 | R$ 5,276.35 | Undo"
    expect listed(tab) == [taken]
    tab.reload()
    expect listed(tab) == [taken]
  }
}

test "unsaved changes are saved with the next save that works, even if it's for another shop" {
  set_time_limit(120s)
  (first, second) = tabs_after_a_failed_save()
  both = listed(first)
  first.click("Boutique")
  expect alerts(first) == [unsaved]
  ask_for(first, "30,000", "2027-01-20")
  take_from(first, "need")
  expect alerts(first).is_empty()
  for tab in [first, second] {
    tab.reload()
    expect listed(tab) == both
    tab.click("Boutique")
    expect shown(tab, ".advances tbody :is(:nth-child(4), :nth-child(5))") == ["89", "R$ 68.88"]
  }
}

test "a loss that a change brings to light is told, until the change after that" {
  set_time_limit(120s)
  (first, second) = tabs_after_a_failed_save()
  second.close()
  first.store(:local, "advances", `{"advances":[]}`, is_heard: false)
  first.click("Boutique")
  take_from(first, "early")
  expect alerts(first) == [dropped] and listed(first).size == 1
  first.click("Furniture")
  expect alerts(first) == [dropped] and listed(first).is_empty()
  take_payroll(first)
  expect alerts(first).is_empty()
}

test "an advance that the first version saved still opens, beside one that's paid on the day" {
  tab = open_in(brazil)
  tab.click(on_the_day)
  store_advances(tab, 1, old_save([sofa_installment]))

  // The saved advance brings R$ 735.43 of this, which leaves the payroll's shortfall.
  ask_for(tab, "100,735.43", "2027-01-20")
  take_from(tab, "need")
  tab.reload()
  expect listed(tab) == [
    on_the_day_payroll_row,
    "Jan 8, 2027 | Jan 11, 2027 | 2.00% | 1 | R$ 55.35 | R$ 735.43 | Undo",
  ]
}

test "saved advances that can't be read are reported, and the page goes on without them" {
  tab = open_in(brazil)
  take_payroll(tab)
  saved = tab.stored(:local, "advances") else panic("the advance was saved")
  damaged = each(saved[..100], saved.replace(`"rate":200`, `"rate":-1`))
  tab.store(:local, "advances", damaged)
  tab.reload()
  expect alerts(tab) == [unreadable]
  take_payroll(tab)
  expect listed(tab) == [payroll_row] and tab.count(role(:alert)) == 0
  expect tab.stored(:local, "advances.unread") == damaged
}

test "a failed save's warning replaces that of unreadable advances, and a save clears both" {
  set_time_limit(120s)
  tab = open_in(brazil)
  tab.store(:local, "advances", "damaged")
  tab.reload()
  expect alerts(tab) == [unreadable]
  tab.set_storage_full(true)
  take_payroll(tab)
  expect alerts(tab) == [unsaved]
  tab.set_storage_full(false)
  take_from(tab, "early")
  expect alerts(tab).is_empty()
  tab.reload()
  expect shown(tab, ".advances tbody :is(td, th):nth-child(4)") == ["567", "306"]
}

test "a tab that's open when the saved advances are damaged keeps its own, and saves them again" {
  tab = open_in(brazil)
  take_payroll(tab)
  tab.store(:local, "advances", "damaged")
  expect alerts(tab) == [unreadable]
  take_from(tab, "early")
  expect alerts(tab).is_empty() and tab.stored(:local, "advances.unread") == "damaged"
  tab.reload()
  expect listed(tab).size == 2
}

test "a tab tells when its advances have been erased, and can save the same one again" {
  tab = open_in(brazil)
  take_payroll(tab)
  is_heard = each(true, false)
  tab.store(:local, "advances", none, is_heard: is_heard)
  if not is_heard { tab.click("Undo") }
  expect alerts(tab) == [erased] and listed(tab).is_empty()
  take_payroll(tab)
  expect alerts(tab).is_empty()
  tab.reload()
  expect listed(tab) == [payroll_row]
}

test "a tab tells when its advance is gone because another tab started afresh and saved" {
  set_time_limit(120s)
  (tab, afresh) = (open_in(brazil), open_tab("/", browser: "afresh"))
  take_payroll(tab)
  afresh.click(each("Furniture", "Boutique"))
  take_from(afresh, "early")

  // Either the tab missed the erasing, or it kept its advance when the saved text was damaged.
  if each(false, true) { tab.store(:local, "advances", "damaged") }
  tab.store(:local, "advances", afresh.stored(:local, "advances"))
  expect not listed(tab).has(payroll_row) and alerts(tab) == [erased]
}
