import test_tabs { BrowserTab, css, open_blank_tab, open_tab }
import ./driving { point_at_day }

with test_tabs

fn lit_days(tab: BrowserTab, lane: Str) -> Int { tab.count(css(".{lane} .day.lit")) }

test "a drag selects the days between its ends, in either direction" {
  tab = open_tab("/")
  expect lit_days(tab, "sales") == 7
  point_at_day(tab, "sales", "2026-09-16")
  tab.pointer_down()
  point_at_day(tab, "sales", "2026-09-25")
  expect lit_days(tab, "sales") == 10
  point_at_day(tab, "sales", "2026-09-14")
  tab.pointer_up()
  point_at_day(tab, "sales", "2026-12-01")
  expect lit_days(tab, "sales") == 3
}

test "a drag across deposits lights only their business days, and the sales behind them" {
  tab = open_tab("/")
  point_at_day(tab, "deposits", "2027-02-05")
  tab.pointer_down()
  point_at_day(tab, "deposits", "2027-02-11")
  tab.pointer_up()
  expect lit_days(tab, "deposits") == 3 and lit_days(tab, "sales") > 50
  expect tab.count(css(".deposits .outline")) == 1 and tab.count(css(".sales .outline")) == 0
}

test "the bars select whole weeks" {
  tab = open_tab("/")
  tab.point_at(css(".sales .bars"), 126.0, 20.0)
  tab.pointer_down()
  tab.point_at(css(".sales .bars"), 138.0, 20.0)
  tab.pointer_up()
  expect lit_days(tab, "sales") == 14
}

test "a month's name selects it, and Shift adds another" {
  tab = open_tab("/")
  tab.click("Sales of June 2026")
  expect lit_days(tab, "sales") == 30
  tab.key_down("shift")
  tab.click("Sales of July 2026")
  expect lit_days(tab, "sales") == 61
}

test "Escape puts back what was selected before the drag" {
  tab = open_tab("/")
  point_at_day(tab, "sales", "2026-09-16")
  tab.pointer_down()
  expect lit_days(tab, "sales") == 1
  tab.press("escape")
  point_at_day(tab, "sales", "2026-09-25")
  tab.pointer_up()
  expect lit_days(tab, "sales") == 7
}

test "a second finger doesn't take over a drag, and a scroll cancels it" {
  tab = open_blank_tab()
  tab.add_touch_screen()
  tab.visit("/")
  tab.finger_down(css(".sales .days"), 100.0, 5.0)
  tab.finger_down(css(".sales .days"), 300.0, 5.0, finger: 2)
  tab.finger_up(finger: 2)
  expect lit_days(tab, "sales") == 1
  tab.cancel_touch()
  expect lit_days(tab, "sales") == 7
}
