import test_tabs { BrowserTab, css, open_blank_tab, open_tab, role, wait }
import ./driving { brazil, noon_on, open_in, open_slip, point_at_day, shown, take_from }

with test_tabs

fn lit_days(tab: BrowserTab, lane: Str) -> Int { tab.count(css(".{lane} .day.lit")) }

test "a drag selects the days between its ends, in either direction" {
  tab = open_tab("/")
  expect lit_days(tab, "sales") == 7
  point_at_day(tab, "sales", "2026-09-16")
  tab.pointer_down()
  point_at_day(tab, "sales", "2026-09-25")
  expect lit_days(tab, "sales") == 10
  expect tab.attribute(css(".outline"), "points")
    == "348,24 360,24 360,0 372,0 372,60 360,60 360,84 348,84"
  point_at_day(tab, "sales", "2026-09-14")
  tab.pointer_up()
  point_at_day(tab, "sales", "2026-12-01")
  expect lit_days(tab, "sales") == 3
}

test "a drag across deposits lights only their business days, and the sales behind them" {
  tab = open_tab("/")
  point_at_day(tab, "deposits", "2027-02-05")
  tab.pointer_down()
  point_at_day(tab, "deposits", "2027-02-11")
  tab.pointer_up()
  expect lit_days(tab, "deposits") == 3 and lit_days(tab, "sales") > 50
  expect tab.count(css(".deposits .outline")) == 1 and tab.count(css(".sales .outline")) == 0
}

test "the bars select whole weeks" {
  tab = open_tab("/")
  tab.point_at(css(".sales .bars"), 126.0, 20.0)
  tab.pointer_down()
  tab.point_at(css(".sales .bars"), 138.0, 20.0)
  tab.pointer_up()
  expect lit_days(tab, "sales") == 14
}

test "a month's name selects it, and Shift adds another" {
  tab = open_tab("/")
  tab.click("Sales of June 2026")
  expect lit_days(tab, "sales") == 30
  tab.key_down("shift")
  tab.click("Sales of July 2026")
  expect lit_days(tab, "sales") == 61
  tab.click("Deposits of May 2027")
  expect heading(tab) == "Deposits of May 2027"
}

test "Escape puts back what was selected before the drag" {
  tab = open_tab("/")
  point_at_day(tab, "sales", "2026-09-16")
  tab.pointer_down()
  expect lit_days(tab, "sales") == 1
  tab.press("escape")
  point_at_day(tab, "sales", "2026-09-25")
  tab.pointer_up()
  expect lit_days(tab, "sales") == 7
}

test "Escape cancels a drag that's adding to the selection, while Shift is still held" {
  tab = open_tab("/")
  tab.key_down("shift")
  point_at_day(tab, "sales", "2026-11-16")
  tab.pointer_down()
  expect lit_days(tab, "sales") == 14
  tab.press("escape")
  tab.pointer_up()
  expect lit_days(tab, "sales") == 7
}

test "Escape cancels a drag on any part of the chart, whichever key is held" {
  set_time_limit(120s)
  tab = open_tab("/")
  before = heading(tab)
  for held in ["shift", "ctrl", "alt", "meta"] {
    for part in [".sales .days", ".sales .bars", ".deposits .days", ".deposits .bars"] {
      tab.key_down(held)
      tab.point_at(css(part), 126.0, 6.0)
      tab.pointer_down()
      expect shown(tab, ".caption h2") != ["Nov 23 – Nov 29, 2026"]
      tab.press("escape")
      tab.pointer_up()
      tab.key_up(held)
      expect heading(tab) == before
    }
  }
}

test "a second finger doesn't take over a drag, and a scroll cancels it" {
  tab = open_blank_tab()
  tab.add_touch_screen()
  tab.visit("/")
  tab.finger_down(css(".sales .days"), 100.0, 5.0)
  tab.finger_down(css(".sales .days"), 300.0, 5.0, finger: 2)
  tab.finger_up(finger: 2)
  expect lit_days(tab, "sales") == 1
  tab.cancel_touch()
  expect lit_days(tab, "sales") == 7
}

fn heading(tab: BrowserTab) -> Text { shown(tab, ".ledger h2")[0] }

test "the arrow keys slide and stretch the selection, and stop at the calendar's edge" {
  tab = open_tab("/")
  tab.press_in(css(".sales .days"), "right")
  expect heading(tab) == "Sales of Nov 30 – Dec 6, 2026"
  tab.press("shift+up")
  expect heading(tab) == "Sales of Nov 30 – Dec 5, 2026"
  tab.click("Sales of February 2027")
  tab.press_in(css(".sales .days"), "right")
  expect heading(tab) == "Sales of Feb 2 – Mar 1, 2027"

  tab.press_in(css(".deposits .days"), "down")
  tab.press("shift+left")
  expect heading(tab) == "Deposits of Mon, Mar 1, 2027"
}

test "the year plays a week at a time, and goes on from a pause" {
  tab = open_tab("/")
  tab.click("Play the year")
  wait(700ms)
  tab.click("Pause")
  wait(5s)
  expect heading(tab) == "Sales of Mar 9 – Mar 15, 2026"
  tab.click("Play the year")
  expect heading(tab) == "Sales of Mar 16 – Mar 22, 2026"
  wait(20s)
  expect heading(tab) == "Sales of Mon, Mar 1, 2027"
  tab.click("Play the year")
  expect heading(tab) == "Sales of Sun, Mar 1, 2026"
}

test "selecting something stops the year from playing" {
  tab = open_tab("/")
  tab.click("Play the year")
  wait(1s)
  tab.click("Next deposit")
  wait(1s)
  expect heading(tab) == "Deposits of Tue, Mar 2, 2027" and tab.is_visible("Play the year")
}

test "a click right on the line between two squares selects one day, and the page settles" {
  tab = open_tab("/")
  tab.point_at(css(".deposits .days"), 636.0, 42.0)
  tab.pointer_down()
  tab.pointer_up()
  expect lit_days(tab, "deposits") == 1
}

test "a right click leaves the selection alone" {
  tab = open_tab("/")
  tab.right_click(css(".sales .days"))
  expect lit_days(tab, "sales") == 7
}

test "the keyboard can find out which holiday has closed the banks" {
  tab = open_tab("/")
  tab.click("After Carnival")
  tab.press_in(css(".deposits .days"), "up")
  expect shown(tab, ".story")
    == ["The banks are closed for Carnival, so whatever falls due waits until Wed, Feb 10, 2027."]
}

fn are_calendars_in_view(tab: BrowserTab) -> Bool {
  wait(1s)
  tab.bounding_box(css("#calendars")).y > -1.0
}

test "a date in a slip or in the list of advances scrolls to the calendars, but one in the table doesn't" {
  set_time_limit(120s)
  with Clock = noon_on("2027-01-08") {
    tab = open_in(brazil)
    open_slip(tab, 378301)
    expect shown(tab, ".slip li:nth-child(4) > *")
      == ["4", "Mon, Mar 29, 2027", "To come", "R$ 250.75", "Moved from Mar 26, Good Friday"]
    expect not are_calendars_in_view(tab)
    tab.click("Mon, Mar 29, 2027")
    expect tab.count(role(:dialog)) == 0 and heading(tab) == "Deposits of Mon, Mar 29, 2027"
    expect are_calendars_in_view(tab)

    tab.click("Black Friday week")
    take_from(tab, "early")
    expect not are_calendars_in_view(tab)
    tab.click(css(".advances .link"))
    expect heading(tab) == "Deposits of Mon, Jan 11, 2027" and are_calendars_in_view(tab)

    tab.click("Black Friday week")
    tab.click(role(:tab, "Deposits"))
    tab.click("Tue, Nov 24, 2026")
    expect heading(tab) == "Deposits of Tue, Nov 24, 2026" and not are_calendars_in_view(tab)
    expect shown(tab, "[role=tab][aria-selected=true]") == ["Receipts"]
  }
}
