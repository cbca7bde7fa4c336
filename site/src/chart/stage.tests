// How the chart's parts share the panel, and how it scrolls.
import test_tabs { css, open_blank_tab, open_tab, wait }
import ../driving { brazil, noon_on, open_in, select_dates, take_from }

with test_tabs

test "on a phone the page fits, and the chart scrolls to what's selected" {
  tab = open_blank_tab()
  tab.resize(360, 740)
  tab.visit("/")
  for preset in ["Black Friday week", "All sales", "Next 30 days"] {
    tab.click(preset)
    wait(1s)
    expect tab.bounding_box(css(".outline")).overlaps(tab.bounding_box(css("#scroller")))
    expect not tab.overflows_horizontally(css("html"))
  }
}

test "the label for today doesn't hide the threads of the next deposit" {
  tab = open_tab("/")
  tab.resize(1440, 900)
  tab.click("Next deposit")
  label = tab.bounding_box(css(".today span"))
  expect not tab.bounding_boxes(css(".threads path")).any(thread => thread.overlaps(label))
}

test "at any width, the label for today is by its line, and covers nothing that's drawn or written" {
  set_time_limit(120s)

  // The sales calendar is short on the first of these, and long on the second.
  with Clock = noon_on(each("2027-03-01", "2027-05-31")) {
    tab = open_in(brazil)
    for shop in ["Furniture", "Bakery"] {
      tab.click(shop)
      for width in [360, 1149, 1150, 1250, 1349, 1350, 1600] {
        tab.resize(width, 900)
        label = tab.bounding_box(css(".today span"))
        expect (label.x - tab.bounding_box(css(".today")).x).abs() < label.width
        others =
          tab.bounding_boxes(css(".threads, .days, .bars, .bars text, .months, .caption > *"))
        expect not others.any(other => other.overlaps(label))
      }
    }
  }
}

test "on a phone, a selection isn't left under the weekdays' names" {
  set_time_limit(120s)
  tab = open_blank_tab()
  tab.resize(360, 740)
  tab.visit("/")
  select_dates(tab, "sales", "2026-11-23", "2026-11-23")
  for _ in 0..10 {
    tab.press_in(css(".sales .days"), "left")
    wait(1s)
    (outline, names) =
      (tab.bounding_box(css(".outline")), tab.bounding_box(css(".sales .weekdays")))
    expect outline.x + outline.width > names.x + names.width
  }
}

test "with everything advanced, the caption stays clear of the deposits, and the holes fit" {
  set_time_limit(120s)
  tab = open_tab("/")
  tab.click("Deposits of March 2026")
  tab.key_down("shift")
  tab.click("Deposits of February 2028")
  tab.key_up("shift")
  take_from(tab, "early")
  for width in [1150, 1300, 1600] {
    tab.resize(width, 900)
    expect not tab.bounding_box(css(".caption")).overlaps(tab.bounding_box(css(".deposits .days")))
    bars = tab.bounding_box(css(".deposits .bars"))
    expect tab.bounding_boxes(css(".bars .hole"))
      .all(hole => hole.y + hole.height < bars.y + bars.height + 1.0)
  }
}
