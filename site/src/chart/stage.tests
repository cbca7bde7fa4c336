import test_tabs { BrowserTab, css, open_blank_tab, open_tab, wait }
import time { Date }
import ../by_hand { black_friday_week, landing_between, offered, on, reais, sold_between, week_of }
import ../driving {
  brazil, march_1, march_2, none_yet, noon_on, open_in, select_dates, shown, take_from,
}
import ../rules/calendar { holiday }

with test_tabs

fn number_at(tab: BrowserTab, selector: Str, attribute: Str) -> F64 {
  tab.attribute(css(selector), attribute)?.to_float() else panic("{selector} has no {attribute}")
}

fn column(date: Date) -> Int { week_of(date, today: march_1) }

fn square(lane: Str, date: Date) -> Text {
  ".{lane} .day[x='{12 * column(date) + 1}'][y='{12 * date.weekday() - 11}']"
}

fn tip(tab: BrowserTab, lane: Str, date: Str) -> Text {
  (tab.attribute(css(square(lane, on(date))), "data-tip") else "").replace("\u{a0}", " ")
}

test "selected sales light up just the days on which their money lands" {
  tab = open_tab("/")
  paydays = Set.of(black_friday_week(march_1).filter(it => it.cash() > 0).map(it => it.lands))
  expect tab.count(css(".deposits .lit")) == paydays.size
  for day in paydays { expect tab.count(css("{square("deposits", day)}.lit")) == 1 }
}

test "selected deposits light up just the days of the sales behind them" {
  tab = open_tab("/")
  tab.click("Deposits of January 2028")
  landing =
    landing_between(on("2028-01-01"), on("2028-01-31"), today: march_1).filter(it => it.cash() > 0)
  days = Set.of(landing.map(it => it.sold))
  expect tab.count(css(".sales .lit")) == days.size
  for day in days { expect tab.count(css("{square("sales", day)}.lit")) == 1 }
}

test "a square's tip has the day's amount, and the selection's part of it" {
  tab = open_tab("/")
  sold = sold_between(on("2026-11-27"), on("2026-11-27"), today: march_1).sum(it => it.net + it.fee)
  expect tip(tab, "sales", "2026-11-27") == "Fri, Nov 27, 2026 · {reais(sold)}"
  whole = landing_between(on("2026-12-28"), on("2026-12-28"), today: march_1).sum(it => it.cash())
  part = black_friday_week(march_1).filter(it => it.lands == on("2026-12-28")).sum(it => it.cash())
  expect tip(tab, "deposits", "2026-12-28") == "Mon, Dec 28, 2026 · {reais(part)} of {reais(whole)}"
}

test "whatever a deposit's tip says, the caption says too when its day is selected by keyboard" {
  set_time_limit(120s)
  tab = open_tab("/")
  opening = on("2026-03-01").day_number()
  for day in opening..opening + 731 {
    date = Date.from_day_number(day)

    // That's every holiday, and a spread of the other days.
    if holiday(day) is none and day % 45 != 0 { continue }
    select_dates(tab, "deposits", "{date}", "{date}")
    said = tip(tab, "deposits", "{date}").cut_text(" · ").1 else panic("a tip has two parts")
    expected = match said {
      "Weekend, so no deposit" => "The banks are closed"
      "R$ 0.00" => if date > march_1 { none_yet } else { "No money lands then." }
      else => said.replace(", so no deposit", "")
    }

    expect shown(tab, ".story")[0].contains(expected)
  }
}

test "each month is labeled with what the selection brings in it" {
  tab = open_tab("/")
  march = black_friday_week(march_1)
    .filter(it => "{it.lands}".starts_with("2027-03"))
    .sum(it => it.cash())
  thousands = (F64(march) / 100_000.0).to_fixed(1)
  expect shown(tab, `[aria-label="Deposits of March 2027"] .amount`) == ["{thousands}k"]
}

test "the bars of both lanes are to one scale" {
  tab = open_tab("/")
  sales_bar = number_at(tab, `.sales .part[x="469"]`, "height")
  per_centavo = sales_bar / F64(black_friday_week(march_1).sum(it => it.net + it.fee))
  whole = landing_between(on("2026-12-28"), on("2027-01-03"), today: march_1).sum(it => it.cash())
  part = black_friday_week(march_1).filter(it => column(it.lands) == 44).sum(it => it.cash())
  for (class, amount) in [("whole", whole), ("part", part)] {
    drawn = number_at(tab, ".deposits .{class}[x='529']", "height")
    expect (drawn - F64(amount) * per_centavo).abs() < 0.001
  }
}

test "a thread runs to each week that the selection pays into, and is as wide as its share" {
  tab = open_tab("/")
  var weeks = Map<Int, Int>()
  for it in black_friday_week(march_1) {
    if it.cash() > 0 { weeks.get_or_insert(column(it.lands), 0) += it.cash() }
  }

  largest = weeks.values().max() else 1
  expect tab.count(css(".threads path")) == weeks.size
  for week, amount in weeks {
    width = number_at(tab, ".threads [d^='M474 0'][d$=' {12 * week + 6} 130']", "stroke-width")
    expect (width - max(8.0 * F64(amount) / F64(largest), 0.5)).abs() < 0.001
  }
}

test "one thread from the left edge stands for the sales from before the calendar" {
  tab = open_tab("/")
  tab.click("Deposits of December 2026")
  landing =
    landing_between(on("2026-12-01"), on("2026-12-31"), today: march_1).filter(it => it.cash() > 0)
  var threads = Map<(Int, Int), Int>(), earlier = Map<Int, Int>()
  for it in landing {
    if it.sold < on("2026-03-01") {
      earlier.get_or_insert(column(it.lands), 0) += it.cash()
    } else {
      threads.get_or_insert((column(it.sold), column(it.lands)), 0) += it.cash()
    }
  }

  expect earlier.size > 1 and tab.count(css(".threads path")) == threads.size + 1
  (brought, busiest) = (earlier.values().sum(), earlier.keys().max_by(week => earlier[week]) else 0)
  width = number_at(tab, ".threads [d^='M0 '][d$=' {12 * busiest + 6} 130']", "stroke-width")
  largest = max(threads.values().max() else 0, brought)
  expect (width - 8.0 * F64(brought) / F64(largest)).abs() < 0.001

  tab.click("All sales")
  expect tab.count(css(".threads [d^='M0 ']")) == 0
}

test "the caption tells the selection's story" {
  tab = open_tab("/")
  week = black_friday_week(march_1)
  (count, cash) = (Set.of(week.map(it => it.receipt)).size, week.sum(it => it.cash()))
  waited = week.sum(it => it.cash() * time.days_between(it.sold, it.lands))
  expect shown(tab, ".caption h2") == ["Nov 23 – Nov 29, 2026"]
  expect shown(tab, ".story")[0].starts_with(
    "{count} sales worth {reais(week.sum(it => it.net + it.fee))}, paid out as {reais(cash)} in "
  )
  expect shown(tab, ".caption dd")[..3] == [
    "{(F64(waited) / F64(cash)).to_fixed(0)} days",
    reais(week.sum(it => it.fee)),
    reais(week.filter(it => it.lands > march_1).sum(it => it.cash())),
  ]
}

fn chart_below_story(tab: BrowserTab) -> F64 {
  tab.bounding_box(css(".sales .days")).y - tab.bounding_box(css(".story")).y
}

test "at any width, the caption has room for its longest story, so a drag doesn't move the chart" {
  set_time_limit(120s)
  tab = open_tab("/")
  for width in [320, 360, 430, 545, 800, 1150, 1300, 1600] {
    tab.resize(width, 800)
    select_dates(tab, "deposits", "2026-03-01", "2028-02-29")
    expect shown(tab, ".story")[0].ends_with("the calendar begins. New sales will add to it.")
    expect shown(tab, ".caption dt")[3].starts_with("Cost to get R$")
    expect not tab.overflows_horizontally(css("html, .caption dl"))
    (longest, drop) = (tab.bounding_box(css(".story")).height, chart_below_story(tab))
    select_dates(tab, "deposits", "2028-02-25", "2028-02-25")
    expect (tab.bounding_box(css(".story")).height - longest).abs() < 1.0
    expect (chart_below_story(tab) - drop).abs() < 1.0
  }
}

test "on a phone the page fits, and the chart scrolls to what's selected" {
  tab = open_blank_tab()
  tab.resize(360, 740)
  tab.visit("/")
  for preset in ["Black Friday week", "All sales", "Next 30 days"] {
    tab.click(preset)
    wait(1s)
    expect tab.bounding_box(css(".outline")).overlaps(tab.bounding_box(css("#scroller")))
    expect not tab.overflows_horizontally(css("html"))
  }
}

test "today is marked on both calendars, and the bars' scale is labeled" {
  tab = open_tab("/")
  expect tab.count(css(".now[cx='642'][cy='6']")) == 2
  expect shown(tab, ".bars text") == ["R$ 100k a week", "R$ 50k a week"]
  sold = black_friday_week(march_1).sum(it => it.net + it.fee)
  per_centavo = number_at(tab, `.sales .part[x="469"]`, "height") / F64(sold)
  expect (number_at(tab, ".deposits .mark", "y1") - 50_000_00.0 * per_centavo).abs() < 0.001
}

test "the brightest square is the one that gets the most of the selection" {
  tab = open_tab("/")
  var days = Map<Date, Int>()
  for it in black_friday_week(march_1) { days.get_or_insert(it.lands, 0) += it.cash() }
  most = days.values().max() else 0
  for day, amount in days {
    if amount == 0 { continue }
    drawn = number_at(tab, square("deposits", day), "fill-opacity")
    expect (drawn - 0.35 - 0.65 * (F64(amount) / F64(most)).sqrt()).abs() < 0.001
  }
}

test "a month's name is over its first week" {
  tab = open_tab("/")
  name = tab.bounding_box(css(`[aria-label="Deposits of June 2026"] span`))
  expect (name.x - tab.bounding_box(css(square("deposits", on("2026-06-01")))).x).abs() < 4.0
}

test "the label for today doesn't hide the threads of the next deposit" {
  tab = open_tab("/")
  tab.resize(1440, 900)
  tab.click("Next deposit")
  label = tab.bounding_box(css(".today span"))
  expect not tab.bounding_boxes(css(".threads path")).any(thread => thread.overlaps(label))
}

test "at any width, the label for today is by its line, and covers nothing that's drawn or written" {
  set_time_limit(120s)

  // The sales calendar is short on the first of these, and long on the second.
  with Clock = noon_on(each("2027-03-01", "2027-05-31")) {
    tab = open_in(brazil)
    for shop in ["Furniture", "Bakery"] {
      tab.click(shop)
      for width in [360, 1149, 1150, 1250, 1349, 1350, 1600] {
        tab.resize(width, 900)
        label = tab.bounding_box(css(".today span"))
        expect (label.x - tab.bounding_box(css(".today")).x).abs() < label.width
        others =
          tab.bounding_boxes(css(".threads, .days, .bars, .bars text, .months, .caption > *"))
        expect not others.any(other => other.overlaps(label))
      }
    }
  }
}

test "each row of each calendar has its weekday's name, however far the chart has scrolled" {
  set_time_limit(120s)
  tab = open_tab("/")
  for (width, scroll) in [(1440, 0.0), (1150, 0.0), (360, 0.0), (360, 300.0), (360, 2000.0)] {
    tab.resize(width, 900)
    tab.scroll_by(css("#scroller"), scroll, 0.0)
    wait(1s)
    frame = tab.bounding_box(css("#scroller"))
    for lane in ["sales", "deposits"] {
      expect shown(tab, ".{lane} .weekdays span")
        == ["Mon", "Tue", "Wed", "Thu", "Fri", "Sat", "Sun"]
      days = tab.bounding_box(css(".{lane} .days"))
      expect (days.x < frame.x) == (scroll > 0.0)
      for row, name in tab.bounding_boxes(css(".{lane} .weekdays span")) {
        middle = days.y + days.height * (F64(row) + 0.5) / 7.0
        expect (name.y + name.height / 2.0 - middle).abs() < 1.0 and (name.x - frame.x).abs() < 1.0
        if scroll == 0.0 { expect not name.overlaps(days) }
      }
    }
  }
}

test "on a phone, a selection isn't left under the weekdays' names" {
  set_time_limit(120s)
  tab = open_blank_tab()
  tab.resize(360, 740)
  tab.visit("/")
  select_dates(tab, "sales", "2026-11-23", "2026-11-23")
  for _ in 0..10 {
    tab.press_in(css(".sales .days"), "left")
    wait(1s)
    (outline, names) =
      (tab.bounding_box(css(".outline")), tab.bounding_box(css(".sales .weekdays")))
    expect outline.x + outline.width > names.x + names.width
  }
}

test "an advance leaves an outline that goes on from each week's bar, to the bars' scale" {
  tab = open_tab("/")
  expect tab.count(css(".hole")) == 0
  take_from(tab, "early")
  expect tab.is_visible("Advanced from this week")
  var lost = Map<Int, Int>()
  for it in offered(black_friday_week(march_1), march_2) {
    lost.get_or_insert(column(it.lands), 0) += it.net
  }

  expect tab.count(css(".bars .hole")) == lost.size
  sold = black_friday_week(march_1).sum(it => it.net + it.fee)
  per_centavo = number_at(tab, `.sales .part[x="469"]`, "height") / F64(sold)
  for week, amount in lost {
    (hole, bar) = (".deposits .hole[x='{12 * week + 1}']", ".deposits .whole[x='{12 * week + 1}']")
    expect (number_at(tab, hole, "height") - F64(amount) * per_centavo).abs() < 0.001
    expect number_at(tab, hole, "y") == number_at(tab, bar, "height")
  }

  // The threads end where the money now lands, which is in today's week at the latest.
  paid = black_friday_week(march_1).filter(it => it.cash() > 0 and it.lands <= march_2)
  weeks = Set.of(paid.map(it => column(it.lands)) + [column(march_2)])
  expect tab.count(css(".threads path")) == weeks.size
}

test "with everything advanced, the caption stays clear of the deposits, and the holes fit" {
  set_time_limit(120s)
  tab = open_tab("/")
  tab.click("Deposits of March 2026")
  tab.key_down("shift")
  tab.click("Deposits of February 2028")
  tab.key_up("shift")
  take_from(tab, "early")
  for width in [1150, 1300, 1600] {
    tab.resize(width, 900)
    expect not tab.bounding_box(css(".caption")).overlaps(tab.bounding_box(css(".deposits .days")))
    bars = tab.bounding_box(css(".deposits .bars"))
    expect tab.bounding_boxes(css(".bars .hole"))
      .all(hole => hole.y + hole.height < bars.y + bars.height + 1.0)
  }
}

fn expect_figures_apart_and_level(tab: BrowserTab) {
  for width in [320, 430, 545, 800, 1150, 1280, 1440, 1920] {
    tab.resize(width, 900)
    expect not tab.overflows_horizontally(css("html, .caption :is(dl, dt, dd)"))
    figures = tab.bounding_boxes(css(".caption dd"))
    expect figures.size == 4

    // On a phone they're two to a row.
    for at in if width < 545 { [1, 3][..] } else { [1, 2, 3][..] } {
      (left, right) = (figures[at - 1], figures[at])
      expect right.x - (left.x + left.width) > 19.0 and (right.y - left.y).abs() < 0.5
    }
  }
}

test "at any width, the caption's figures are clearly apart and level, even if a label wraps" {
  set_time_limit(120s)
  with Clock = noon_on("2027-01-08") {
    tab = open_in(brazil)
    tab.click("All sales")
    expect shown(tab, ".caption dt")[3] == "Cost to get R$ 657,283.69 early"
    expect_figures_apart_and_level(tab)
    take_from(tab, "early")
    expect shown(tab, ".caption dd")[1..] == ["R$ 70,578.92", "R$ 631,777.95", "Not offered"]
    expect_figures_apart_and_level(tab)
  }
}

test "the caption's figures are apart and level when the books are full, and each is six digits" {
  set_time_limit(120s)
  with Clock = noon_on("2028-12-29") {
    tab = open_in(brazil)
    tab.type("Monthly rate", "500")
    select_dates(tab, "deposits", "2027-12-01", "2029-12-31")
    expect shown(tab, ".caption dd")[1..].all(it => it.size == "R$ 100,000.00".size)
    expect_figures_apart_and_level(tab)
  }
}

test "on a wide page, the caption's figures don't jump when a label wraps" {
  set_time_limit(120s)
  tab = open_tab("/")
  for width in [1150, 1280] {
    tab.resize(width, 900)
    (wrapped, plain) = (cost_in_caption(tab, "All sales"), cost_in_caption(tab, "Next deposit"))
    expect wrapped.0 > plain.0 + 10.0 and (wrapped.1 - plain.1).abs() < 0.5
  }
}

// Returns the height of the cost's label, and how far its figure is below the caption's top.
fn cost_in_caption(tab: BrowserTab, preset: Str) -> (F64, F64) {
  tab.click(preset)
  label = tab.bounding_box(css(".caption dl > :last-child dt"))
  figure = tab.bounding_box(css(".caption dl > :last-child dd"))
  (label.height, figure.y - tab.bounding_box(css(".caption")).y)
}
