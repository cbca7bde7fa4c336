import test_tabs { BrowserTab, css, open_tab, wait }
import time { Date }
import ../by_hand { black_friday_week, landing_between, offered, on, reais, sold_between }
import ../driving { march_1, march_2, none_yet, select_dates, shown, take_from }
import ./measuring { column, number_at, square }

with test_tabs

fn tip(tab: BrowserTab, lane: Str, date: Str) -> Text {
  (tab.attribute(css(square(lane, on(date))), "data-tip") else "").replace("\u{a0}", " ")
}

test "the calendars have a square for each day, and say why the banks are closed" {
  tab = open_tab("/")
  expect tab.count(css(".sales .day")) == 366 and tab.count(css(".deposits .day")) == 731
  expect tab.count(css(`.holiday[data-tip="Tue, Feb 9, 2027 · Carnival, so no deposit"]`)) == 1
  expect tab.count(css(`.closed[data-tip="Sun, Feb 7, 2027 · Weekend, so no deposit"]`)) == 1
  expect tab.count(css(".sales .closed")) == 0
}

test "selected sales light up just the days on which their money lands" {
  tab = open_tab("/")
  paydays = Set.of(black_friday_week(march_1).filter(it => it.cash() > 0).map(it => it.lands))
  expect tab.count(css(".deposits .lit")) == paydays.size
  for day in paydays { expect tab.count(css("{square("deposits", day)}.lit")) == 1 }
}

test "selected deposits light up just the days of the sales behind them" {
  tab = open_tab("/")
  tab.click("Deposits of January 2028")
  landing =
    landing_between(on("2028-01-01"), on("2028-01-31"), today: march_1).filter(it => it.cash() > 0)
  days = Set.of(landing.map(it => it.sold))
  expect tab.count(css(".sales .lit")) == days.size
  for day in days { expect tab.count(css("{square("sales", day)}.lit")) == 1 }
}

test "a square's tip has the day's amount, and the selection's part of it" {
  tab = open_tab("/")
  sold = sold_between(on("2026-11-27"), on("2026-11-27"), today: march_1).sum(it => it.net + it.fee)
  expect tip(tab, "sales", "2026-11-27") == "Fri, Nov 27, 2026 · {reais(sold)}"
  whole = landing_between(on("2026-12-28"), on("2026-12-28"), today: march_1).sum(it => it.cash())
  part = black_friday_week(march_1).filter(it => it.lands == on("2026-12-28")).sum(it => it.cash())
  expect tip(tab, "deposits", "2026-12-28") == "Mon, Dec 28, 2026 · {reais(part)} of {reais(whole)}"
}

test "whatever a deposit's tip says, the caption says too when its day is selected by keyboard" {
  set_time_limit(120s)
  tab = open_tab("/")
  opening = on("2026-03-01").day_number()
  for day in opening..opening + 731 {
    date = Date.from_day_number(day)

    // That's every holiday, and a spread of the other days.
    if holiday(day) is none and day % 45 != 0 { continue }
    select_dates(tab, "deposits", "{date}", "{date}")
    said = tip(tab, "deposits", "{date}").cut_text(" · ").1 else panic("a tip has two parts")
    expected = match said {
      "Weekend, so no deposit" => "The banks are closed"
      "R$ 0.00" => if date > march_1 { none_yet } else { "No money lands then." }
      else => said.replace(", so no deposit", "")
    }

    expect shown(tab, ".story")[0].contains(expected)
  }
}

test "the brightest square is the one that gets the most of the selection" {
  tab = open_tab("/")
  var days = Map<Date, Int>()
  for it in black_friday_week(march_1) { days.get_or_insert(it.lands, 0) += it.cash() }
  most = days.values().max() else 0
  for day, amount in days {
    if amount == 0 { continue }
    drawn = number_at(tab, square("deposits", day), "fill-opacity")
    expect (drawn - 0.35 - 0.65 * (F64(amount) / F64(most)).sqrt()).abs() < 0.001
  }
}

test "today is marked on both calendars, and the bars' scale is labeled" {
  tab = open_tab("/")
  expect tab.count(css(".now[cx='642'][cy='6']")) == 2
  expect shown(tab, ".bars text") == ["R$ 100k a week", "R$ 50k a week"]
  sold = black_friday_week(march_1).sum(it => it.net + it.fee)
  per_centavo = number_at(tab, `.sales .part[x="469"]`, "height") / F64(sold)
  expect (number_at(tab, ".deposits .mark", "y1") - 50_000_00.0 * per_centavo).abs() < 0.001
}

test "each month is labeled with what the selection brings in it" {
  tab = open_tab("/")
  march = black_friday_week(march_1)
    .filter(it => "{it.lands}".starts_with("2027-03"))
    .sum(it => it.cash())
  thousands = (F64(march) / 100_000.0).to_fixed(1)
  expect shown(tab, `[aria-label="Deposits of March 2027"] .amount`) == ["{thousands}k"]
}

test "a month's name is over its first week" {
  tab = open_tab("/")
  name = tab.bounding_box(css(`[aria-label="Deposits of June 2026"] span`))
  expect (name.x - tab.bounding_box(css(square("deposits", on("2026-06-01")))).x).abs() < 4.0
}

test "each row of each calendar has its weekday's name, however far the chart has scrolled" {
  set_time_limit(120s)
  tab = open_tab("/")
  for (width, scroll) in [(1440, 0.0), (1150, 0.0), (360, 0.0), (360, 300.0), (360, 2000.0)] {
    tab.resize(width, 900)
    tab.scroll_by(css("#scroller"), scroll, 0.0)
    wait(1s)
    frame = tab.bounding_box(css("#scroller"))
    for lane in ["sales", "deposits"] {
      expect shown(tab, ".{lane} .weekdays span")
        == ["Mon", "Tue", "Wed", "Thu", "Fri", "Sat", "Sun"]
      days = tab.bounding_box(css(".{lane} .days"))
      expect (days.x < frame.x) == (scroll > 0.0)
      for row, name in tab.bounding_boxes(css(".{lane} .weekdays span")) {
        middle = days.y + days.height * (F64(row) + 0.5) / 7.0
        expect (name.y + name.height / 2.0 - middle).abs() < 1.0 and (name.x - frame.x).abs() < 1.0
        if scroll == 0.0 { expect not name.overlaps(days) }
      }
    }
  }
}

test "the bars of both lanes are to one scale" {
  tab = open_tab("/")
  sales_bar = number_at(tab, `.sales .part[x="469"]`, "height")
  per_centavo = sales_bar / F64(black_friday_week(march_1).sum(it => it.net + it.fee))
  whole = landing_between(on("2026-12-28"), on("2027-01-03"), today: march_1).sum(it => it.cash())
  part = black_friday_week(march_1).filter(it => column(it.lands) == 44).sum(it => it.cash())
  for (class, amount) in [("whole", whole), ("part", part)] {
    drawn = number_at(tab, ".deposits .{class}[x='529']", "height")
    expect (drawn - F64(amount) * per_centavo).abs() < 0.001
  }
}

test "an advance leaves an outline that goes on from each week's bar, to the bars' scale" {
  tab = open_tab("/")
  expect tab.count(css(".hole")) == 0
  take_from(tab, "early")
  expect tab.is_visible("Advanced from this week")
  var lost = Map<Int, Int>()
  for it in offered(black_friday_week(march_1), march_2) {
    lost.get_or_insert(column(it.lands), 0) += it.net
  }

  expect tab.count(css(".bars .hole")) == lost.size
  sold = black_friday_week(march_1).sum(it => it.net + it.fee)
  per_centavo = number_at(tab, `.sales .part[x="469"]`, "height") / F64(sold)
  for week, amount in lost {
    (hole, bar) = (".deposits .hole[x='{12 * week + 1}']", ".deposits .whole[x='{12 * week + 1}']")
    expect (number_at(tab, hole, "height") - F64(amount) * per_centavo).abs() < 0.001
    expect number_at(tab, hole, "y") == number_at(tab, bar, "height")
  }

  // The threads end where the money now lands, which is in today's week at the latest.
  paid = black_friday_week(march_1).filter(it => it.cash() > 0 and it.lands <= march_2)
  weeks = Set.of(paid.map(it => column(it.lands)) + [column(march_2)])
  expect tab.count(css(".threads path")) == weeks.size
}
