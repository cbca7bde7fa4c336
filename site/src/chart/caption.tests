import random
import test_tabs { BrowserTab, css, open_tab }
import time { Date }
import ../by_hand { all_payouts, black_friday_week, cost_of, offered, reais }
import ../driving { brazil, march_1, march_2, noon_on, open_in, select_dates, shown, take_from }

with test_tabs

test "the caption tells the selection's story" {
  tab = open_tab("/")
  week = black_friday_week(march_1)
  (count, cash) = (Set.of(week.map(it => it.receipt)).size, week.sum(it => it.cash()))
  waited = week.sum(it => it.cash() * time.days_between(it.sold, it.lands))
  expect shown(tab, ".caption h2") == ["Nov 23 – Nov 29, 2026"]
  expect shown(tab, ".story")[0].starts_with(
    "{count} sales worth {reais(week.sum(it => it.net + it.fee))}, paid out as {reais(cash)} in "
  )
  expect shown(tab, ".caption dd")[..3] == [
    "{(F64(waited) / F64(cash)).to_fixed(0)} days",
    reais(week.sum(it => it.fee)),
    reais(week.filter(it => it.lands > march_1).sum(it => it.cash())),
  ]
}

// Returns the caption's last two figures, with their labels.
fn caption_quote(tab: BrowserTab) -> List<Text> { shown(tab, ".caption :is(dt, dd)")[4..] }

test "the caption's cost says whether none, part or all of what's to come is offered" {
  with Clock = noon_on("2027-01-08") {
    tab = open_in(brazil)
    tab.click("Next deposit")
    expect caption_quote(tab)
      == ["Still to come", "R$ 20,071.93", "Cost to get it early", "Not offered"]
    tab.click("Black Friday week")
    expect caption_quote(tab)[2..] == ["Cost to get it early", "R$ 6,146.46"]
    tab.click("Next 30 days")
    expect caption_quote(tab)
      == ["Still to come", "R$ 132,471.22", "Cost to get R$ 112,399.29 early", "R$ 985.45"]
    tab.type("Monthly rate", "0")
    expect caption_quote(tab)[2..] == ["Cost to get R$ 112,399.29 early", "R$ 0.00"]
  }
}

test "in any selection, the caption's cost is of just the money that it names" {
  set_time_limit(120s)
  (side, days_ahead) = each(("sales", 0), ("deposits", 8))
  tab = open_tab("/")
  payouts = all_payouts(march_1)
  var rng = random.new(1), kinds = Set<Text>()
  for _ in 0..40 {
    // These are short runs of days. The deposits are near today, where the offer begins.
    end = march_1.day_number() + days_ahead - rng.below(if side == "sales" { 363 } else { 12 })
    (first, last) = (Date.from_day_number(end - rng.below(3)), Date.from_day_number(end))
    select_dates(tab, side, "{first}", "{last}")
    picked =
      payouts.filter(it => first <= (if side == "sales" { it.sold } else { it.lands }) <= last)
    to_come = picked.filter(it => it.lands > march_1).sum(it => it.cash())
    early = offered(picked, march_2)
    (face, cost) = (early.sum(it => it.net), reais(cost_of(early, 200, march_2)))
    (kind, label, figure) = if face == 0 {
      ("none", "Cost to get it early", "Not offered")
    } else if face == to_come {
      ("all", "Cost to get it early", cost)
    } else {
      ("part", "Cost to get {reais(face)} early", cost)
    }

    kinds.add(kind)
    expect caption_quote(tab) == ["Still to come", reais(to_come), label, figure]
  }

  expect kinds.size == 3
}

fn chart_below_story(tab: BrowserTab) -> F64 {
  tab.bounding_box(css(".sales .days")).y - tab.bounding_box(css(".story")).y
}

test "at any width, the caption has room for its longest story, so a drag doesn't move the chart" {
  set_time_limit(120s)
  tab = open_tab("/")
  for width in [320, 360, 430, 545, 800, 1150, 1300, 1600] {
    tab.resize(width, 800)
    select_dates(tab, "deposits", "2026-03-01", "2028-02-29")
    expect shown(tab, ".story")[0].ends_with("the calendar begins. New sales will add to it.")
    expect shown(tab, ".caption dt")[3].starts_with("Cost to get R$")
    expect not tab.overflows_horizontally(css("html, .caption dl"))
    (longest, drop) = (tab.bounding_box(css(".story")).height, chart_below_story(tab))
    select_dates(tab, "deposits", "2028-02-25", "2028-02-25")
    expect (tab.bounding_box(css(".story")).height - longest).abs() < 1.0
    expect (chart_below_story(tab) - drop).abs() < 1.0
  }
}

fn expect_figures_apart_and_level(tab: BrowserTab) {
  for width in [320, 430, 545, 800, 1150, 1280, 1440, 1920] {
    tab.resize(width, 900)
    expect not tab.overflows_horizontally(css("html, .caption :is(dl, dt, dd)"))
    figures = tab.bounding_boxes(css(".caption dd"))
    expect figures.size == 4

    // On a phone they're two to a row.
    for at in if width < 545 { [1, 3][..] } else { [1, 2, 3][..] } {
      (left, right) = (figures[at - 1], figures[at])
      expect right.x - (left.x + left.width) > 19.0 and (right.y - left.y).abs() < 0.5
    }
  }
}

test "at any width, the caption's figures are clearly apart and level, even if a label wraps" {
  set_time_limit(120s)
  with Clock = noon_on("2027-01-08") {
    tab = open_in(brazil)
    tab.click("All sales")
    expect shown(tab, ".caption dt")[3] == "Cost to get R$ 657,283.69 early"
    expect_figures_apart_and_level(tab)
    take_from(tab, "early")
    expect shown(tab, ".caption dd")[1..] == ["R$ 70,578.92", "R$ 631,777.95", "Not offered"]
    expect_figures_apart_and_level(tab)
  }
}

test "the caption's figures are apart and level when the books are full, and each is six digits" {
  set_time_limit(120s)
  with Clock = noon_on("2028-12-29") {
    tab = open_in(brazil)
    tab.type("Monthly rate", "500")
    select_dates(tab, "deposits", "2027-12-01", "2029-12-31")
    expect shown(tab, ".caption dd")[1..].all(it => it.size == "R$ 100,000.00".size)
    expect_figures_apart_and_level(tab)
  }
}

test "on a wide page, the caption's figures don't jump when a label wraps" {
  set_time_limit(120s)
  tab = open_tab("/")
  for width in [1150, 1280] {
    tab.resize(width, 900)
    (wrapped, plain) = (cost_in_caption(tab, "All sales"), cost_in_caption(tab, "Next deposit"))
    expect wrapped.0 > plain.0 + 10.0 and (wrapped.1 - plain.1).abs() < 0.5
  }
}

// Returns the height of the cost's label, and how far its figure is below the caption's top.
fn cost_in_caption(tab: BrowserTab, preset: Str) -> (F64, F64) {
  tab.click(preset)
  label = tab.bounding_box(css(".caption dl > :last-child dt"))
  figure = tab.bounding_box(css(".caption dl > :last-child dd"))
  (label.height, figure.y - tab.bounding_box(css(".caption")).y)
}
