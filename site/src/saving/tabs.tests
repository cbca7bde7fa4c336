// Two tabs take, undo and reload in any order, while the storage fills and frees, and while either
// may miss the other's saves. What each shows, and what's saved, is compared with a plain model.
import test_tabs { BrowserTab, css, in_row, open_blank_tab }
import ../driving { alerts, dropped, erased, noon_on, select_dates, shown, take_from, unsaved }

with test_tabs

// The shop has only just opened, so its books are small and each step is quick.
with Clock = noon_on("2026-01-14")

type Act = take_one | undo_newest | undo_oldest | reload | erase
data Step { is_first_tab: Bool, act: Act, is_full: Bool, is_heard: Bool }
type Steps = List<Step> where it.size <= 10

// Each advance is taken at a rate of its own, which tells it apart in the list.
// `ever_taken` has the undone ones too, oldest first.
data Books { rates: List<Text> = [], ever_taken: List<Text> = [] }

// After an erasing, no tab could tell an advance from another that took its place and was undone.
fn Books.looks_undone(self, place: Int) -> Bool {
  @ever_taken.get(place) is some(rate) and not @rates.has(rate)
}

// `seen` is what was saved when the tab last looked.
data Model {
  books: Books = Books {},
  seen: Books? = none,
  is_unsaved: Bool = false,
  notice: Text? = none,
}

// Returns whether the tab lost something that it has to tell of.
fn Model.follow(edit self, saved: Books?) -> Bool {
  if saved == @seen { return false }
  @seen = saved

  // Erasing the storage isn't a save, so unsaved changes outlast it.
  if saved is none and @is_unsaved { return false }
  now = saved else Books {}
  has_lost = @is_unsaved
    or @books.rates.any(
      rate => not now.rates.has(rate)
        and not now.looks_undone(@books.ever_taken.find(rate) else panic("it was taken"))
    )
  if has_lost {
    @notice = if @is_unsaved { dropped } else { erased }
  }

  @books = now
  @is_unsaved = false
  has_lost
}

// Takes an advance, or undoes the one at that rate.
fn Model.change(edit self, rate: Text, is_taken: Bool, is_full: Bool, edit saved: Books?) {
  before = copy @books
  has_lost = @follow(saved)
  if is_taken {
    if @books != before { return }
    @books = Books { rates: [rate] + @books.rates, ever_taken: @books.ever_taken + [rate] }
  } else {
    if not @books.rates.has(rate) { return }
    @books.rates.retain(it => it != rate)
  }

  if not has_lost { @notice = none }
  @is_unsaved = is_full
  if not is_full {
    saved = copy @books
    @seen = @books
  }
}

fn Model.alerts(self) -> List<Text> {
  var said = List<Text>()
  if @notice is some(notice) { said.push(notice) }
  if @is_unsaved { said.push(unsaved) }
  said
}

// Each has a browser of its own, so that the test decides whether it hears of the other's save.
fn open_alone(browser: Str) -> BrowserTab {
  tab = open_blank_tab(browser: browser)
  tab.visit("/")
  tab
}

// Each step of a run takes a different month's deposits, at a different rate.
fn take_at(tab: BrowserTab, at: Int) -> Text {
  month = (at + 2).zero_pad(2)
  select_dates(tab, "deposits", "2026-{month}-01", "2026-{month}-28")
  tab.type("Monthly rate", "{100 + 5 * at}")
  take_from(tab, "early")
  if tab.count(css("dialog")) > 0 { tab.click("Close") }
  "1.{(5 * at).zero_pad(2)}%"
}

fn expect_tabs_to_match_model(steps: [Step]) {
  tabs = [open_alone("first"), open_alone("second")]
  var models = [Model {}, Model {}], saved: Books? = none
  for at, step in steps {
    (own, other) = if step.is_first_tab { (0, 1) } else { (1, 0) }
    (tab, before) = (tabs[own], tabs[own].stored(:local, "advances"))
    edit model = models[own]
    tab.set_storage_full(step.is_full)
    match step.act {
      :take_one => model.change(take_at(tab, at), true, step.is_full, edit saved)
      :undo_newest | :undo_oldest => {
        rates = copy model.books.rates
        rate = (if step.act is :undo_newest { rates.first() } else { rates.last() }) else continue
        tab.click(in_row(rate, "Undo"))
        model.change(rate, false, step.is_full, edit saved)
      }
      :reload => {
        tab.reload()
        model = Model { books: saved else Books {}, seen: saved }
      }
      :erase => if saved is not none {
        tab.store(:local, "advances", none)
        saved = none
        _ = model.follow(saved)
      }
    }

    if tab.stored(:local, "advances") != before {
      tabs[other].store(:local, "advances", tab.stored(:local, "advances"), is_heard: step.is_heard)
      if step.is_heard { _ = models[other].follow(saved) }
    }

    for which, it in models {
      expect listed_rates(tabs[which]) == it.books.rates
      expect alerts(tabs[which]) == it.alerts()
    }
  }

  for tab in tabs {
    tab.reload()
    expect listed_rates(tab) == (saved else Books {}).rates and alerts(tab).is_empty()
  }
}

fn listed_rates(tab: BrowserTab) -> List<Text> {
  shown(tab, ".advances tbody :is(td, th):nth-child(3)")
}

test "tabs follow what's saved, save when there's room, and tell of whatever they drop" (
  steps: Steps,
) {
  set_time_limit(120s)
  expect_tabs_to_match_model(steps)
}

fn step(is_first_tab: Bool, act: Act, is_full: Bool = false, is_heard: Bool = true) -> Step {
  Step { is_first_tab, act, is_full, is_heard }
}

// Drawn steps seldom get this far, so every way to go on from here is tried.
test "whatever the other tab does after a failed save, and whatever this one does next" {
  set_time_limit(120s)
  expect_tabs_to_match_model([
    step(true, :take_one),
    step(true, :take_one, is_full: true),
    step(false, each(:take_one, :undo_oldest, :erase), is_heard: each(true, false)),
    step(true, each(:take_one, :undo_newest, :undo_oldest), is_full: each(false, true)),
    step(true, :take_one),
  ])
}

test "whatever the other tab saves after an erasing that this one missed" {
  set_time_limit(120s)
  expect_tabs_to_match_model([
    step(true, :take_one),
    step(true, :take_one),
    step(false, :erase, is_heard: false),
    step(false, :take_one, is_heard: each(true, false)),
    step(true, each(:take_one, :undo_newest, :undo_oldest)),
  ])
}
