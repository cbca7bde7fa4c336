// Steps and questions that the page tests share.
import clock { FakeClock }
import test_tabs { BrowserTab, css, open_blank_tab }
import time
import ./by_hand { on, week_of }

// The simulated clock starts on this Monday, unless a test gives another. An advance that's taken
// then arrives the next day.
pub const march_1 = on("2027-03-01")
pub const march_2 = on("2027-03-02")

pub const brazil = "America/Sao_Paulo"

pub fn clock_at(moment: Str) -> FakeClock {
  FakeClock { ms: (time.parse(moment) else panic("that's a moment")).ms() }
}

pub fn noon_on(date: Str) -> FakeClock { clock_at("{date}T12:00:00-03:00") }

pub fn open_in(zone: Str) -> BrowserTab {
  tab = open_blank_tab()
  tab.set_time_zone(zone)
  tab.visit("/")
  tab
}

// Puts the pointer on a day's square, in a page that's open on March 1. A square is 12 units wide.
pub fn point_at_day(tab: BrowserTab, lane: Str, date: Str) {
  (column, row) = (week_of(on(date), today: march_1), on(date).weekday() - 1)
  tab.point_at(css(".{lane} .days"), F64(12 * column + 6), F64(12 * row + 6))
}

// Selects some days as a person with only a keyboard would.
pub fn select_dates(tab: BrowserTab, lane: Str, first: Str, last: Str) {
  tab.type("Calendar", lane)
  tab.type("From", first)
  tab.type("To", last)
  tab.press_in("Select", "enter")
}

// Searches whichever table is showing, of receipts or of deposits.
pub fn search(tab: BrowserTab, words: Str) { tab.type(css(".ledger input[type=search]"), words) }

// The receipt has to be in the selection.
pub fn open_slip(tab: BrowserTab, receipt: Int) {
  search(tab, "#{receipt}")
  tab.click(css(".ledger .row-link"))
}

// Of the receipts that a search finds, this opens the one that brings the most.
pub fn open_largest_slip(tab: BrowserTab, words: Str) {
  search(tab, words)
  tab.click(css(".ledger tbody tr:first-child .row-link"))
}

pub const on_the_day = "Pay it on the day I need it"

pub fn ask_for(tab: BrowserTab, amount: Str, date: Str) {
  tab.type("Amount in reais", amount)
  tab.type("Needed by", date)
}

// Takes the advance that a card quotes, which is "need" or "early".
pub fn take_from(tab: BrowserTab, card: Str) {
  tab.click(css(".{card} .take"))
  tab.click("Confirm")
}

// Returns the text of each element that matches, with plain spaces.
pub fn shown(tab: BrowserTab, selector: Str) -> List<Text> {
  tab.texts(css(selector)).map(text => text.replace("\u{a0}", " "))
}

// Returns the label and the figure of each line of a card's sums.
pub fn lines(tab: BrowserTab, card: Str) -> List<Text> {
  shown(tab, "{card} :is(dt, dd)").chunks(2).map(line => line.join(" | "))
}

// Returns the rows of the list of advances.
pub fn listed(tab: BrowserTab) -> List<Text> {
  shown(tab, ".advances tbody :is(td, th)").chunks(7).map(cells => cells.join(" | "))
}

pub const unsaved =
  "Some changes couldn't be saved in this browser, so they will be lost when this page closes."

pub const dropped = "Changes that couldn't be saved were dropped, because another tab saved."
pub const unreadable = "The advances that were saved here couldn't be read."
pub const erased = "Advances that were saved here have been erased from this browser."

// Returns what the Advances card says about saving.
pub fn alerts(tab: BrowserTab) -> List<Text> { shown(tab, ".advances .alert") }

pub const none_yet = "No money lands then from the sales made so far, but new sales can add some."
