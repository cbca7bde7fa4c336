// Finds and measures what the chart draws, in a page that's open on March 1, 2027.
import test_tabs { BrowserTab, css }
import time { Date }
import ../by_hand { week_of }
import ../driving { march_1 }

pub fn number_at(tab: BrowserTab, selector: Str, attribute: Str) -> F64 {
  tab.attribute(css(selector), attribute)?.to_float() else panic("{selector} has no {attribute}")
}

pub fn column(date: Date) -> Int { week_of(date, today: march_1) }

pub fn square(lane: Str, date: Date) -> Text {
  ".{lane} .day[x='{12 * column(date) + 1}'][y='{12 * date.weekday() - 11}']"
}
