// The simulated clock starts on Monday, March 1, 2027.
import test_tabs { css, open_tab }

with test_tabs

test "the calendars have a square for each day, and say why the banks are closed" {
  tab = open_tab("/")
  expect tab.count(css(".sales .day")) == 366 and tab.count(css(".deposits .day")) == 731
  expect tab.count(css(`.holiday[data-tip="Tue, Feb 9, 2027 · Carnival, so no deposit"]`)) == 1
  expect tab.count(css(`.closed[data-tip="Sun, Feb 7, 2027 · Weekend, so no deposit"]`)) == 1
  expect tab.count(css(".sales .closed")) == 0
}
