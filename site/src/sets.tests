// "New receipts" moves on to another set, and the advances of the others can still be found.
import test_tabs { BrowserTab, css, role }
import ./driving { brazil, listed, noon_on, open_in, shown, take_payroll }

with test_tabs
with Clock = noon_on("2027-01-08")

fn links(tab: BrowserTab) -> List<Text> { shown(tab, ".advances a") }

test "an advance in another set is linked to, even after a reload, until it's undone" {
  set_time_limit(120s)
  tab = open_in(brazil)
  take_payroll(tab)
  tab.click("New receipts")
  expect listed(tab).is_empty()
  expect shown(tab, ".other-sets") == ["Advances in other sets: Set 1"]
  expect shown(tab, ".masthead .set") == ["Set 2"]
  take_payroll(tab)
  second = "Jan 8, 2027 | Jan 11, 2027 | 2.00% | 320 | R$ 414.72 |"
  expect listed(tab)[0].starts_with(second)
  tab.click("New receipts")
  expect shown(tab, ".masthead .set") == ["Set 3"] and links(tab) == ["Set 1", "Set 2"]

  tab.reload()
  expect shown(tab, ".masthead .set") == ["Set 1"] and links(tab) == ["Set 2"]
  expect listed(tab)
    == ["Jan 8, 2027 | Jan 11, 2027 | 2.00% | 306 | R$ 376.45 | R$ 40,301.82 | Undo"]
  tab.click("Boutique")
  expect tab.count(css(".other-sets")) == 0
  tab.click("Furniture")
  tab.press_in(role(:link, "Set 2"), "enter")
  expect listed(tab).size == 1 and listed(tab)[0].starts_with(second)
  expect tab.is_focused(css("#advances")) and tab.address() == "/"
  tab.click("Undo")
  tab.reload()
  expect listed(tab).size == 1 and tab.count(css(".other-sets")) == 0
}
