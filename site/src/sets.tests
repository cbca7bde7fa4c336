// "New receipts" moves on to another set, and the advances of the others can still be found.
import test_tabs { BrowserTab, css, role }
import time
import ./rules/shops { Shop }
import ./driving { brazil, listed, noon_on, open_in, shown, take_from }
import ./sample_advances { old_save, payroll_row, store_advances, take_payroll }

with test_tabs
with Clock = noon_on("2027-01-08")

fn links(tab: BrowserTab) -> List<Text> { shown(tab, ".advances a") }

test "an advance in another set is linked to, even after a reload, until it's undone" {
  set_time_limit(120s)
  tab = open_in(brazil)
  take_payroll(tab)
  tab.click("New receipts")
  expect listed(tab).is_empty()
  expect shown(tab, ".other-sets") == ["Advances in other sets: Set 1"]
  expect shown(tab, ".masthead .set") == ["Set 2"]
  take_payroll(tab)
  second = "Jan 8, 2027 | Jan 11, 2027 | 2.00% | 320 | R$ 414.72 |"
  expect listed(tab)[0].starts_with(second)
  tab.click("New receipts")
  expect shown(tab, ".masthead .set") == ["Set 3"] and links(tab) == ["Set 1", "Set 2"]

  tab.reload()
  expect shown(tab, ".masthead .set") == ["Set 1"] and links(tab) == ["Set 2"]
  expect listed(tab) == [payroll_row]
  tab.click("Boutique")
  expect tab.count(css(".other-sets")) == 0
  tab.click("Furniture")
  tab.press_in(role(:link, "Set 2"), "enter")
  expect listed(tab).size == 1 and listed(tab)[0].starts_with(second)
  expect tab.is_focused(css("#advances")) and tab.address() == "/"
  tab.click("Undo")
  tab.reload()
  expect listed(tab).size == 1 and tab.count(css(".other-sets")) == 0
}

type Step = take_one | undo_newest | new_receipts | follow_first | follow_last | other_shop | reload
type Steps = List<Step> where it.size <= 12

test "wherever the page is, each of the shop's advances is listed or one link away" (steps: Steps) {
  set_time_limit(120s)

  // The shop has only just opened, so its books are small and each step is quick.
  with Clock = noon_on("2026-01-14") {
    tab = open_in(brazil)
    var shop = Shop.furniture, set = 1, counts = Map<(Shop, Int), Int>(), linked = List<Int>()
    for at, step in steps {
      match step {
        :take_one => {
          tab.click("Deposits of {time.month_names[at % 12]} 2026")
          if tab.count(css(".early .take")) == 0 { continue }
          take_from(tab, "early")
          counts.get_or_insert((shop, set), 0) += 1
        }
        :undo_newest => if listed(tab).size > 0 {
          tab.click(css(".advances tbody tr:first-child button", text: "Undo"))
          counts[(shop, set)] -= 1
        }
        :new_receipts => {
          tab.click("New receipts")
          set += 1
        }
        :follow_first | :follow_last => {
          set = (if step is :follow_first { linked.first() } else { linked.last() }) else continue
          tab.click(role(:link, "Set {set}"))
        }
        :other_shop => {
          shop = if shop is :furniture { :boutique } else { :furniture }
          tab.click(shop.trade)
        }
        :reload => {
          tab.reload()
          shop = :furniture
          set = 1
        }
      }

      linked = List
        .filled_by(steps.size + 1, index => index + 1)
        .filter(it => it != set and (counts.get((shop, it)) else 0) > 0)
      expect links(tab) == linked.map(it => "Set {it}")
      expect tab.count(css(".other-sets")) == min(linked.size, 1)
      expect listed(tab).size == (counts.get((shop, set)) else 0)
      expect shown(tab, ".masthead .set") == ["Set {set}"]
    }
  }
}

test "links are in the order of their numbers, whichever set's advance was taken first" {
  set_time_limit(120s)
  with Clock = noon_on("2026-01-14") {
    tab = open_in(brazil)
    for presses in [9, 1] {
      for _ in 0..presses { tab.click("New receipts") }
      tab.click("All sales")
      take_from(tab, "early")
      tab.reload()
    }

    expect links(tab) == ["Set 2", "Set 10"]
  }
}

test "a set is linked to just while it has an advance to list" {
  // This one arrives on January 11, 2027, and the calendars begin with this month last year.
  (today, count) = each(("2028-01-31", 1), ("2028-02-01", 0))
  with Clock = noon_on(today) {
    tab = open_in(brazil)
    store_advances(tab, 2, old_save([]))
    expect links(tab).size == count
    tab.click("New receipts")
    expect listed(tab).size == count
  }
}
