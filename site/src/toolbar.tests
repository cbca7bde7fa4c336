import test_tabs { open_tab }
import ./by_hand { all_payouts, on }
import ./driving { brazil, none_yet, noon_on, open_in, shown }
import ./rules/shops { Shop }

with test_tabs

test "each preset selects what it says, and shows that it's chosen" {
  tab = open_tab("/")
  for (preset, heading) in [
    ("All sales", "Sales of Mar 1, 2026 – Mar 1, 2027"),
    ("Next deposit", "Deposits of Tue, Mar 2, 2027"),
    ("Next 30 days", "Deposits of Mar 2 – Mar 31, 2027"),
    ("After Carnival", "Deposits of Wed, Feb 10, 2027"),
    ("Black Friday week", "Sales of Nov 23 – Nov 29, 2026"),
  ] {
    tab.click(preset)
    expect shown(tab, ".ledger h2") == [heading]
    expect shown(tab, ".presets [aria-pressed=true]") == [preset]
  }
}

test "the dates follow the selection, and select in either order" {
  tab = open_tab("/")
  tab.click("Next 30 days")
  expect (tab.value("Calendar"), tab.value("From"), tab.value("To"))
    == ("deposits", "2027-03-02", "2027-03-31")
  tab.type("From", "2027-04-10")
  expect shown(tab, ".ledger h2") == ["Deposits of Mar 2 – Mar 31, 2027"]
  tab.click("Select")
  expect shown(tab, ".ledger h2") == ["Deposits of Mar 31 – Apr 10, 2027"]
}

test "a date that's blank or off the calendar selects nothing" {
  tab = open_tab("/")
  tab.type("To", each("", "2027-03-02"))
  tab.click("Select")
  expect shown(tab, ".ledger h2") == ["Sales of Nov 23 – Nov 29, 2026"]
}

test "with Credit 1x only, the next deposit is the one on March 8, and then it stays put" {
  tab = open_tab("/")
  tab.type("Payments", "credit_once")
  tab.click("Next deposit")
  expect shown(tab, ".ledger h2") == ["Deposits of Mon, Mar 8, 2027"]
  expect shown(tab, ".story")[0].starts_with("R$ 1,793.62 in 1 deposit, from 1 sale made")

  tab.type("Payments", "pix")
  expect shown(tab, ".ledger h2") == ["Deposits of Mon, Mar 8, 2027"]

  // No Pix is on its way, so this falls back to the next business day.
  tab.click("Next deposit")
  expect shown(tab, ".ledger h2") == ["Deposits of Tue, Mar 2, 2027"]
  expect shown(tab, ".story") == [none_yet]
}

test "in any shop and for any way to pay, the next deposit is the first that brings money" {
  set_time_limit(120s)
  (today, next_business_day) = each(("2027-03-01", "2027-03-02"), ("2027-02-05", "2027-02-10"))
  with Clock = noon_on(today) {
    tab = open_in(brazil)
    for shop in Shop.all {
      tab.click(shop.trade)
      coming = all_payouts(on(today), shop).filter(it => it.lands > on(today) and it.cash() > 0)
      for only in ["", "pix", "debit", "boleto", "credit_once", "credit_short", "credit_long"] {
        tab.type("Payments", only)
        tab.click("Next deposit")
        paydays =
          coming.filter(it => only == "" or it.payment.tariff().name == only).map(it => it.lands)
        expected = "{paydays.min() else on(next_business_day)}"
        expect (tab.value("From"), tab.value("To")) == (expected, expected)
        expect shown(tab, ".presets [aria-pressed=true]").has("Next deposit")
      }
    }
  }
}
