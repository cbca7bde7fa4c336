import test_tabs { css, open_tab, role }
import ../by_hand { Payout, on, reais, sold_between }
import ../driving { march_1, open_largest_slip, open_slip, shown }
import ../rules/calendar { day_of }
import ../rules/examples { lamp, refunded_desk, sofa }

// Returns the payouts of the first sale on Black Friday that fits.
fn black_friday_sale(fits: fn(Payout) -> Bool) -> List<Payout> {
  day = sold_between(on("2026-11-27"), on("2026-11-27"), today: march_1)
  number = day.first_where(fits)?.receipt else panic("Black Friday has every kind of sale")
  day.filter(it => it.receipt == number)
}

test "a slip lists installments that add up to its net, and says which were moved" with test_tabs {
  tab = open_tab("/")
  payouts = black_friday_sale(it => it.payment is :credit(12) and not it.is_refunded())
  open_slip(tab, payouts[0].receipt)
  (net, fee) = (payouts.sum(it => it.net), payouts.sum(it => it.fee))
  expect shown(tab, ".slip dd") == [reais(net + fee), "−{reais(fee)}", reais(net)]
  expect shown(tab, ".slip .net") == payouts.map(it => reais(it.net))
  expect shown(tab, ".slip li .link") == payouts.map(it => words.long_date(it.lands.day_number()))
  expect shown(tab, ".slip .status-word")
    == List<Text>.filled(3, "Paid") + List<Text>.filled(9, "To come")
  expect shown(tab, ".slip small") == [
    "Moved from Dec 27, a weekend",
    "Moved from Mar 27, a weekend",
    "Moved from Jul 25, a weekend",
    "Moved from Oct 23, a weekend",
  ]
  tab.press("escape")
  expect tab.count(role(:dialog)) == 0
}

test "an installment's date selects its deposit" with test_tabs {
  tab = open_tab("/")
  open_slip(tab, black_friday_sale(it => it.payment is :credit(10))[0].receipt)
  tab.click("Mon, Dec 28, 2026")
  expect tab.count(role(:dialog)) == 0
  expect shown(tab, ".ledger h2") == ["Deposits of Mon, Dec 28, 2026"]
}

test "a slip quotes at the slider's rate, and leads back to its day's sales" with test_tabs {
  tab = open_tab("/")
  tab.type("Monthly rate", "350")
  open_slip(
    tab,
    black_friday_sale(it => it.payment is :credit(10) and not it.is_refunded())[0].receipt,
  )
  expect shown(tab, ".verdict")[0].ends_with("at 3.50% a month.")
  tab.click("Sold on Fri, Nov 27, 2026")
  expect shown(tab, ".ledger h2") == ["Sales of Fri, Nov 27, 2026"]
}

test "a sale from before the calendar has a whole slip, whose early dates are plain text"
    with test_tabs {
  tab = open_tab("/")
  january = sold_between(on("2026-01-05"), on("2026-01-20"), today: march_1)
  number =
    january.first_where(it => it.payment is :credit(10) and not it.is_refunded())?.receipt else 0
  payouts = january.filter(it => it.receipt == number)
  dates = payouts.map(it => words.long_date(it.lands.day_number()))
  tab.click("Deposits of April 2026")
  open_slip(tab, number)
  expect shown(tab, "tbody b") == [reais(payouts[2].net)]
  expect shown(tab, ".slip .net") == payouts.map(it => reais(it.net))

  // The calendars begin on March 1, and the first installment landed in February.
  expect shown(tab, ".slip .off-calendar")
    == ["Sold on {words.long_date(payouts[0].sold.day_number())}", dates[0]]
  expect shown(tab, ".slip .link") == dates[1..]
  tab.click(dates[1])
  expect shown(tab, ".ledger h2") == ["Deposits of {dates[1]}"]
}

test "on a phone, a refunded slip's amounts aren't cut off" with test_tabs {
  tab = open_tab("/")
  tab.resize(each(360, 320), 740)
  tab.click("All sales")
  open_slip(tab, 375300)
  expect shown(tab, ".slip .status-word")[1..3] == ["Paid, then returned", "Canceled"]
  expect not tab.overflows_horizontally(css(".slip"))
}

test "on a wide screen, \"Paid, then returned\" fits on its line" with test_tabs {
  tab = open_tab("/")
  tab.resize(1440, 900)
  tab.click("All sales")
  open_slip(tab, 375300)
  expect shown(tab, ".slip .status-word")[1..3] == ["Paid, then returned", "Canceled"]
  boxes = tab.bounding_boxes(css(".slip .status-word"))
  expect boxes[1].height == boxes[2].height
}

test "on a wide screen, no line of any kind of slip wraps, with the largest amounts"
    with test_tabs {
  set_time_limit(120s)
  tab = open_tab("/")
  tab.click("All sales")
  for kind in ["pix", "3x", "12x", "refunded pix", "refunded 3x", "refunded 12x"] {
    open_largest_slip(tab, kind)
    for (width, height) in [(1440, 900), (768, 400)] {
      tab.resize(width, height)
      line = tab.bounding_boxes(css(".slip .count"))[0].height
      expect tab.bounding_boxes(css(".slip li > *")).all(part => part.height < 1.5 * line)
    }

    tab.press("escape")
  }
}

fn verdict_on_december_11(receipt: Receipt) -> Text {
  verdict(receipt, day_of(2026, 12, 11), 200).replace("\u{a0}", " ")
}

test "a slip ends with what could be paid early" {
  expect verdict_on_december_11(sofa())
    == "Getting R$ 643.40 of it early would cost R$ 18.45, at 2.00% a month."
  expect verdict_on_december_11(refunded_desk())
    == "Refunded on Dec 11, 2026, so none of it can be paid early."
  expect verdict(lamp(), day_of(2027, 1, 8), 200) == "There's nothing left to pay early."
}
