import ./calendar { day_of }
import ./examples { advanced_sofa, all_installments, sofa }
import ./invent { invent_receipts }
import ./receipt { Receipt }
import ./sale { Sale }

const friday = day_of(2026, 12, 11)

// Returns what lands anyway, the quoted installments and what's missing.
fn planned(installments: [Installment], amount: Centavos, by: Day) -> (Int, Text, Int) {
  plan = Need { amount, by }.plan(installments, friday, 200)
  (
    plan.anyway,
    plan.quote.offer.installments.map(it => "{it.receipt}/{it.number}").join(" "),
    plan.quote.missing,
  )
}

test "what lands anyway is from tomorrow through the date, and leaves out what's canceled" {
  expect planned(all_installments(), 420_21, day_of(2027, 1, 11)) == (420_21, "", 0)
  expect planned(all_installments(), 420_22, day_of(2027, 1, 11)) == (420_21, "1/3", 0)
  expect planned(advanced_sofa().installments, 700_00, friday + 3) == (624_95, "", 75_05)
  expect planned([], 1, friday + 3) == (0, "", 1)
}

test "installments are quoted until they cover the shortfall after their cost" {
  // The sofa's second installment brings 315.69, and its third 309.26.
  expect planned(sofa().installments, 315_69, friday + 3) == (0, "1/2", 0)
  expect planned(sofa().installments, 315_70, friday + 3) == (0, "1/2 1/3", 0)
  expect planned(sofa().installments, 624_96, friday + 3) == (0, "1/2 1/3", 1)
}

fn sofa_offer_on_the_day(amount: Centavos, by: Day) -> Offer {
  Need { amount, by, is_paid_on_the_day: true }.plan(sofa().installments, friday, 200).quote.offer
}

test "paid on the day, an installment costs only its days from then, so fewer may be enough" {
  // 321.70 at 2% a month is 0.643 for the 3 days to January 11, and 7.077 for the 33 to
  // February 10.
  by = day_of(2027, 1, 8)
  (one, both) = (sofa_offer_on_the_day(321_06, by), sofa_offer_on_the_day(321_07, by))
  expect (one.arrives_on, one.installments.size, one.cost(200)) == (by, 1, 64)
  expect (both.arrives_on, both.installments.size, both.cost(200)) == (by, 2, 64 + 7_08)
}

test "if the banks are closed on the day, it arrives on the last business day before" {
  for (by, arrival) in [
    (friday + 3, friday + 3),
    (day_of(2026, 12, 25), day_of(2026, 12, 24)),
    (day_of(2027, 1, 3), day_of(2026, 12, 31)),
    (day_of(2027, 1, 9), day_of(2027, 1, 8)),
    (day_of(2027, 2, 9), day_of(2027, 2, 5)),
  ] {
    offer = sofa_offer_on_the_day(1000_00, by)
    expect offer.arrives_on == arrival and not offer.installments.is_empty()
  }
}

test "the earliest payday goes first, then the smallest amount, then the lowest receipt number" {
  sales = [
    (1, friday, 10_00),
    (4, friday - 1, 50_00),
    (3, friday - 1, 50_00),
    (5, friday - 1, 40_00),
  ]
  installments = sales.flat_map(((number, day, price)) => {
    Receipt(Sale { number, day: day - 3, item: "Rug", price, payment: :credit(1) }).installments
  })

  expect planned(installments, 1000_00, friday + 3).1 == "5/1 3/1 4/1 1/1"
}

test "a centavo more than the furniture shop has by January 20 takes its smallest next installment" {
  (today, by) = (day_of(2027, 1, 8), day_of(2027, 1, 20))
  installments = invent_receipts(:furniture, 1, today).flat_map(it => it.installments)
  offer = Need { amount: 59_756_71, by }.plan(installments, today, 200).quote.offer
  expect offer.installments.map(it => (it.receipt, it.net)) == [(374900, 13_12)]
}
