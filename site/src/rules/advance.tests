import ./calendar { day_of }
import ./examples { advanced_sofa, all_installments, refunded_desk, sofa }

fn offered_on(today: Day) -> Text {
  Offer(all_installments(), today).installments.map(it => "{it.receipt}/{it.number}").join(" ")
}

test "an installment is offered until it would arrive just as soon by itself" {
  expect offered_on(day_of(2026, 12, 11)) == "1/2 1/3 3/1"
  expect offered_on(day_of(2027, 1, 8)) == "1/3"
  expect offered_on(day_of(2027, 2, 4)) == "1/3"
  expect offered_on(day_of(2027, 2, 5)) == ""  // Carnival holds up the advance too.
}

test "a refunded installment counts as refunded alone, even if it was paid or is about to be" {
  // On this Friday, each sale has a payday on Monday, and the sofa and the desk have each had one.
  offer = Offer(all_installments(), day_of(2027, 1, 8))
  expect offer.installments.size == 1
  expect offer.left_out == LeftOut { refunded: 3, paid: 1, advanced: 0, imminent: 2 }
}

test "an advanced installment counts as that until it's paid or refunded, and isn't offered again" {
  (today, refunded_on, left_out) = each<(Day, Day?, LeftOut)>(
    (day_of(2026, 12, 13), none, LeftOut { refunded: 0, paid: 1, advanced: 2, imminent: 0 }),
    (day_of(2026, 12, 14), none, LeftOut { refunded: 0, paid: 3, advanced: 0, imminent: 0 }),
    (
      day_of(2026, 12, 13),
      day_of(2026, 12, 13),
      LeftOut { refunded: 3, paid: 0, advanced: 0, imminent: 0 },
    ),
    // The date has gone back, so a new advance would arrive sooner than this one.
    (day_of(2026, 12, 10), none, LeftOut { refunded: 0, paid: 1, advanced: 2, imminent: 0 }),
  )
  offer = Offer(advanced_sofa(refunded_on: refunded_on).installments, today)
  expect offer.installments.is_empty() and offer.left_out == left_out
}

test "nothing of a refunded sale is offered" {
  offer = Offer(refunded_desk().installments, day_of(2026, 12, 11))
  expect offer.installments.is_empty() and offer.cost(200) == 0 and offer.break_even(200) is none
}

test "each installment costs the rate for the days that it's brought forward" {
  offer = Offer(sofa().installments, day_of(2026, 12, 11))
  expect offer.arrives_on == day_of(2026, 12, 14)

  // 321.70 at 2% a month is 6.005 for 28 days, and 12.439 for 58 days.
  expect offer.cost(200) == 6_01 + 12_44 and offer.proceeds(200) == 624_95
  expect offer.cost(0) == 0
}

test "waiting catches up when its total reaches the advance" {
  offer = Offer(sofa().installments, day_of(2026, 12, 11))
  expect offer.steps_if_waiting() == [
    Step { day: day_of(2027, 1, 11), total: 321_70 },
    Step { day: day_of(2027, 2, 10), total: 643_40 },
  ]
  expect offer.break_even(200) == day_of(2027, 2, 10)
  expect offer.break_even(0) == day_of(2027, 2, 10)
}

test discount {
  100_00, 30, 200  => 2_00
  25, 30, 200      => 1  // That's exactly half a centavo.
  24, 30, 200      => 0
  100_00, 700, 500 => 100_00  // The formula alone would take 116.67.
}
