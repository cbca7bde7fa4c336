import ./calendar { day_of }
import ./examples { lamp, sofa }

// On this Friday, the sofa's last two installments are offered, for Monday the 14th.
const friday = day_of(2026, 12, 11)

test "an advance holds just the installments that were offered, on the terms of that day" {
  var advances = Advances()
  expect advances.add(Offer(sofa().installments, friday), 200)
  taken = Advance { taken_on: friday, arrives_on: friday + 3, rate: 200 }
  expect sofa().installments.map(it => advances.holding(it)) == [none, taken, taken]
  expect advances.holding(lamp().installments[0]) is none
}

test "an offer that's empty, or has an installment that's taken, is refused whole" {
  var advances = Advances()
  expect not advances.add(Offer([], friday), 200)
  expect advances.add(Offer(sofa().installments[2..], friday), 200)
  before = copy advances
  expect not advances.add(Offer(sofa().installments, friday), 100) and advances == before
}

test "an advance can be undone until the day it arrives, and its number isn't used again" {
  var advances = Advances()
  expect advances.add(Offer(sofa().installments, friday), 200)
  expect not advances.undo(1, friday + 3) and advances.undo(1, friday + 2)
  expect advances.by_number.is_empty() and advances.holders.is_empty()
  expect advances.add(Offer(sofa().installments, friday), 200)
  expect not advances.undo(1, friday) and advances.by_number.keys() == [2]
}

test "advances read back as they were saved, unless an installment names one that isn't there" {
  var advances = Advances()
  expect advances.add(Offer(sofa().installments, friday), 200)
  saved = json.encode(advances)
  expect json.try_decode<Advances>(saved) == advances
  expect json.try_decode<Advances>(saved.replace("],1]", "],7]")) is none
}
