import ./calendar { date_of, day_of }
import ./examples { advanced_sofa, lamp, refunded_desk, sofa }
import ./sale { Payment }

fn receipt_for(price: Centavos, payment: Payment) -> Receipt {
  Receipt(Sale { number: 1, day: day_of(2027, 1, 4), item: "Rug", price, payment })
}

fn schedule(receipt: Receipt) -> Text {
  receipt.installments.map(it => "{date_of(it.payday)} {it.net}").join(", ")
}

test "installments fall due every 30 days, and wait for the banks to open" {
  expect schedule(sofa()) == "2026-12-10 32170, 2027-01-11 32170, 2027-02-10 32170"
  expect schedule(lamp()) == "2027-01-11 9851"
}

test "each way to pay has its own fee and wait" {
  expect schedule(receipt_for(200_00, :pix)) == "2027-01-04 19802"
  expect schedule(receipt_for(200_00, :debit)) == "2027-01-05 19702"
  expect schedule(receipt_for(200_00, :boleto)) == "2027-01-06 19651"
  expect schedule(receipt_for(200_00, :credit(1))) == "2027-02-03 19402"
  expect receipt_for(200_00, :credit(2)).fee == 6_98 and receipt_for(200_00, :credit(6)).fee == 6_98
  expect receipt_for(200_00, :credit(7)).fee == 7_98
}

test "a fee is rounded to the nearest centavo, and is never more than the price" {
  expect receipt_for(50, :pix).fee == 0 and receipt_for(51, :pix).fee == 1
  expect receipt_for(2_00, :boleto).net() == 0
}

test "the odd centavos go to the earliest installments" {
  receipt = receipt_for(100_01, :credit(3))
  expect receipt.installments.map(it => it.net) == [32_18, 32_17, 32_17]
  expect receipt.installments.map(it => it.fee) == [1_17, 1_16, 1_16]
}

test "an installment counts as paid from its payday on" {
  second = sofa().installments[1]
  expect second.status(day_of(2027, 1, 10)) == :upcoming
  expect second.status(day_of(2027, 1, 11)) == :paid
}

test "a refund cancels what's unpaid, and leaves that morning's deposit as it was" {
  installments = refunded_desk().installments
  expect installments.map(it => it.status(day_of(2027, 1, 8))) == [:returned, :canceled, :canceled]
  expect installments.map(it => it.deposited()) == [193_02, 0, 0]
}

fn payouts(receipt: Receipt) -> List<Text> {
  receipt.installments.map(it => {
    "{date_of(it.payday)} {it.deposited()} {it.cost} {it.status(day_of(2026, 12, 14)).name}"
  })
}

test "an advanced installment lands when its advance arrives, less its cost" {
  expect payouts(advanced_sofa())
    == ["2026-12-10 32170 0 paid", "2026-12-14 31569 601 paid", "2026-12-14 30926 1244 paid"]
  expect advanced_sofa().under(Advances()) == sofa()
}

test "a refund takes an installment out of its advance until the day that arrives" {
  expect payouts(advanced_sofa(refunded_on: day_of(2026, 12, 13)))[1..]
    == ["2027-01-11 0 0 canceled", "2027-02-10 0 0 canceled"]
  expect payouts(advanced_sofa(refunded_on: day_of(2026, 12, 14)))[1..]
    == ["2026-12-14 31569 601 returned", "2026-12-14 30926 1244 returned"]
}
