import ./sale { Sale }

test "on any day of a century, the calendars hold the slowest sale, and earlier sales are all paid" {
  for today in day_of(2000, 1, 1)..day_of(2100, 1, 1) {
    (sales, deposits) = (extent(:sales, today), extent(:deposits, today))
    expect deposits.first == sales.first and sales.last == today
    expect deposits.has(last_payday_if_sold_on(today))
    expect last_payday_if_sold_on(sales.first - 1) < today
  }
}

fn last_payday_if_sold_on(day: Day) -> Day {
  sale = Sale { number: 1, day, item: "Sofa", price: 1200_00, payment: :credit(most_installments) }
  Receipt(sale).installments[most_installments - 1].payday
}
