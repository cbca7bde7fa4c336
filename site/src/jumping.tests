// The books and their advances while the date skips ahead and goes back. A tab's clock can't be
// made to jump, so this calls the rules as the page does, and compares them with the plain model.
import time { Date }
import ./by_hand {
  Payout, Taken, all_payouts, arrival_for, needed, next_open_day, offered, with_advances,
}
import ./chart/series { Series }
import ./rules/advance { MonthlyRate, Offer }
import ./rules/calendar { Day, Span, date_of, day_of }
import ./rules/extent { extent }
import ./rules/invent { invent_receipts }
import ./rules/need { Need }
import ./rules/receipt { Installment, Receipt }
import ./rules/selection { Selection, Side }
import ./rules/taken { Advances }
import ./rules/totals { Totals }

type Days = Int where 0 <= it <= 40
type Amount = Int where 1 <= it <= 200_000_00

type Step =
  | skip(Days)
  | go_back(Days)
  | take_sales(days_ago: Days, rate: MonthlyRate)
  | ask(amount: Amount, days_ahead: Days, rate: MonthlyRate, is_paid_on_the_day: Bool)
  | undo(back: Days)

type Steps = List<Step> where it.size <= 8

// `taken` is the model's record of the advances, by their numbers.
data Books { today: Day, advances: Advances, taken: Map<Int, Taken> = Map(), count: Int = 0 }

fn Books.receipts(self) -> List<Receipt> {
  invent_receipts(:furniture, 1, @today).map(receipt => receipt.under(@advances))
}

fn Books.installments(self) -> List<Installment> {
  all = @receipts().flat_map(receipt => receipt.installments)
  Side.deposits.since(extent(:deposits, @today).first, all)
}

// The rules count in day numbers, and the model in dates.
fn Books.date(self) -> Date { date_of(@today) }

fn Books.payouts(self) -> List<Payout> {
  first = date_of(extent(:deposits, @today).first)
  with_advances(all_payouts(@date()), @taken.values()).filter(it => it.lands >= first)
}

fn Books.add(edit self, offer: Offer, quoted: [Payout], rate: MonthlyRate, arrival: Date) {
  ids = quoted.map(it => (it.receipt, it.number))
  expect offer.installments.map(it => (it.receipt, it.number)) == ids
  expect @advances.add(offer, rate) == (ids.size > 0)
  if ids.is_empty() { return }
  @count += 1
  @taken[@count] = Taken { arrival, rate, payouts: Set.of(ids) }
}

fn Books.step(edit self, step: Step) {
  match step {
    :skip(days) => @today += days
    :go_back(days) => @today -= days
    :take_sales(days_ago, rate) => {
      span = Span { first: @today - days_ago - 6, last: @today - days_ago }
      offer = Offer(Selection { side: :sales, span }.pick(@installments()), @today)
      sold = @payouts().filter(it => date_of(span.first) <= it.sold <= date_of(span.last))
      arrival = next_open_day(@date())
      @add(offer, offered(sold, arrival), rate, arrival)
    }
    :ask(amount, days_ahead, rate, is_paid_on_the_day) => {
      by = next_open_day(@date()).plus_days(days_ahead) else panic("that's a date")
      need = Need { amount, by: by.day_number(), is_paid_on_the_day }
      plan = need.plan(@installments(), @today, rate)
      arrival = arrival_for(@date(), by, is_paid_on_the_day)
      (anyway, quoted) = needed(@payouts(), amount, by, rate, today: @date(), arrival: arrival)
      expect plan.anyway == anyway
      @add(plan.quote.offer, quoted, rate, arrival)
    }
    :undo(back) => {
      number = @count - back % 3
      is_open = @taken.get(number) is some(taken) and @date() < taken.arrival
      expect @advances.undo(number, @today) == is_open
      if is_open { _ = @taken.swap_remove(number) }
    }
  }
}

// Returns each installment's sale, number, payday, deposit and cost.
fn statement(installments: [Installment]) -> List<(Int, Int, Date, Int, Int)> {
  installments.map(
    it => (it.receipt, it.number, date_of(it.payday), Int(it.deposited()), Int(it.cost))
  )
}

fn Books.expect_as_modeled(self) {
  (installments, payouts, calendar) = (@installments(), @payouts(), extent(:deposits, @today))
  expect statement(installments)
    == payouts.map(it => (it.receipt, it.number, it.lands, it.cash(), it.cost))

  // The calendars panic if any of the money has no day on them.
  sold = Side.sales.since(calendar.first, installments)
  expect Series(:deposits, installments, calendar).over(calendar) == payouts.sum(it => it.cash())
  totals = Totals.of(sold, @today)
  expect Series(:sales, sold, extent(:sales, @today)).over(extent(:sales, @today))
    == totals.fees + totals.cost + totals.canceled + totals.deposited()

  standings = @advances.standings(@receipts(), calendar)
  expect standings.map(it => it.number) == @taken.keys().sorted().reversed()
  for standing in standings {
    held = payouts.filter(
      it => it.is_advanced and @taken[standing.number].payouts.has((it.receipt, it.number))
    )
    expect (standing.installments, standing.cost, standing.proceeds)
      == (held.size, held.sum(it => it.cost), held.sum(it => it.cash()))
  }
}

fn Books.paid(self) -> List<Installment> { @installments().filter(it => it.payday <= @today) }

fn run(steps: [Step]) -> Books {
  var books = Books { today: day_of(2027, 1, 8), advances: Advances() }
  for step in steps {
    paid = books.paid()
    books.step(step)
    books.expect_as_modeled()
    if step is not :skip(_) | :go_back(_) { expect books.paid() == paid }
  }

  books
}

// On January 8, this asks for R$ 100,000 by January 20.
const first_request = Step.ask(100_000_00, 9, 200, false)

test "an advance stays taken when the date skips its arrival, or goes back before it was taken" {
  set_time_limit(120s)
  taken = run([first_request]).advances
  expect taken.holders.size == 306
  expect run([
    first_request,
    :skip(2),
    :skip(2),
    :undo(0),
    :skip(30),
    :go_back(34),
    :go_back(1),
    :go_back(30),
  ]).advances == taken
}

test "what's taken after the date has gone back is none of what was taken before" {
  set_time_limit(120s)
  books = run([
    :take_sales(40, 200), :go_back(10), :take_sales(30, 350), :ask(200_000_00, 0, 500, false),
    :skip(11),
  ])
  expect books.advances.by_number.size == 3
}

test "advances that are paid on the day can arrive out of order, and be undone until each does" {
  set_time_limit(120s)

  // They're for Carnival's Tuesday and for January 20, and the date then goes to January 20.
  books = run([
    :ask(200_000_00, 29, 200, true),
    :ask(100_000_00, 9, 500, true),
    :take_sales(40, 200),
    :skip(12),
    :undo(1),
    :undo(2),
    :skip(30),
  ])
  expect books.count == 3 and books.advances.by_number.keys().sorted() == [2, 3]
}

test "through any jumps of the date, advances and undos, the books agree with the plain model" (
  steps: Steps,
) {
  set_time_limit(120s)
  _ = run([first_request] + steps)
}
