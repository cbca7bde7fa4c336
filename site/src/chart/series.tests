import sim
import tasks
import ../rules/calendar { day_of }
import ../rules/examples { sofa }

fn deposits_until(last: Day) -> Int {
  span = Span { first: day_of(2026, 12, 10), last }
  Series(:deposits, sofa().installments, span).over(span)
}

test "a payout that's off the calendar is refused, and not dropped" {
  expect deposits_until(day_of(2027, 2, 10)) == 965_10
  sim.allow_panics(1)
  expect tasks.isolated(() => deposits_until(day_of(2027, 2, 9))) fails tasks.StopReport { .. }
}
