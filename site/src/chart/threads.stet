// The threads that run from each week of sales to the weeks in which its money lands.
import ../rules/receipt { Installment }
import ./grid { Grid, cell_size }

const height = 130
const widest = 8.0
const thinnest = 0.5

// `from_column` is none for the one thread that stands for all the sales from before the calendar.
data Thread { from_column: Int?, to_column: Int, amount: Int }

fn threads_of(landing: [Installment], grid: Grid) -> List<Thread> {
  var amounts = Map<(Int, Int), Int>(), earlier = Map<Int, Int>()
  for it in landing {
    to_column = grid.column(it.payday)
    if it.sold_on < grid.span.first {
      earlier.get_or_insert(to_column, 0) += it.deposited()
    } else {
      amounts.get_or_insert((grid.column(it.sold_on), to_column), 0) += it.deposited()
    }
  }

  var threads =
    amounts.map((ends, amount) => Thread { from_column: ends.0, to_column: ends.1, amount })

  // The earlier sales' thread ends at the week that gets the most from them.
  if earlier.keys().max_by(column => earlier[column]) is some(to_column) {
    threads.push(Thread { from_column: none, to_column, amount: earlier.values().sum() })
  }

  threads
}

fn middle(column: Int) -> Int { column * cell_size + cell_size / 2 }

fn Thread.curve(self) -> Text {
  to = middle(@to_column)
  column = @from_column else return "M0 {height / 5}Q{to} {height / 5} {to} {height}"
  from = middle(column)
  "M{from} 0C{from} {height * 2 / 3} {to} {height / 3} {to} {height}"
}

table opacity_for(thread_count: Int) -> F64 {
  0..=50    => 0.8
  51..=150  => 0.5
  151..=450 => 0.3
  else      => 0.18
}

// Each installment in `landing` brings some money.
pub view Threads(landing: List<Installment>, grid: Grid) {
  live threads = threads_of(landing, grid)
  live largest = @threads.map(thread => thread.amount).max() else 1

  // A crowd of threads is drawn fainter, so that it doesn't turn into one solid shape. This
  // changes in a few steps, since each change has the browser restyle every thread.
  live opacity = opacity_for(@threads.size)

  <svg
    class="threads"
    viewBox="0 0 {grid.width()} {height}"
    stroke-opacity={@opacity}
    aria-hidden="true"
  >
    <linearGradient
      id="sale-to-cash"
      gradientUnits="userSpaceOnUse"
      x1="0"
      x2="0"
      y1="0"
      y2={height}
    >
      <stop offset="0.15" class="from"/>
      <stop offset="0.85" class="to"/>
    </linearGradient>
    for thread in @threads key (thread.from_column, thread.to_column) {
      <path
        class.earlier={thread.from_column is none}
        d={thread.curve()}
        stroke-width={max(widest * F64(thread.amount) / F64(@largest), thinnest)}
      />
    }
  </svg>
}
