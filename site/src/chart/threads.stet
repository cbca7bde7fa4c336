// The threads that run from each week of sales to the weeks in which its money lands.
import ../rules/receipt { Installment }
import ./grid { Grid, cell_size }

const height = 130
const widest = 8.0
const thinnest = 0.5

data Thread { from_column: Int, to_column: Int, amount: Int }

fn threads_of(installments: [Installment], grid: Grid) -> List<Thread> {
  var amounts = Map<(Int, Int), Int>()
  for it in installments {
    if it.deposited() == 0 { continue }
    amounts.get_or_insert((grid.column(it.sold_on), grid.column(it.payday)), 0) += it.deposited()
  }

  amounts.map((ends, amount) => Thread { from_column: ends.0, to_column: ends.1, amount })
}

fn middle(column: Int) -> Int { column * cell_size + cell_size / 2 }

table opacity_for(thread_count: Int) -> F64 {
  0..=50    => 0.8
  51..=150  => 0.5
  151..=450 => 0.3
  else      => 0.18
}

pub view Threads(installments: List<Installment>, grid: Grid) {
  live threads = threads_of(installments, grid)
  live largest = @threads.map(thread => thread.amount).max() else 1

  // A crowd of threads is drawn fainter, so that it doesn't turn into one solid shape. This
  // changes in a few steps, since each change has the browser restyle every thread.
  live opacity = opacity_for(@threads.size)

  <svg
    class="threads"
    viewBox="0 0 {grid.width()} {height}"
    stroke-opacity={@opacity}
    aria-hidden="true"
  >
    <linearGradient
      id="sale-to-cash"
      gradientUnits="userSpaceOnUse"
      x1="0"
      x2="0"
      y1="0"
      y2={height}
    >
      <stop offset="0.15" class="from"/>
      <stop offset="0.85" class="to"/>
    </linearGradient>
    for thread in @threads key (thread.from_column, thread.to_column) {
      (from, to) = (middle(thread.from_column), middle(thread.to_column))
      <path
        d="M{from} 0C{from} {height * 2 / 3} {to} {height / 3} {to} {height}"
        stroke-width={max(widest * F64(thread.amount) / F64(@largest), thinnest)}
      />
    }
  </svg>
}
