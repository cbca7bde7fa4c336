// The two calendars, on one axis of time.
import ../books
import ../rules/invent { extent }
import ./grid { Grid }
import ./lane { Lane }
import ./series { Series }

live sales_grid = Grid { span: extent(:sales, books.today) }
live deposits_grid = Grid { span: extent(:deposits, books.today) }
live sales = Series(:sales, books.installments, @sales_grid.span)
live deposits = Series(:deposits, books.installments, @deposits_grid.span)
live tallest = max(best_week(@sales, @sales_grid), best_week(@deposits, @deposits_grid))

fn best_week(series: Series, grid: Grid) -> Int {
  grid.weeks().map(week => series.over(week)).max() else 0
}

pub view Stage() {
  live sales_width = 100.0 * F64(@sales_grid.columns()) / F64(@deposits_grid.columns())

  <section class="stage dark" aria-label="Calendars">
    <div class="chart">
      <Lane
        side={:sales}
        grid={@sales_grid}
        all={@sales}
        tallest={@tallest}
        style.width="{@sales_width}%"
      />
      <Lane side={:deposits} grid={@deposits_grid} all={@deposits} tallest={@tallest}/>
    </div>
  </section>
}
