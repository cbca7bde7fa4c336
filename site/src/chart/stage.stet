// The two calendars, on one axis of time.
import ../books
import ../brush
import ../rules/invent { extent }
import ./grid { Grid }
import ./lane { Lane }
import ./series { Series }
import ./threads { Threads }

// The tallest bar of each lane share this height, in the drawings' units.
const room_for_bars = 140.0

live sales_grid = Grid { span: extent(:sales, books.today) }
live deposits_grid = Grid { span: extent(:deposits, books.today) }
live sales = Series(:sales, books.installments, @sales_grid.span)
live deposits = Series(:deposits, books.installments, @deposits_grid.span)
live best_weeks = @sales.best_of(@sales_grid.weeks()) + @deposits.best_of(@deposits_grid.weeks())
live scale = room_for_bars / F64(max(@best_weeks, 1))

pub view Stage() {
  live sales_width = 100.0 * F64(@sales_grid.columns()) / F64(@deposits_grid.columns())

  <section class="stage dark" aria-label="Calendars">
    <div class="chart">
      <Lane
        side={:sales}
        grid={@sales_grid}
        all={@sales}
        scale={@scale}
        style.width="{@sales_width}%"
      />
      <Threads installments={brush.picked} grid={@deposits_grid}/>
      <Lane side={:deposits} grid={@deposits_grid} all={@deposits} scale={@scale}/>
    </div>
  </section>
}
