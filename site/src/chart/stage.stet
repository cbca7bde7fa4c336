// The two calendars, on one axis of time.
import ../books
import ../brush
import ../rules/invent { extent }
import ../words
import ./caption { Caption }
import ./grid { Grid }
import ./lane { Lane, room_for_bars }
import ./series { Series }
import ./threads { Threads }

live sales_grid = Grid { span: extent(:sales, books.today) }
live deposits_grid = Grid { span: extent(:deposits, books.today) }
live sales = Series(:sales, books.installments, @sales_grid.span)
live deposits = Series(:deposits, books.installments, @deposits_grid.span)
live best_weeks = @sales.best_of(@sales_grid.weeks()) + @deposits.best_of(@deposits_grid.weeks())
live scale = room_for_bars / F64(max(@best_weeks, 1))

pub view Stage() {
  live column_width = 100.0 / F64(@deposits_grid.columns())
  live sales_width = F64(@sales_grid.columns()) * @column_width
  live today_across = @sales_width - @column_width / 2.0

  <section id="calendars" class="stage dark" aria-label="Calendars">
    <Caption/>
    <div class="chart">
      <h2 class="lane-name sold">"Sales"</h2>
      <Lane
        side={:sales}
        grid={@sales_grid}
        all={@sales}
        scale={@scale}
        style.width="{@sales_width}%"
      />
      <div class="between">
        <Threads installments={brush.picked} grid={@deposits_grid}/>
        <div class="today" style.left="{@today_across}%">
          <span>"Today, {words.month_and_day(books.today)}"</span>
        </div>
      </div>
      <Lane side={:deposits} grid={@deposits_grid} all={@deposits} scale={@scale}/>
      <h2 class="lane-name lower banked">"Deposits"</h2>
    </div>
    <Legend/>
  </section>
}

view Legend() {
  <footer class="legend">
    <p>
      "Drag across either calendar, or click a day, a week's bar or a month. The arrow keys move the selection."
    </p>
    <ul>
      <li><i class="swatch sale"></i>"Sold"</li>
      <li><i class="swatch deposit"></i>"Deposited"</li>
      <li><i class="swatch dot"></i>"Today"</li>
      <li><i class="swatch weekend"></i>"Weekend"</li>
      <li><i class="swatch bank-holiday"></i>"Bank holiday"</li>
    </ul>
  </footer>
}
