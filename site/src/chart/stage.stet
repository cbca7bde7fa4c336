// The two calendars, on one axis of time.
import page
import ../books
import ../brush
import ../rules/extent { extent }
import ../rules/selection { Side }
import ../words
import ./caption { Caption }
import ./grid { Grid }
import ./lane { Lane, room_for_bars }
import ./series { Series }
import ./threads { Threads }

live sales_grid = Grid { span: extent(:sales, books.today) }
live deposits_grid = Grid { span: extent(:deposits, books.today) }

live sales = Series(
  :sales,
  Side.sales.since(@sales_grid.span.first, books.shown_installments),
  @sales_grid.span,
)

live deposits = Series(:deposits, books.shown_installments, @deposits_grid.span)
  .with_holes(@deposits_grid.weeks(), books.shown_advanced_installments)

live best_weeks =
  @sales.tallest_bar(@sales_grid.weeks()) + @deposits.tallest_bar(@deposits_grid.weeks())

live scale = room_for_bars / F64(max(@best_weeks, 1))

pub view Stage() {
  task keep_selection_in_sight {
    restart on brush.settled

    await next_draw()
    scroll_to_selection()
  }

  <section id="calendars" class="stage dark" aria-label="Calendars">
    <div class="layout">
      <Caption/>
      <div class="frame">
        <h2 class="lane-name sold">"Sales"</h2>
        <h2 class="lane-name lower banked">"Deposits"</h2>
        <div id="scroller"><Chart/></div>
      </div>
      <Legend/>
    </div>
  </section>
}

fn scroll_to_selection() {
  frame = page.rect("#scroller") else return
  chart = page.rect(".chart") else return
  outline = page.rect(".chart .outline") else return
  names = page.rect(".chart .weekdays") else return
  if outline.x < frame.x + frame.width and outline.x + outline.width > names.x + names.width {
    return
  }

  // Threads run to the right from sales and to the left from deposits, so they get that side.
  margin = frame.width * if brush.settled.side is :sales { 0.15 } else { 0.7 }
  left = max(outline.x - chart.x - margin, 0.0).to_int() else panic("that's a number")
  Window.scroll("scroller", left, 0)
}

view Chart() {
  live column_width = 100.0 / F64(@deposits_grid.columns())
  live sales_width = F64(@sales_grid.columns()) * @column_width

  <div class="chart">
    <Lane
      side={:sales}
      grid={@sales_grid}
      all={@sales}
      scale={@scale}
      style.width="{@sales_width}%"
    />
    <div class="between">
      <Threads landing={brush.landing} grid={@deposits_grid}/>
      <div class="today" style.left="{@sales_width - @column_width / 2.0}%">
        <span>"Today, {words.month_and_day(books.today)}"</span>
      </div>
    </div>
    <Lane side={:deposits} grid={@deposits_grid} all={@deposits} scale={@scale}/>
  </div>
}

view Legend() {
  <footer class="legend">
    <p>
      "Drag across either calendar, or click a day, a week's bar or a month. "
      <span class="wide-only">"The arrow keys move the selection."</span>
      <span class="narrow-only">"Swipe the threads to scroll."</span>
    </p>
    <ul>
      <li><i class="swatch sale"></i>"Sold"</li>
      <li><i class="swatch deposit"></i>"Deposited"</li>
      if @deposits.has_holes() {
        <li><i class="swatch hole"></i>"Advanced from this week"</li>
      }
      <li><i class="swatch dot"></i>"Today"</li>
      <li><i class="swatch weekend"></i>"Weekend"</li>
      <li><i class="swatch bank-holiday"></i>"Bank holiday"</li>
    </ul>
  </footer>
}
