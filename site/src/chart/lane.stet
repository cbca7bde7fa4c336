// One of the two calendars, with its months, a bar for each week and a square for each day.
import ../books
import ../brush
import ../rules/calendar { Day, Span, date_of, holiday, is_business_day }
import ../rules/selection { Side }
import ../words
import ./grid { Grid, cell_size, top }
import ./series { Series, round_amount_below }

const days_height = 7 * cell_size

// The two lanes' tallest bars share this height, in the drawings' units.
pub const room_for_bars = 140.0

// `scale` is the length of bar for each centavo. Both lanes get the same, so they can be compared.
pub view Lane(side: Side, grid: Grid, all: Series, scale: F64, ...div) {
  live lit = Series(side, side.since(grid.span.first, brush.links), grid.span)

  <div class="lane {side.name}" ...>
    <Months side={side} grid={grid} lit={@lit}/>
    <Bars side={side} grid={grid} all={all} lit={@lit} scale={scale}/>
    <div class="rows">
      <Days side={side} grid={grid} all={all} lit={@lit}/>
      <Weekdays/>
    </div>
  </div>
}

view Months(side: Side, grid: Grid, lit: Series) {
  <div class="months">
    for month in grid.months() key month.first {
      date = date_of(month.first)
      <button
        class="plain"
        style.left="{grid.percent_across(month.first)}%"
        aria-label="{side.label} of {words.month_and_year(month.first)}"
        on.click={brush.choose(brush.widened(side, month, event))}
      >
        <span>
          if date.month == 1 { <b>"{date.year}"</b> } else { {words.month_name(month.first)} }
        </span>
        if lit.over(month) > 0 {
          <span class="amount">{words.short_amount(lit.over(month))}</span>
        }
      </button>
    }
  </div>
}

// The names slide along the rail, so that they stay in view when the chart scrolls.
view Weekdays() {
  <div class="rail" aria-hidden="true">
    <div class="weekdays">
      for name in words.weekday_names { <span>{name}</span> }
    </div>
  </div>
}

// A drawing that can be dragged across, a day or a week at a time.
view Brushable(side: Side, grid: Grid, height: F64, is_by_week: Bool, children: view(), ...svg) {
  fn span_under(event: PointerEvent) -> Span {
    day = grid.day_at(event.x / event.width, event.y / event.height)
    if is_by_week { Span.of_week(day) } else { Span.of_day(day) }
  }

  <svg
    viewBox="0 0 {grid.width()} {height}"
    on.pointerdown={brush.press(side, span_under(event), event)}
    on.pointermove={brush.move_to(span_under(event), event)}
    on.pointerup={brush.release(event)}
    on.pointercancel={brush.cancel()}
    ...
  >
    children()
  </svg>
}

// Sales rise from their calendar, and deposits hang from theirs. A hole goes on from its week's
// bar.
view Bars(side: Side, grid: Grid, all: Series, lit: Series, scale: F64) {
  live best = all.tallest_bar(grid.weeks())

  // A large advance dwarfs the sales' bars, which still need room to be dragged across.
  live least = if side is :sales { room_for_bars / 3.0 } else { 0.0 }
  live height = if @best > 0 { max(F64(@best) * scale, @least) } else { room_for_bars / 2.0 }
  live mark = round_amount_below(@best)
  live mark_y = if side is :sales { @height - F64(@mark) * scale } else { F64(@mark) * scale }

  <Brushable
    side={side}
    grid={grid}
    height={@height}
    is_by_week={true}
    class="bars"
    aria-hidden="true"
  >
    <g transform={if side is :sales { "matrix(1 0 0 -1 0 {@height})" }}>
      for week in grid.weeks() key week.first {
        x = grid.left(week.first) + 1
        <rect class="whole" x={x} width={cell_size - 2} height={F64(all.over(week)) * scale}/>
        <rect class="part" x={x} width={cell_size - 2} height={F64(lit.over(week)) * scale}/>
        if all.hole_in(week) is some(hole) {
          <rect
            class="hole"
            x={x}
            y={F64(all.over(week)) * scale}
            width={cell_size - 2}
            height={F64(hole) * scale}
          />
        }
      }
    </g>
    if @best > 0 {
      <line class="mark" x1="0" x2={grid.width()} y1={@mark_y} y2={@mark_y}/>
      <text x={grid.width()} y={@mark_y}>
        "R$ {words.short_amount(@mark).replace(".0", "")} a week"
      </text>
    }
  </Brushable>
}

view Days(side: Side, grid: Grid, all: Series, lit: Series) {
  live peak = all.peak()
  live lit_peak = lit.peak()

  <Brushable
    side={side}
    grid={grid}
    height={F64(days_height)}
    is_by_week={false}
    class="days"
    role="application"
    aria-label="{side.label} calendar. The arrow keys move the selection, and with Shift they stretch it."
    tabindex="0"
    on.keydown={steer(side, event)}
  >
    for day in grid.span.first..=grid.span.last {
      <Square
        side={side}
        day={day}
        x={grid.left(day)}
        whole={all.on(day)}
        part={lit.on(day)}
        peak={if lit.on(day) > 0 { @lit_peak } else { @peak }}
      />
    }
    <circle
      class="now"
      cx={grid.left(books.today) + cell_size / 2}
      cy={top(books.today) + cell_size / 2}
      r="2.5"
    />
    if brush.selection.side == side {
      <polygon class="outline" points={grid.outline(brush.selection.span)}/>
    }
  </Brushable>
}

table days_for_key(key: Str) -> Int? {
  "ArrowLeft"  => -7
  "ArrowRight" => 7
  "ArrowUp"    => -1
  "ArrowDown"  => 1
  else         => none
}

fn steer(side: Side, event: KeyEvent) {
  days = days_for_key(event.key) else return

  // The browser has its own uses for these, such as going back.
  if event.alt or event.ctrl or event.meta { return }
  event.prevent_default()
  brush.nudge(side, days, event.shift)
}

// `part` is how much of the day's `whole` amount belongs to the selection.
view Square(side: Side, day: Day, x: Int, whole: Int, part: Int, peak: Int) {
  live is_closed = side is :deposits and not is_business_day(day)
  live tip = if @is_closed {
    "{holiday(day) else "Weekend"}, so no deposit"
  } else if 0 < part < whole {
    "{words.money(part)} of {words.money(whole)}"
  } else {
    words.money(whole)
  }

  <rect
    class="day"
    class.lit={part > 0}
    class.closed={@is_closed}
    class.holiday={@is_closed and holiday(day) is not none}
    x={x + 1}
    y={top(day) + 1}
    width={cell_size - 2}
    height={cell_size - 2}
    rx="2"
    fill-opacity={brightness(if part > 0 { part } else { whole }, peak)}
    data-tip="{words.long_date(day)} · {@tip}"
  />
}

// The square root keeps an ordinary day visible beside Black Friday.
fn brightness(amount: Int, peak: Int) -> F64 {
  if amount == 0 { 0.12 } else { 0.35 + 0.65 * (F64(amount) / F64(peak)).sqrt() }
}
