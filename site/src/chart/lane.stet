// One of the two calendars, with its months, a bar for each week and a square for each day.
import ../rules/calendar { Day, Span, date_of, holiday, is_business_day }
import ../rules/selection { Side }
import ../words
import ./grid { Grid, cell_size, top }
import ./series { Series, round_amount_below }

const bars_height = 84

// `tallest` is the amount that fills a bar. Both lanes get the same, so their bars can be compared.
pub view Lane(side: Side, grid: Grid, all: Series, tallest: Int, ...div) {
  <div class="lane {side.name}" ...>
    <Months grid={grid}/>
    <Bars side={side} grid={grid} all={all} tallest={tallest}/>
    <Days side={side} grid={grid} all={all}/>
  </div>
}

view Months(grid: Grid) {
  <div class="months">
    for month in grid.months() key month.first {
      date = date_of(month.first)
      <span style.left="{grid.percent_across(month.first)}%">
        if date.month == 1 { <b>"{date.year}"</b> } else { {words.month_name(month.first)} }
      </span>
    }
  </div>
}

// Sales rise from their calendar, and deposits hang from theirs.
view Bars(side: Side, grid: Grid, all: Series, tallest: Int) {
  live mark = round_amount_below(tallest)
  live mark_y = bar_end(side, bar_length(@mark, tallest))

  <svg class="bars" viewBox="0 0 {grid.width()} {bars_height}" aria-hidden="true">
    <line class="mark" x1="0" x2={grid.width()} y1={@mark_y} y2={@mark_y}/>
    <text x="2" y={@mark_y + if side is :sales { 11.0 } else { -4.0 }}>
      "R$ {words.short_amount(@mark)} a week"
    </text>
    for week in grid.weeks() key week.first {
      <Bar side={side} x={grid.left(week.first)} length={bar_length(all.over(week), tallest)}/>
    }
  </svg>
}

view Bar(side: Side, x: Int, length: F64, ...rect) {
  live y = if side is :sales { bar_end(side, length) } else { 0.0 }

  <rect x={x + 1} y={@y} width={cell_size - 2} height={length} rx="1" .../>
}

fn bar_length(amount: Int, tallest: Int) -> F64 {
  F64(bars_height) * F64(amount) / F64(max(tallest, 1))
}

fn bar_end(side: Side, length: F64) -> F64 {
  if side is :sales { F64(bars_height) - length } else { length }
}

view Days(side: Side, grid: Grid, all: Series) {
  live peak = all.peak()

  <svg
    class="days"
    viewBox="0 0 {grid.width()} {7 * cell_size}"
    role="img"
    aria-label="{side.label} calendar"
  >
    for day in grid.span.first..=grid.span.last {
      <Square side={side} day={day} x={grid.left(day)} amount={all.on(day)} peak={@peak}/>
    }
  </svg>
}

view Square(side: Side, day: Day, x: Int, amount: Int, peak: Int) {
  live is_closed = side is :deposits and not is_business_day(day)
  live tip = if @is_closed {
    "{holiday(day) else "Weekend"}, so no deposit"
  } else {
    words.money(amount)
  }

  <rect
    class="day"
    class.closed={@is_closed}
    class.holiday={@is_closed and holiday(day) is not none}
    x={x + 1}
    y={top(day) + 1}
    width={cell_size - 2}
    height={cell_size - 2}
    rx="2"
    fill-opacity={brightness(amount, peak)}
    data-tip="{words.long_date(day)} · {@tip}"
  />
}

// The square root keeps an ordinary day visible beside Black Friday.
fn brightness(amount: Int, peak: Int) -> F64 {
  if amount == 0 { 0.12 } else { 0.25 + 0.75 * (F64(amount) / F64(peak)).sqrt() }
}
