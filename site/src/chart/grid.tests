import ../rules/calendar { day_of }
import ../rules/extent { extent }
import ../rules/selection { Side }

// This runs from a Wednesday to a Tuesday, so it has three columns.
fn fortnight() -> Grid {
  Grid { span: Span.between(day_of(2027, 3, 3), day_of(2027, 3, 16)) }
}

test "the middle of each square leads back to its day" {
  grid = fortnight()
  for day in grid.span.first..=grid.span.last {
    expect grid.day_at(F64(grid.left(day) + 6) / 36.0, F64(top(day) + 6) / 84.0) == day
  }
}

test "a pointer that leaves the grid stays in the nearest row and column" {
  expect fortnight().day_at(0.5, -3.0) == day_of(2027, 3, 8)
  expect fortnight().day_at(0.5, 3.0) == day_of(2027, 3, 14)
  expect fortnight().day_at(-1.0, 0.0) == day_of(2027, 3, 3)
  expect fortnight().day_at(9.0, 0.9) == day_of(2027, 3, 16)
}

test "an outline steps round the short weeks at its ends" {
  grid = fortnight()
  expect grid.outline(Span.of_day(day_of(2027, 3, 9))) == "12,12 24,12 24,24 12,24"
  expect grid.outline(grid.span) == "0,24 12,24 12,0 36,0 36,24 24,24 24,84 0,84"
}

fn covers_once(parts: [Span], whole: Span) -> Bool {
  var next = whole.first
  for part in parts {
    if part.first != next { return false }
    next = part.last + 1
  }

  next == whole.last + 1
}

test "on any day of eight years, each day of a calendar is in one bar and one month" {
  side = each(Side.all)
  for today in day_of(2026, 1, 1)..day_of(2034, 1, 1) {
    grid = Grid { span: extent(side, today) }
    expect covers_once(grid.weeks(), grid.span) and covers_once(grid.months(), grid.span)
  }
}
