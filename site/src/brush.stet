// What's selected, and the drag that may be about to change it.
import ./books
import ./presets { Preset }
import ./rules/advance { Offer }
import ./rules/calendar { Span }
import ./rules/extent { extent }
import ./rules/selection { Selection, Side, bringing_money }
import ./rules/totals { Totals }

// A drag covers everything from its anchor, where it began, to what's under the pointer now.
data Drag { pointer: Int, anchor: Span, selection: Selection }

var chosen = Preset.black_friday_week.selection(books.shown_installments, books.today)
var drag: Drag? = none
pub var is_playing = false
var last_played: Selection? = none

// `selection` follows a drag as it goes, and `settled` waits for it to end.
pub live settled = on_calendar(@chosen)
pub live selection = on_calendar(@drag?.selection else @chosen)
pub live is_dragging = @drag is not none

// `picked` has all of the selection's installments, and `landing` has those that bring money.
// `links` is the first for a selection of sales, and the second for one of deposits.
pub live picked = @selection.pick(books.shown_installments)
pub live landing = bringing_money(@picked)
pub live links = @selection.links(books.shown_installments)
pub live totals = Totals.of(@links, books.today)
pub live offer = Offer(@picked, books.today)

// The calendars move on with the date, so what was chosen may since have slid off them.
fn on_calendar(wanted: Selection) -> Selection {
  Selection { side: wanted.side, span: wanted.span.clipped_to(extent(wanted.side, books.today)) }
}

pub fn choose(wanted: Selection) {
  @drag = none
  @is_playing = false
  @chosen = wanted
}

// With Shift held, a press adds to the selection if that's on the same calendar.
pub fn widened(side: Side, span: Span, event: PointerEvent) -> Selection {
  adds = event.shift and @selection.side == side
  Selection { side, span: if adds { @selection.span.joined(span) } else { span } }
}

pub fn press(side: Side, span: Span, event: PointerEvent) {
  is_second_finger = @drag is some(drag) and drag.pointer != event.id
  if event.button != 0 or is_second_finger { return }
  @is_playing = false
  pressed = widened(side, span, event)
  @drag = Drag { pointer: event.id, anchor: pressed.span, selection: pressed }
}

pub fn move_to(span: Span, event: PointerEvent) {
  if @drag is some(drag) and drag.pointer == event.id {
    reached = Selection { side: drag.selection.side, span: drag.anchor.joined(span) }
    if reached != drag.selection { @drag = Drag { ..drag, selection: reached } }
  }
}

pub fn release(event: PointerEvent) {
  if @drag is some(drag) and drag.pointer == event.id { choose(drag.selection) }
}

// This puts back what was selected before the drag.
pub fn cancel() { @drag = none }

// An arrow key slides the selection, or with Shift moves its end. On the other calendar, it starts
// a new selection at today.
pub fn nudge(side: Side, days: Int, is_stretching: Bool) {
  now = @settled.span
  span = if @settled.side != side {
    Span.of_day(books.today)
  } else if is_stretching {
    Span { first: now.first, last: max(now.last + days, now.first) }
  } else {
    now.slid(days, extent(side, books.today))
  }

  choose(Selection { side, span })
}

pub fn play_or_pause() { @is_playing = not @is_playing }

pub fn pause() { @is_playing = false }

// This walks through the sales a week at a time. It goes on from where it was paused, unless
// something else has been selected since.
task play {
  run while @is_playing

  year = extent(:sales, books.today)
  var day = if @settled == @last_played { @settled.span.last + 1 } else { year.first }
  while day <= year.last {
    week = Span.of_week(day).clipped_to(year)
    @chosen = Selection { side: :sales, span: week }
    @last_played = if week.last < year.last { @chosen } else { none }
    await sleep(300ms)
    day = week.last + 1
  }

  @is_playing = false
}

// A button that's let go in another window may never be reported.
task cancel_on_leaving {
  loop {
    await Window.wait_for(["blur"])
    cancel()
  }
}
