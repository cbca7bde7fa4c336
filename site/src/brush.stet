// What's selected, and the drag that may be about to change it.
import ./books
import ./presets { Preset }
import ./rules/advance { Offer }
import ./rules/calendar { Span }
import ./rules/invent { extent }
import ./rules/selection { Selection, Side }
import ./rules/totals { Totals }

// A drag covers everything from its anchor, where it began, to what's under the pointer now.
data Drag { pointer: Int, anchor: Span, selection: Selection }

var chosen = Preset.black_friday_week.selection(books.today)
var drag: Drag? = none

// The calendars move on with the date, so what was chosen may since have slid off them.
pub live settled = on_calendar(@chosen)
pub live selection = on_calendar(@drag?.selection else @chosen)
pub live picked = @selection.pick(books.installments)
pub live totals = Totals.of(@picked, books.today)
pub live offer = Offer(@picked, books.today)

fn on_calendar(wanted: Selection) -> Selection {
  Selection { side: wanted.side, span: wanted.span.clipped_to(extent(wanted.side, books.today)) }
}

pub fn choose(wanted: Selection) {
  @drag = none
  @chosen = wanted
}

// With Shift held, a press adds to the selection if that's on the same calendar.
pub fn widened(side: Side, span: Span, event: PointerEvent) -> Selection {
  adds = event.shift and @selection.side == side
  Selection { side, span: if adds { @selection.span.joined(span) } else { span } }
}

pub fn press(side: Side, span: Span, event: PointerEvent) {
  is_second_finger = @drag is some(drag) and drag.pointer != event.id
  if event.button != 0 or is_second_finger { return }
  pressed = widened(side, span, event)
  @drag = Drag { pointer: event.id, anchor: pressed.span, selection: pressed }
}

pub fn move_to(span: Span, event: PointerEvent) {
  if @drag is some(drag) and drag.pointer == event.id {
    reached = Selection { side: drag.selection.side, span: drag.anchor.joined(span) }
    if reached != drag.selection { @drag = Drag { ..drag, selection: reached } }
  }
}

pub fn release(event: PointerEvent) {
  if @drag is some(drag) and drag.pointer == event.id { choose(drag.selection) }
}

// This puts back what was selected before the drag.
pub fn cancel() { @drag = none }

// A button that's let go in another window may never be reported.
task cancel_on_leaving {
  loop {
    await Window.wait_for(["blur"])
    cancel()
  }
}
