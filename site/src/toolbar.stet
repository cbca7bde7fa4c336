// The ways to select without dragging.
import icons { Icon }
import time { Date }
import ./books
import ./brush
import ./presets { Preset }
import ./rules/calendar { Span, date_of }
import ./rules/extent { extent }
import ./rules/selection { Selection, Side }

pub view Toolbar() {
  <div class="toolbar">
    <div class="presets" role="group" aria-label="Things to try">
      for preset in Preset.all {
        selection = preset.selection(books.shown_installments, books.today)
        <button
          class="small"
          aria-pressed={selection == brush.settled}
          on.click={brush.choose(selection)}
        >
          <i class="swatch of-{selection.side.name}"></i>{preset.label}
        </button>
      }
      <button class="small" on.click={brush.play_or_pause()}>
        if brush.is_playing {
          <Icon name={icons.pause}/>"Pause"
        } else {
          <Icon name={icons.play}/>"Play the year"
        }
      </button>
    </div>
    <DateForm/>
  </div>
}

// The dates only take effect together, since a half-typed date would be a selection too.
view DateForm() {
  var side = Side.sales
  var first: Date? = none
  var last: Date? = none
  live bounds = extent(@side, books.today)

  task follow_the_selection {
    restart on brush.settled

    @side = brush.settled.side
    @first = date_of(brush.settled.span.first)
    @last = date_of(brush.settled.span.last)
  }

  fn select() {
    (some(from), some(to)) = (@first, @last) else return
    brush.choose(Selection { side: @side, span: Span.between(from.day_number(), to.day_number()) })
  }

  <form on.submit={select()}>
    <select aria-label="Calendar" value={edit @side}>
      for choice in Side.all { <option value={choice.name}>{choice.label}</option> }
    </select>
    <DateField label="From" bounds={@bounds} date={edit @first}/>
    <DateField label="To" bounds={@bounds} date={edit @last}/>
    <button class="small">"Select"</button>
  </form>
}

view DateField(label: Str, bounds: Span, edit date: Date?) {
  <input
    type="date"
    required
    aria-label={label}
    min="{date_of(bounds.first)}"
    max="{date_of(bounds.last)}"
    value={edit @date}
  />
}
