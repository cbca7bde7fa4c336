// The button that takes an advance, and the confirmation that comes first.
import widgets/dialog
import widgets/toasts
import ../books
import ../brush
import ../rules/quote { Quote }
import ../words
import ./figures { Figures }

// Draw this even when there's no quote, so that an open confirmation can say what became of it.
pub view TakeAdvance(quote: Quote?) {
  var shown: Quote? = none
  var was_refused = false
  live has_changed =
    @was_refused or (@shown is some(before) and not (quote is some(now) and now.is_same_as(before)))

  fn ask() {
    brush.pause()
    @shown = quote
    @was_refused = false
  }

  fn confirm(now: Quote) {
    if @has_changed or not books.take_advance(now.offer, now.rate) {
      @was_refused = true
      return
    }

    @shown = none
    Window.focus("advances")
    toasts.show("Advance taken. It arrives on {words.date(now.offer.arrives_on)}.", kind: :success)
  }

  if quote is some(now) and not now.offer.installments.is_empty() {
    <button class="take primary" on.click={ask()}>"Take this advance"</button>
  }
  if @shown is some(before) {
    <dialog.Dialog class="confirmation" aria-label="Take this advance?" on.close={@shown = none}>
      <h2 tabindex="-1" autofocus>"Take this advance?"</h2>
      <Figures quote={before}/>
      <p class="aside">"This is only an example, and no real money moves."</p>
      if @has_changed {
        <p class="alert warning" role="alert">
          "Nothing was taken. The quote changed, because "
          if before.offer.today != books.today {
            "the date is now {words.date(books.today)}."
          } else {
            "an advance was taken or undone in another tab."
          }
        </p>
      }
      <footer>
        <button autofocus={@has_changed} on.click={@shown = none}>
          if @has_changed { "Close" } else { "Cancel" }
        </button>
        if not @has_changed and quote is some(now) {
          <button class="primary" on.click={confirm(now)}>"Confirm"</button>
        }
      </footer>
    </dialog.Dialog>
  }
}
