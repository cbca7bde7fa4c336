// What it would cost to have the selection's future installments paid now.
import ../books
import ../brush
import ../rules/advance { MonthlyRate, Offer, Step }
import ../rules/calendar { Day }
import ../rules/quote { Quote }
import ../words { percent }
import ./figures { Figures }
import ./take { TakeAdvance }

pub view EarlyPayment() {
  live offer = brush.offer
  live left_out = @offer.left_out
  quote = Quote { offer: @offer, rate: books.rate }

  <section class="panel early">
    <header>
      <h2>"Get it early"</h2>
      <label class="rate">
        <span>"Example rate"</span>
        <input
          type="range"
          aria-label="Monthly rate"
          aria-valuetext={percent(books.rate)}
          min="0"
          max="500"
          step="5"
          value={books.rate}
          on.input={books.choose_rate(value)}
        />
        <output>"{percent(books.rate)} a month"</output>
      </label>
    </header>
    if @offer.installments.is_empty() {
      <p class="nothing">"Nothing in this selection can be paid early."</p>
    } else {
      <Figures quote={quote} is_brief={true}/>
      <Race offer={@offer} rate={books.rate}/>
    }
    if @left_out.paid + @left_out.refunded + @left_out.advanced + @left_out.imminent > 0 {
      <p class="aside left-out">
        <span>"Not offered:"</span>
        <Reason count={@left_out.paid} why="already paid"/>
        <Reason count={@left_out.refunded} why="refunded"/>
        <Reason count={@left_out.advanced} why="already advanced"/>
        <Reason count={@left_out.imminent} why="due on the next business day"/>
      </p>
    }
    <TakeAdvance quote={quote}/>
  </section>
}

view Reason(count: Int, why: Str) {
  if count > 0 { <span class="badge">"{count.with_commas()} {why}"</span> }
}

// Cash in hand over time: a level line for the advance, and a staircase for waiting. Both axes run
// from 0 to 100, and the drawing stretches to fit.
view Race(offer: Offer, rate: MonthlyRate) {
  live steps = offer.steps_if_waiting()
  live last = @steps.last() else Step { day: offer.arrives_on + 1, total: 1 }
  live level = down(offer.proceeds(rate), @last)

  <figure>
    <svg viewBox="0 0 100 100" preserveAspectRatio="none" aria-hidden="true">
      <path class="waiting" d={staircase(@steps, offer.arrives_on, @last)}/>
      <line class="advance" x1="0" x2="100" y1={@level} y2={@level}/>
    </svg>
    <figcaption class="aside">
      <span><i class="swatch early-key"></i>"Paid early"</span>
      if offer.break_even(rate) is some(day) {
        <span class="break-even">
          <i class="swatch waiting-key"></i>"Waiting catches up on {words.date(day)}"
        </span>
      }
    </figcaption>
  </figure>
}

fn down(amount: Int, last: Step) -> F64 { 100.0 - 100.0 * F64(amount) / F64(last.total) }

// The last step stops short of the edge, so that its top can be seen.
fn staircase(steps: [Step], start: Day, last: Step) -> Text {
  var path = "M0 100"
  for step in steps {
    across = 96.0 * F64(step.day - start) / F64(last.day - start)
    path.add("H{across.to_fixed(1)}V{down(step.total, last).to_fixed(1)}")
  }

  "{path}H100V100Z"
}
