// How to have an amount by a date. It goes by all the money that's shown, and not by the selection.
import time { Date }
import ../books
import ../rules/calendar { Span, date_of, soonest_arrival }
import ../rules/extent { extent }
import ../rules/need { Need, Plan }
import ../rules/sale { Tariff }
import ../words { AmountFault, money }
import ./figures { Figures }
import ./take { TakeAdvance }

type Answer = blank | bad_amount(AmountFault) | bad_date | planned(Need, Plan)

live allowed = Span {
  first: soonest_arrival(books.today),
  last: extent(:deposits, books.today).last,
}

fn answer_to(amount: Str, date: Date?, is_paid_on_the_day: Bool) -> Answer {
  by = date?.day_number() else return :bad_date
  if not @allowed.has(by) { return :bad_date }
  if amount.is_blank() { return :blank }
  centavos = words.read_amount(amount) catch fault { return :bad_amount(fault) }
  need = Need { amount: centavos, by, is_paid_on_the_day }
  :planned(need, need.plan(books.shown_installments, books.today, books.rate))
}

table advice(fault: AmountFault) -> Str {
  :malformed => "Write the amount like 100,000 or 1,500.50, with two decimals at most."
  :zero      => "The amount has to be above zero."
  :too_large => "That amount is too large to count."
}

pub view NeedCash() {
  var amount = ""
  var date: Date? = date_of(@allowed.first)
  var is_date_chosen = false
  var is_paid_on_the_day = false
  live answer = answer_to(@amount, @date, @is_paid_on_the_day)

  task follow_the_date {
    restart on @allowed.first
    if not @is_date_chosen { @date = date_of(@allowed.first) }
  }

  <section class="panel need">
    <h2>"I need cash"</h2>
    <div class="fields">
      <label>
        "Amount in reais"
        <input
          inputmode="decimal"
          autocomplete="off"
          aria-invalid={@answer is :bad_amount(_)}
          aria-describedby="need-message"
          value={edit @amount}
        />
      </label>
      <label>
        "Needed by"
        <input
          type="date"
          min="{date_of(@allowed.first)}"
          max="{date_of(@allowed.last)}"
          aria-invalid={@answer is :bad_date}
          aria-describedby="need-message"
          value={edit @date}
          on.input={@is_date_chosen = true}
        />
      </label>
    </div>
    <label class="on-the-day">
      <input type="checkbox" checked={edit @is_paid_on_the_day}/>
      "Pay it on the day I need it"
    </label>
    <div class="answer" role="status">
      match @answer {
        :blank => <p id="need-message" class="muted">"Enter an amount, such as 100,000."</p>
        :bad_amount(fault) => <p id="need-message" class="danger">{advice(fault)}</p>
        :bad_date => <p id="need-message" class="danger">
          "Choose a date from {words.date(@allowed.first)} to {words.date(@allowed.last)}."
        </p>
        :planned(need, plan) => {
          <Outcome need={need} plan={plan}/>
          if books.only is some(tariff) { <AllPayments need={need} only={tariff}/> }
        }
      }
    </div>
    <TakeAdvance quote={if @answer is :planned(_, plan) { plan.quote } else { none }}/>
  </section>
}

view Outcome(need: Need, plan: Plan) {
  quote = plan.quote

  <p>
    <b>{money(plan.anyway)}</b> " lands anyway by {words.date(need.by)}, from sales already made."
  </p>
  if not quote.offer.installments.is_empty() {
    <Figures quote={quote}/>
    if need.is_paid_on_the_day and quote.offer.arrives_on != need.by {
      <p class="aside">
        "The banks are closed on {words.long_date(need.by)}, "
        "so it arrives on the last business day before."
      </p>
    }
  } else if quote.missing > 0 {
    <p>"Nothing later can be paid early, so " <b>{money(quote.missing)}</b> " is still missing."</p>
  } else {
    <p class="banked">"That's enough, so no advance is needed."</p>
  }
}

// The way to pay is chosen a screen above, so it's easily forgotten.
view AllPayments(need: Need, only: Tariff) {
  live anyway = need.anyway(books.all_installments, books.today)

  <p class="alert">
    "This counts {only.label} only. "
    "With all payments, {money(@anyway)} lands anyway by then."
  </p>
}
