# Sold Today, Paid Later

Brazilians pay by card in monthly installments, so a shop's sales and its deposits look nothing
alike. This page invents the receipts of a furniture shop, a boutique or a bakery, and links
two calendars: when things were sold, and when the money lands.

- **Drag across the sales** to light up the cash that they turn into, or **across the deposits** to
  find the sales behind them. You can also click a day, a week's bar or a month, add to the selection
  with Shift, move it with the arrow keys, type dates, or press "Play the year". Escape cancels a drag.
- Below the calendars are the selection's fees and refunds, and what it would cost to get the rest
  early, at a rate that you set.
- **"I need cash"** finds the installments to advance for an amount by a date, paid at once or, for
  less, on the day that it's needed. Take that quote, or the selection's, and the page shows what it
  does to later deposits. No real money moves.
- The tables list its receipts and deposits. A receipt opens as a slip with all of its installments.

It's written in Stet, whose pages are experimental, and it has only been tried in Chromium. It has no
server, and saves only its advances, in the browser. It needs Node 22.15 or later to build and run.

    stet run --watch                  # serves it at http://127.0.0.1:8080
    stet prove --thorough             # proves the claims
    stet test --thorough --scripts    # runs the tests, some of them in Chromium
    stet release                      # writes the site to site/dist

## The rules that it keeps

These rules are proved for every input, apart from the gaps under "What's only tested". Those in bold
are built into the types, so no code can make a receipt, an installment, an offer or an advance that
breaks them. An installment's *payday* is the day that it lands, and its *net amount* is what's left
after its fee. An *offer* is the installments that can be paid early, and taking one makes an *advance*.

1. **A receipt's installments add up to its net amount,** to the centavo, before any advance's cost.
   Their fees add up to its fee. Their amounts differ by a centavo at most, and so do their fees, with
   the odd centavos going to the earliest.
2. **A sale's fee is the listed one for its way to pay,** to the nearest centavo, and never more than
   the price.
3. **Each installment is due on the day that the small print gives, and lands on the first business
   day from then, unless it's advanced. No payout lands on a nonbusiness day, early or not.** A
   business day is any Monday to Friday that isn't a holiday.
4. **A refunded, already paid or already advanced installment is never offered for early payment.**
   Each installment in a selection is either offered or counted under just one reason, which is true
   of it: it's refunded, it's paid, it's advanced, or it lands on the next business day anyway.
5. Early payment for a selection or a receipt arrives on the next business day. Any early payment costs
   what the small print says, counted from its arrival, with each installment rounded to the nearest
   centavo. It never costs more than the money that it brings forward, and for the same installments a
   lower rate never costs more. The day that "waiting catches up" is the first by which waiting has
   brought in as much as the advance, if the advance brings anything.
6. A selection has exactly the installments that were sold on its days, or whose payday is one of them,
   even if a refund has canceled them. But deposits are linked to just the sales that put money into
   them. A day's sales are the full price of what was sold then. Its deposit is the net amount of what
   lands then, less what refunds have canceled and what advances cost.
7. A selection's fees, cost of advances, canceled money, paid money and money to come add up to its
   amount before fees. Each is the sum of just the installments that belong in it, and so is the money
   returned to customers. "Already paid" is exactly what has reached the bank by today. The average
   wait is weighted by what reaches the bank, and is right to the nearest day.
8. Every invented sale is from between January 1, 2026, and today, and no refund is from after today.
   No sale pays after the deposits calendar ends, and one that's on the sales calendar has all of its
   payouts on the other. Each day of a calendar has its own amount, and no money is dropped.
9. A deposit counts as able to grow just when a sale made after today could land in it. The caption
   goes by this to say "New sales will add to it" or, of days with no money yet, that new sales can add
   some. Its choice of words is only tested.
10. A paid deposit stays put: no later day changes the date, the amount or the fee of an installment
    whose payday has come. Every sale that pays into the calendar is counted, however old it is.
11. For any selection of deposits, its fees, its cost of advances and the money that reaches the bank
    are what the rows of the table of deposits add up to.
12. The next deposit is the first day after today on which some of the money lands, not counting what's
    canceled. If there's none, it's the next business day.
13. **No installment is in two advances, or is paid both early and on its old payday.** An offer is
    taken whole, and no other installment moves. It's refused just when it's empty or some of it is
    already taken.
14. For any sales, the fees, the cost of advances, what's canceled and what reaches the bank add up to
    the price, to the centavo.
15. Taking or undoing an advance never changes a deposit that has been paid, and nor does a later day.
    An advance can be undone only before the day it arrives, and that frees just its own installments.
16. A taken installment lands when its advance arrives, at the cost that was quoted. If its sale is
    refunded before that day, it's canceled on its old payday and costs nothing. The hole that advances
    leave in some days' deposits is the net amount that they took from those days.
17. "I need cash" counts just what lands from tomorrow through its date. For the rest, it quotes
    installments from after that date, in the order given under "Advances", and stops as soon as they
    cover it after their cost. It only falls short if it has quoted every one that it can, and says by
    how much. That's as of the quote: a later refund, or another advance's cost, can still leave you short.
18. An advance for "I need cash" never arrives later than the date that it's needed by. It arrives on
    the next business day or, if it's paid on the day, on the last business day that's in time.
19. For the same request, being paid on the day never raises the cost, or leaves more missing.

"Today" is the device's date. If that's set back, a deposit that was paid is to come again, so its
advance can be undone and the deposit can change, despite rules 10 and 15.

The proofs take the prices, the waits and the refund rules from `rules/terms.stet`, which states them a
second time, apart from the code. So a change of tariff has to be made in both places.

### What's only tested

The proofs say that an answer is right, and not that one always comes. They rely on these:

- Which days are holidays. That's tested against lists for 2026 to 2028, and for the holidays that
  follow Easter, in every Gregorian year.
- That each sale is counted just once, and that no two installments are mistaken for each other. Rules
  10, 13, 15 and 16 need this, since an advance knows its installments by their receipts' numbers.
- That the page gives the rules the right receipts, advances, rate, date and checkbox.
- That "I need cash" refuses a date before the next business day. Rules 17 to 19 don't cover one.

These have no proof either:

- Reading a typed amount, the confirmation, saving, and what other tabs do.
- The figures in the list of advances, the links to other sets, the average fee, and the tables' rows
  apart from rule 11's sums.
- What the invented sales are, that those from before the calendar have nothing left to pay, and that
  the books stop growing.
- All that the page draws and says, such as the caption's count of earlier sales, its wording of the
  cost, and the note on what was canceled.

One thing is checked as the page runs: a calendar that's given an installment with no day on it stops
with an error, and doesn't drop it.

The page tests compare its figures, tables and drawings with examples that were worked by hand, and with
a separate plain model in `site/src/by_hand.tests`. Most open on one Monday. Those in
`site/src/statement.tests` compare deposits across days, and the cards with the table. Those in
`site/src/books.tests` open on Fridays, weekends, holidays and late evenings in Brazil, and stay open
over the end of a month and of a year. A test can't make a tab's clock jump, so a device's sleep itself
isn't tested, and in a browser a date that skips a day or goes back is only tried with empty books.
`site/src/jumping.tests` tries such dates on the rules, with sales, advances and undos in any order,
against the plain model. `site/src/tabs.tests` compares two tabs with a model of saving, while the
storage fills, frees or is erased, and while either tab misses the other's saves.
`test/large_text.py`, which needs Python 3, measures the chart's text at fonts from 16 to 24 pixels.

## What the brief left open

- Every shop opened on January 1, 2026. The calendars begin on the first of this month last year, and
  a deposit includes the sales from before then that paid into it. The caption counts those. One
  thread from the chart's left edge stands for them, and ends at the week that gets the most from them.
  Their slips are whole, but a date that's off the calendars can't be selected. Sales that were paid
  off before the calendars begin are left out, so the books stop growing in 2028.
- Fees and waits are examples, in the `Tariff` table. Credit installments are due every 30 days from
  the sale, and the odd centavos go to the earliest. Even Pix waits for a business day here.
- The calendar has today's national bank holidays, with Carnival and Corpus Christi, and no local ones.
- Deposits arrive in the morning, so today's counts as paid. Today is the device's date, which
  is read on each minute and whenever the page comes back into view. So it turns at midnight, but can
  be a minute behind if the device's clock is changed, or if it wakes with the page still in view.
- A refund is of the whole sale, and cancels the installments that haven't been paid. The shop returns
  the rest from its own account, so past deposits don't change. The fee isn't given back, so a
  selection of sales counts all of it. A selection of deposits counts only the installments that land,
  and a note gives what was canceled, with its fees.
- "Next deposit" is the first day after today on which some of the shown money lands, or else the next
  business day. Changing the shop or the way to pay afterwards doesn't move the selection.
- Early payment arrives on the next business day, unless it's asked for a later one, at a simple
  discount of amount × monthly rate × days early ÷ 30, rounded for each installment.
- The caption's cost reads "Not offered" if nothing in the selection is, even if nothing is still to
  come. If only part of what's to come is offered, its label names that part.
- The chart grows with the browser's font, and scrolls sideways if it then doesn't fit, as on a phone.
  With a font of 16 to 24 pixels and a width from 390, the caption stays inside its panel and clear of
  the threads, and the months' labels stay apart.
- Amounts and dates are written the English way, as in R$ 1,234.56.

## Advances

Rules 13 to 15, 18 and 19 above must always hold. So must these two, which are only tested:

- While a tab is open, it never drops an advance that was taken there without saying so, unless another
  tab undoes it or saves at the same instant.
- Every advance that an earlier version saved still opens, with the same amounts, cost and paydays.

This is how they work:

- "I need cash" takes an amount, and a date from the next business day until the calendar ends. It
  counts what lands anyway from tomorrow through that date, and quotes whole installments from after
  it until they cover the rest: earliest payday first, then smallest net amount, then lowest receipt
  number. It follows the shop, the way to pay and the rate, and ignores the selection. With one way
  to pay chosen, its answer says so, and gives what lands anyway with all payments.
- An advance arrives on the next business day. With "Pay it on the day I need it", which starts off,
  that card's advance arrives on its date instead, and each cost counts its days early from the
  arrival. **If the banks are closed on that date, it arrives on the last business day before it.** The
  ticket says "on the date", but no payout may land on a closed day, and a later one would be too late.
  The checkbox has no effect on "Get it early", the caption's quote or the slips' quotes.
- The quote in either card can be taken after a confirmation. If the quote changes first, nothing is
  taken.
- Each installment taken lands when its advance arrives, less its cost at the rate when it was taken,
  and the whole page goes by the new day and amount at once. It's never offered again.
- If a sale is refunded before the day an advance arrives, its installments leave the advance, cost
  nothing, and are canceled on their old paydays. From that day they've been paid, so the shop returns
  their whole net amount, and the cost isn't given back.
- An advance can be undone before the day it arrives. Advances are saved in the browser, each with its
  shop and set of receipts, and other tabs follow.
- The page opens on set 1, and "New receipts" goes to the number after the one that's shown. The
  Advances card links to each other set in which the shop has an advance to list, lowest first.
- If a save fails, the change holds in that tab, which warns of it until a later save works and takes
  it along. If another tab saves first, what's saved wins: this tab drops its unsaved changes, and says
  so until its next change or reload.

The tickets left these open:

- The date of "I need cash" moves on with the next business day until one is chosen. A weekend or a
  holiday within the range is allowed. An amount over R$ 92 quadrillion can't be counted, and says so.
- A set has no address, so a link to one only works within its tab.
- The checkbox isn't saved, so it's off after a reload. A quote gives its arrival's year only if that
  isn't the next business day's year.
- A confirmation outlasts midnight, or another tab's change, if its quote is the same. Opening one
  pauses "Play the year".
- A hole stays if its sale is refunded after the advance arrived, or if the arrival has left the
  calendar. A week's hole includes what was advanced to an earlier day of that same week.
- If the device's date goes back, advances stay taken and keep their arrival. All else goes by the
  date that's shown, so later sales and refunds are left out, and an advance whose arrival is ahead
  again can be undone. One that arrives after that date's calendar ends isn't listed until the
  calendar reaches it, and none of its sales is on the books then.
- The page never clears advances away. One of everything takes about 120 KB, of the 5 MB that a
  browser allows.
- If something else erases the storage, a tab that has unsaved changes keeps all that it lists, and
  saves it with its next change. Any other tab that had advances drops them, and says so. It says so
  even if it missed the erasing, unless another tab has since taken and undone advances in their places.
- If what's saved can't be read, an open tab says so, and keeps its advances until another tab saves.
- A press that's refused isn't a change, so it saves nothing and clears no notice. If a tab missed
  another's save, and only finds out as it makes a change, its notice stays until the change after.
- A browser that's killed or crashes can lose about the last minute's changes, with no warning.
- A browser has no lock on its storage, so if two tabs save within a few milliseconds, one tab's
  change can be lost. No installment ends up in two advances even then.

## The code

In `site/src`, `rules/` has the calendar, receipts, selections and advances, with no vars or
views. `books.stet`, `brush.stet` and `saving.stet` have the shared state. `chart/`, `cards/` and
`ledger/` draw the page, from top to bottom. `saved/` records the layout of the saved advances. They
have to arrive on business days, so a change of holidays is a change to that layout too.

It uses Stet's look, data table, dialog, tabs, toasts, tooltips and icons. These parts were left out:

- `widgets/range_slider` has two thumbs on one line, and a calendar is brushed over weeks and weekdays.
- `widgets/shortcuts` is for commands across the page, and the arrow keys belong to one calendar.
- `extra/zoomable` pans by dragging, which here selects. On a phone, the chart scrolls instead.
- `extra/data_table` isn't used for the six fee bars or for the lines of a slip, which are a small
  chart and a printed list, with nothing to sort or search.
