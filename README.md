# Sold Today, Paid Later

Brazilians pay by card in monthly installments, so a shop's sales and its deposits look nothing
alike. This page links a calendar of sales to a calendar of deposits. It shows when sales turn into
cash, which sales make up a deposit, and what it would cost to get the money early. The shops, their
receipts and the fees are invented, and no real money moves.

## Run it

The page is written in Stet, and has no server. You need Node 22.15 or later to build it, and the
tests also need Chromium and Python 3.

    stet run --watch                  # serves it at http://127.0.0.1:8080
    stet prove --thorough             # proves the claims
    stet test --thorough --scripts    # runs the tests
    stet release                      # writes the site to site/dist

## Trace a deposit, and take an advance

The figures depend on your device's date. These are for **Friday, January 8, 2027**, with no advances
yet and the page as it opens: the furniture shop, set 1, all payments and 2% a month.

1. Press "Next deposit". Monday, January 11, brings R$ 20,071.93 from 107 sales, whose days light up
   in the upper calendar.
2. In the table of receipts, press the sofa numbered 376801. Its slip shows five installments from a
   sale on November 11. The second, of R$ 803.14, is in this deposit because it falls due on the
   weekend before. Press "Close".
3. Under "I need cash", enter 100,000 and January 20, 2027. R$ 59,756.70 lands by then anyway. For the
   rest, the card quotes 306 installments, which cost R$ 376.45 and bring R$ 40,301.82 on January 11.
4. Press "Take this advance", and then "Confirm". The deposit grows to R$ 60,373.75, and the chart
   outlines a hole in each of the two weeks that the money came from.
5. Under "Advances", press "Undo". The deposit is R$ 20,071.93 again.

To select other days, drag across either calendar, or click a day, a week's bar or a month. Shift adds
to the selection, the arrow keys move it, and Escape cancels a drag. You can also type dates, or press
"Play the year". The cards give the selection's fees and refunds, and "Get it early" quotes an advance
of what it has still to bring.

## The rules

Each rule is either *proved* for every input, or only *tested*. Those in bold must always hold.

An installment's *payday* is the day that it lands, and its *net amount* is what's left after its fee.
An *advance* pays some installments early. A *business day* is a Monday to Friday that isn't a holiday.

### Sales and paydays

These are proved:

- **A receipt's installments add up to its net amount, to the centavo,** before any advance's cost, and
  their fees add up to its fee. Both are shared evenly, and the odd centavos go to the earliest.
- A sale's fee is the one listed for its way to pay, to the nearest centavo, and never more than the price.
- Pix is due on the day of the sale, debit a day later, a boleto two days later, and credit every 30
  days. Unless it's advanced, an installment lands on the first business day from then. **No payout
  lands on a nonbusiness day, early or not.**
- Every sale is from between January 1, 2026, and today, and no refund is from after today.
- Deposits arrive in the morning, so today's has been paid. **No later day changes a paid deposit, and
  nor does taking or undoing an advance.**
- A refund is of the whole sale, and cancels the installments that haven't been paid. The shop returns
  the whole net amount of the rest, and gets back neither the fee nor any advance's cost.

These are only tested:

- The holidays are the national bank holidays, with Carnival and Corpus Christi, and no local ones.
- Today is the device's date, which is read on each minute and when the page comes back into view.

### Calendars and selections

These are proved:

- A day's sales are the full price of what was sold then. Its deposit is the net amount of what lands
  then, less what refunds have canceled and what advances cost.
- The deposits calendar runs on until every sale has paid out, and counts every sale that pays into
  it, however old. A sale on the sales calendar has all of its payouts on the other.
- A selection has just the installments that were sold on its days, or whose payday is one of them.
  Deposits are linked only to the sales that put money into them, so they leave out what was canceled.
- **For any sales, the fees, the cost of advances, what's canceled and what reaches the bank add up to
  the price, to the centavo.** In any selection, each of those has just the installments that belong
  in it, and so do "Already paid", "Still to come" and the money returned. For deposits, the fees,
  the cost and what reaches the bank are what the table's rows add up to.
- The average wait is weighted by what reaches the bank, and is right to the nearest day.
- The next deposit is the first day after today that brings money, or else the next business day.
- Days count as able to grow just when a sale made after today could land in them.

These are only tested:

- The calendars begin on the first of this month last year. Sales that were paid off by then are left
  out, so the books stop growing in 2028. The caption counts the other earlier sales, and one thread
  stands for them, ending at the week that gets the most. Their slips are whole, but a date that's off
  the calendars can't be selected.
- The selection stays put when the shop or the way to pay changes. For deposits, a note gives what was
  canceled, with its fees. The caption says when new sales can add to them.
- The caption's cost reads "Not offered" if nothing is, and names the part if only part is.
- With a font of 16 to 24 pixels and a width from 390, the caption stays in its panel and clear of the
  threads, and the months' labels stay apart. The chart grows with the font, and scrolls if it has to.
- Amounts and dates are written the English way, as in R$ 1,234.56.

### Advances

These are proved:

- **A refunded, paid or already advanced installment is never offered,** and nor is one that lands on
  the next business day anyway. Each one that's left out is counted under just one true reason.
- An advance arrives on the next business day. With "Pay it on the day I need it", that card's advance
  arrives on the last business day that's in time instead. **Either way it's never late, and being paid
  on the day never costs more or leaves more missing.**
- Each installment costs its net amount × the monthly rate × its days early ÷ 30, to the nearest
  centavo, and never more than that amount. The days count from the arrival. For the same installments,
  a lower rate never costs more. If the advance brings anything, "waiting catches up" on the first day
  by which waiting would have brought as much.
- "I need cash" counts what lands from tomorrow through its date. It then quotes whole installments
  from after that date until they cover the rest after their cost: earliest payday first, then
  smallest net amount, then lowest receipt number. If they all fall short, it says by how much.
- **An offer is taken whole, and no other installment moves.** It's refused just when it's empty or
  partly taken. **No installment is in two advances, or is paid both early and on its old payday.**
- A taken installment lands when its advance arrives, less the cost that was quoted, and leaves a hole
  of its net amount on its old payday. But if its sale is refunded before the arrival, it's canceled on
  its old payday, and costs nothing.
- **An advance can be undone only before the day it arrives, and that frees just its own installments.**

These are only tested:

- "I need cash" takes any date from the next business day until the calendar ends. Its date follows
  the next business day until one is chosen, and its checkbox starts off at each load.
- That card follows the shop, the way to pay and the rate, and ignores the selection. With one way to
  pay chosen, it says so, and gives what lands with all payments.
- A quote gives its arrival's year only if that isn't the next business day's year.
- Taking a quote needs a confirmation, which pauses "Play the year". If midnight or another tab changes
  the quote first, nothing is taken, and otherwise the confirmation stands.
- A hole stays after its advance's arrival has left the calendar. A week's hole includes what was
  advanced to an earlier day of that same week.

### Saving

These are all only tested:

- Advances are saved in the browser, each with its shop and set of receipts, and other tabs follow.
  **Every advance that an earlier version saved still opens, with the same amounts, cost and paydays.**
- The page opens on set 1, and "New receipts" goes to the next number. The Advances card links to the
  shop's other sets that have an advance to list, lowest first.
- **An open tab never drops an advance that was taken there without saying so,** unless another tab
  undoes it or saves at the same instant.
- If a save fails, the change holds in that tab, which warns of it until a later save takes it along.
  If another tab saves first, that save wins, and this tab says that it dropped its unsaved changes.
- If the storage is erased, a tab with unsaved changes keeps all that it lists, and any other drops its
  advances. If what's saved can't be read, a tab says so, and keeps its own until another tab saves.
- A notice of dropped advances stays until a reload or the next change, unless that change is what
  found the loss. A press that's refused isn't a change, so it saves nothing and clears no notice.

## What the proofs leave to the tests

A proof says that a rule's answer is right, and not that one always comes. The proofs also rely on
things that are only tested: which days are holidays, that each sale is counted once, that no two
installments are mistaken for each other, and that the page gives the rules the right receipts,
advances, rate, dates and checkbox.

All that the page draws and says is only tested too. So are reading a typed amount, what the invented
sales are, the average fee, the figures in the list of advances, and the tables' rows apart from the
sums above. One rule is checked as the page runs: a calendar that's given an installment with no day
on it stops with an error, and doesn't drop the money.

The tests compare the page with examples that were worked by hand, and with plain models. They can't
make a tab's clock jump, so a device's sleep isn't tested, and dates that skip or go back are tried on
the rules, and on a page with empty books.

## Known limits

- Stet's pages are experimental, and this one has only been tried in Chromium.
- A quote is right when it's given. A later refund, or another advance's cost, can still leave you short.
- "Still missing" can be money that an undo would free.
- The money returned to customers includes an advance's cost, so it can be more than "Already paid".
- An amount over R$ 92 quadrillion can't be counted, and the card says so.
- The date can be a minute behind if the device's clock is changed, or it wakes with the page in view.
- If the date is set back, advances stay taken and keep their arrival, but all else goes by that date.
  So a paid deposit is to come again, and an undo can change it. An advance that arrives after that
  date's calendar ends isn't listed until the calendar reaches it.
- A set has no address, so a link to one only works within its tab.
- The page never clears advances away. One of everything takes about 120 KB, of a browser's 5 MB.
- A browser that's killed or crashes can lose about the last minute's changes, with no warning.
- If two tabs save within a few milliseconds, one's change can be lost, though no installment ends up
  in two advances.
- A tab that missed an erasing doesn't tell of it if another tab has since taken and undone advances
  in the same places.
- The chosen preset's name can't be read in high contrast.
- With large text on a phone, the date fields cut off the year.

## The code

Everything is in `site/src`, and a file's tests are beside it.

- `rules/` has the proved rules, with no vars or views. `rules/terms.stet` states the prices, waits and
  refund rules a second time for the proofs, so a change of tariff has to be made in both places.
- `books.stet` has the open receipts, `brush.stet` the selection, and `saving/` the saved advances.
- `chart/`, `cards/` and `ledger/` draw the page, from top to bottom.
- `driving.tests` and `sample_advances.tests` have the steps that the page tests share. The plain models
  are in `by_hand.tests` and `saving/tabs.tests`, and have to stay apart from the code that they check.

At the project's top, `test/large_text.py` measures the chart with large fonts, and `saved/` records the
layout of saved advances. They arrive on business days, so a change of holidays changes that layout too.

The page uses Stet's look, data table, dialog, tabs, toasts, tooltips and icons. It leaves these out:

- `widgets/range_slider` has two thumbs on one line, and a calendar is brushed over weeks and weekdays.
- `widgets/shortcuts` is for commands across the page, and the arrow keys belong to one calendar.
- `extra/zoomable` pans by dragging, which here selects.
- `extra/data_table` isn't used for the fee bars or a slip's lines, which have nothing to sort or search.
