# Sold Today, Paid Later

Brazilians pay by card in monthly installments, so a shop's sales and its deposits look nothing
alike. This page invents a year of receipts for a furniture shop, a boutique or a bakery, and links
two calendars: when things were sold, and when the money lands.

- **Drag across the sales** to light up the cash that they turn into, or **across the deposits** to
  find the sales behind them. You can also click a day, a week's bar or a month, add to the selection
  with Shift, move it with the arrow keys, type dates, or press "Play the year".
- Below the calendars are the selection's fees and refunds, and what it would cost to get the rest
  early, at a rate that you set.
- The tables list its receipts and deposits. A receipt opens as a slip with all of its installments.

It's written in Stet, whose pages are experimental, and it has only been tried in Chromium. It has no
server, and saves nothing. It needs Node 22.15 or later to build and run.

    stet run --watch                  # serves it at http://127.0.0.1:8080
    stet prove --thorough             # proves the claims
    stet test --thorough --scripts    # runs the tests, some of them in Chromium
    stet release                      # writes the site to site/dist

## The rules that it keeps

These are proved for every input, of calls that return. Those in bold are claims on types, so no
code can make a receipt, an installment or an offer that breaks them.

1. **A receipt's installments add up to its net amount,** to the centavo, and their fees add up to
   its fee. No two of its installments differ by more than a centavo.
2. **A payout never lands on one of the calendar's nonbusiness days,** or before it's due. Nor does an
   early payment land on one. Which days those are is only tested: weekends over a century, and
   holidays against lists for 2026 and 2027.
3. **A refunded or already paid installment is never offered for early payment.** Every other one in
   the selection is offered, unless it lands by the next business day anyway. That the page keeps
   today's date up to date is only tested.
4. A fee is never more than the price, and early payment never costs more than the money it brings
   forward.
5. A selection has exactly the installments that were sold in its span, or that land in it. A day's
   amount on a calendar is the sum of that day's installments. What each one counts for there,
   at full price or net of fees and refunds, is only tested.
6. A selection's fees, canceled money, paid money and money to come add up to its amount before fees.

These are only tested: the size of each fee and of the early payment's cost, the due dates, how a
refund divides paid from canceled, the invented sales, and all that the page draws and does. The page
tests compare its figures, tables and drawings with examples that were worked by hand, and with a
separate plain model in `site/src/by_hand.tests`.

## What the brief left open

- Fees and waits are examples, in the `Tariff` table. Credit installments are due every 30 days from
  the sale, and the odd centavos go to the earliest. Even Pix waits for a business day here.
- The calendar has today's national bank holidays, with Carnival and Corpus Christi, and no local ones.
- Deposits arrive in the morning, so today's counts as paid. Today is the device's date.
- A refund is of the whole sale, and cancels the installments that haven't been paid. The shop returns
  the rest from its own account, so past deposits don't change. The fee isn't given back.
- Early payment is only quoted, and can't be taken. It would arrive on the next business day, at a
  simple discount of amount × monthly rate × days early ÷ 30, rounded for each installment.
- Each shop opened on the first of this month last year. So when the month changes, the oldest month's
  sales leave the books, and their installments go with them.
- Amounts and dates are written the English way, as in R$ 1,234.56.

## The code

In `site/src`, `rules/` has the calendar, receipts, selections and early payment, with no vars or
views. `books.stet` and `brush.stet` have the shared state. `chart/`, `cards/` and `ledger/` draw the
page, from top to bottom.

It uses Stet's look, data table, dialog, tabs, tooltips and icons. These parts were left out:

- `widgets/range_slider` has two thumbs on one line, and a calendar is brushed over weeks and weekdays.
- `widgets/shortcuts` is for commands across the page, and the arrow keys belong to one calendar.
- `extra/zoomable` pans by dragging, which here selects. On a phone, the chart scrolls instead.
- `extra/data_table` isn't used for the six fee bars or for the lines of a slip, which are a small
  chart and a printed list, with nothing to sort or search.
