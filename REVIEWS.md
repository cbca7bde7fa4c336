# Reviews

## January 9, 2027, of 814414f

One bug, which needs a full storage and two tabs. No wrong amount or payday was found.

All of this was tried on the built page in Chromium. Unless it says otherwise, a case starts on
January 8, 2027, with no advances, the furniture shop, all payments and 2% a month.

### What was tried

- 750 random steps against a separate model of the fees, paydays, refunds and advances: taking from
  both cards, with the checkbox on and off, undoing, reloading, changing the shop, the receipts, the way
  to pay and the rate, and moving the date both ways between 2026 and 2030. After each step, the quotes,
  the breakdown, the list of advances and every day's deposit agreed to the centavo.
- Malformed and largest amounts, half-typed and far-off dates, closed days, double clicks, a date that
  turns unnoticed before Confirm or Undo, the furthest time zones, and a drag that ends off the chart.
- The tables' search and sorting, two pages of advances, a slip on a phone, and the caption at 1280.
- A save that's cut short, a full storage, and two tabs. With 5 MB saved, taking an advance of
  everything took half a second, and a reload under a second.

### Bugs

**1. After a failed save and a save in another tab, a tab never saves again, even when there's room.**

- Input: open tabs A and B. In A, choose "All sales", take "Get it early" and press "New receipts", over
  and over, until the 46th advance can't be saved. In B, undo the first advance, which frees 113 KB. In
  A, undo the one that failed. Then choose "Boutique", and take R$ 30,000 and then R$ 40,000 by January
  20, which need under 10 KB. Reload A, choose "Boutique", and press "New receipts" 45 times.
- Right: both advances are listed, and A followed B's undo. README.md says that a change whose save
  failed "is saved with the next one that works", and that "other tabs follow". There was room, since B
  went on saving.
- Seen: both are gone. Before the reload, A listed them, and warned only that "Your last change
  couldn't be saved". It didn't say that the earlier one was unsaved too, or that only a reload would
  let it save again.
- It's the same if other data fills the storage and is then all removed. There A lost three advances,
  and went on listing one that B had undone. If B saves nothing meanwhile, A recovers and loses none.

### For the owner to decide

Each of these follows a rule or a gap that README.md gives, but could hurt a user.

1. **A request that was covered can fall short, with no warning.** With "Credit 7–12x only" and the
   checkbox on, take R$ 100,000 by February 5. The deposits until then come to R$ 100,078.10, but by
   that day refunds have made them R$ 99,448.14. A second advance can do it too: with all payments, take
   R$ 300,000 by March 5 and then R$ 100,000 by January 20, and R$ 299,916.28 lands by March 5. New
   sales often make up the difference. Should the page say when a request is no longer met?
2. **"I need cash" doesn't say that it's counting just one way to pay.** For R$ 50,000 by January 20,
   all payments need no advance. With "Credit 7–12x only", which is chosen a screen above, the card says
   that R$ 32,318.53 "lands anyway", and quotes an advance that costs R$ 156.94. Should it name the filter?
3. **The caption can say "No money lands then" of days that new sales will fill.** It says so, and
   nothing more, of "Pix only" and "Next 30 days". By February 7, those days have brought R$ 13,341.29.
   "New sales will add to it" only appears once some money is due. Should it appear here too?
4. **"New receipts" seems to lose advances.** It empties the list at once, and no control goes back.
   A reload returns to the first set, so an advance on a later set is only found again by pressing the
   button as many times as before. Nothing on the page says so. Should the set be shown, or saved?
5. **A date that's set back lets a paid deposit change.** With the checkbox on, take R$ 100,000 by
   January 20. On that day it's "Final", and the deposit is R$ 45,925.22. Set the device to January 19,
   undo it, and go back to the 20th: the deposit is R$ 5,827.37. An advance that arrives on December 1,
   2027, also isn't listed while the date is November 1, 2026, though it comes back afterwards.
6. **Two tabs that confirm at the same instant lose one advance, with no warning.** That happened 6
   times in 6 with timed clicks. A person is unlikely to manage it.

## January 9, 2027, of 63c2ab1

No new bug was found. There are three questions for the owner, and three blemishes. The code hasn't
changed since the review above, so its bug is still open.

This looked where that review didn't, on the released page in Chromium. Cases start as they do above.

### What was tried

- 228 slips from the three shops, on four dates up to February 29, 2028, with 50 refunded sales and 65
  advanced installments. Their paydays, statuses, costs and quotes agreed with a separate calculation,
  and their lines added up to the net amount.
- 48 selections, in which the lit squares' tips, the fees by way to pay, the caption and the breakdown
  agreed. The sales' squares fell short only where the caption names sales from before the calendar.
- Back and Forward, with and without the browser's cache of pages, while another tab took an advance.
  Storage that's blocked or cleared, and a browser that's quit or killed.
- Advances saved by the version before the last ticket, with both versions open at once.
- 112 clicks and taps on squares at four widths, swipes, two fingers, a double tap on Undo, a double
  click or a held Enter on "Take this advance", a right click or Escape in a drag, and a slip that's
  open while the year plays or turns. 900 random clicks, drags and keys raised no error.
- Browsers set to Portuguese, German, Thai, Persian and Arabic, clocks from 1970 to 2100, larger
  fonts, and high contrast.

### For the owner to decide

1. **"Still missing" can be money that an undo would free.** With the checkbox on, take what's quoted
   for R$ 1,000,000 by March 5. Then ask for R$ 300,000 by January 20. The card says that R$ 62,898.33
   is still missing. Undo the first advance, which hasn't arrived, and the request is covered in full.
   That follows the rules, but a shop could conclude that it can't raise the cash. Should the card say
   when an advance that can still be undone holds the rest?
2. **A crash can lose an advance that the page said was taken, with no warning.** Take "Get it early",
   kill the browser 3 seconds later, and open it again: the list is empty. After 8 seconds the advance
   was kept, but a second one was lost even 30 seconds after it was taken. Quitting normally lost nothing.
   Stet's guide to storage says that a killed browser can undo a minute of saves, and README.md doesn't
   mention it. Is that acceptable, since no real money moves?
3. **The shop can be said to have returned more "of what was paid" than was paid.** Take "Get it early"
   for "All sales". On April 1, choose "Credit 7–12x only" and the sales of December 8, 2026. "Already
   paid" is R$ 998.93, and the note says "The shop has since returned R$ 1,095.38 of what was paid". The
   amount is right by the small print, as it includes the advance's cost of R$ 96.45, but it reads like
   a wrong sum. Should the note name that cost?

### Blemishes

- In high contrast, the chosen preset's name can't be read. "Black Friday week" is white on white, and
  in a dark theme the name is black on nearly black.
- At a width of 1280, take R$ 400,000 by January 11 and choose "All sales". The threads run behind the
  caption's average wait and fees, which can still be read.
- With the browser's font at 24 pixels, at 1280 and with "All sales", the threads all but hide "Average
  wait", "R$ 657,283.69" runs off the panel, and months' amounts run together, as in "51.5k68.1k89.4k".
