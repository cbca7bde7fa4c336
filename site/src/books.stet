// Whose books are open, on what day, and with which advances taken.
import locale
import tab
import ./rules/advance { MonthlyRate, Offer }
import ./rules/calendar { Day }
import ./rules/extent { extent }
import ./rules/invent { invent_receipts }
import ./rules/receipt { Installment, Receipt }
import ./rules/sale { Tariff }
import ./rules/selection { Side }
import ./rules/shops { Shop }
import ./saving/saving

pub var today = day_at(Clock.now())
pub var shop = Shop.furniture
pub var rate: MonthlyRate = 200

// Each shop has many sets of invented receipts, and "New receipts" goes on to the next.
pub var set_number = 1

// If this is set, the whole page is about just one way to pay.
pub var only: Tariff? = none

pub live advances = saving.held.saved.advances_of((@shop, @set_number))

// The lists that begin with `all_` have every way to pay, and those with `shown_` follow `only`.
live invented = invent_receipts(@shop, @set_number, @today)
pub live all_receipts = @invented.map(receipt => receipt.under(@advances))

pub live shown_receipts =
  @all_receipts.filter(it => @only is none or @only == it.sale.payment.tariff())

pub live all_installments = installments_on_calendar(@all_receipts)
pub live shown_installments = installments_on_calendar(@shown_receipts)

// These include any whose advance arrived before the calendars begin, since they still leave a
// hole.
pub live shown_advanced_installments =
  @shown_receipts.flat_map(receipt => receipt.installments.filter(it => it.is_advanced()))

// An old sale's first installments may have landed before the calendars begin. Only its slip has
// those.
fn installments_on_calendar(receipts: [Receipt]) -> List<Installment> {
  first = extent(:deposits, @today).first
  Side.deposits.since(first, receipts.flat_map(receipt => receipt.installments))
}

pub fn shown_receipt(number: Int) -> Receipt? {
  @shown_receipts.first_where(it => it.sale.number == number)
}

pub fn open(chosen: Shop) { @shop = chosen }

pub fn show_only(tariff: Tariff?) { @only = tariff }

pub fn choose_rate(chosen: MonthlyRate) { @rate = chosen }

pub fn open_next_set() { @set_number += 1 }

pub fn open_set(chosen: Int) { @set_number = chosen }

// Returns false, and takes nothing, if the offer is out of date. The page may not have noticed yet
// that the date has turned, or that another tab has saved.
pub fn take_advance(offer: Offer, at_rate: MonthlyRate) -> Bool {
  read_the_date()
  offer.today == @today and saving.make_change(:add(offer, at_rate), (@shop, @set_number))
}

// Returns false if the advance has arrived, or another tab's save has done away with it.
pub fn undo_advance(number: Int) -> Bool {
  read_the_date()
  saving.make_change(:undo(number, @today), (@shop, @set_number))
}

fn read_the_date() {
  day = day_at(Clock.now())
  if day != @today { @today = day }
}

fn day_at(moment: Moment) -> Day {
  date = locale.local_date(moment) else panic("the clock is outside the calendar")
  date.day_number()
}

// A page that's left open overnight mustn't go on offering what was paid this morning.
// Timers stand still while a device sleeps, so the date is also read when the page is come back to.
task follow_the_date {
  restart on tab.visible

  loop {
    now = Clock.now()
    read_the_date()

    // Midnight is on the minute in every time zone.
    await sleep(1m - Duration.from_ms(now.ms().floor_mod(1m.ms())))
  }
}
