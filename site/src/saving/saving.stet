// Keeps the advances of every shop in the browser's storage, which all of its tabs share.
import page { Storage }
import storage
import ./held { Change, Held }
import ./saved { ReceiptSet, Saved }

const key = "advances"

// The slot does the writing, and sets aside any unreadable text before it writes over it. But once
// a save has failed it stops following other tabs, so its value is only read as the page opens.
live slot = storage.slot(key, Saved {}, shows_notice: false)

pub var held = Held(stored(), @slot.found)

// Nothing reads this. A watch listens for as long as the live value that has it lasts.
live watch_for_other_tabs = storage.watch(key, on.outside_change: @held.follow(stored()))

fn stored() -> Text? { Storage.get(:local, key) }

// Returns false if the change is refused. Otherwise it holds in this tab even if it can't be saved,
// and then the next save that works takes it along.
pub fn make_change(change: Change, set: ReceiptSet) -> Bool {
  if not @held.change(set, change, stored()) { return false }
  @slot.set(@held.saved)
  if not @slot.has_failed { @held.mark_saved(stored()) }
  true
}
