// The advances that one tab holds, and what wins when the storage has others. Nothing here touches
// the browser, so each function is given the text that's stored.
import json
import ../rules/advance { MonthlyRate, Offer }
import ../rules/calendar { Day }
import ../rules/taken { Advances }
import ./saved { ReceiptSet, Saved, is_same_advance }

// A tab is `unsaved` while it has changes that the storage doesn't, whatever is there. Otherwise it
// has what's stored, or that's `unreadable` and it has whatever it had before.
pub type Status = in_step | unsaved | unreadable

// These are the ways to lose an advance that wasn't undone. The tab has to tell of each.
pub type Loss = unsaved_changes | erased

pub type Change = add(offer: Offer, rate: MonthlyRate) | undo(number: Int, today: Day)

// `last_seen` is the text that was stored when the tab last looked.
pub type Held {
  pub readonly saved: Saved = Saved {},
  pub readonly status: Status = :in_step,
  pub readonly loss: Loss? = none,
  last_seen: Text? = none,
}

// `decoded` is what the stored text holds, if it can be read.
pub fn Held.new(stored: Text?, take decoded: Saved?) -> Held {
  var held = Held {}
  held.take_in(stored, decoded)
  held
}

// Takes in whatever has been stored since the tab last looked.
pub fn Held.follow(edit self, stored: Text?) {
  if stored != @last_seen { @take_in(stored, decode(stored)) }
}

fn decode(stored: Text?) -> Saved? { json.try_decode<Saved>(try stored) }

// Only a save wins over unsaved changes. Erasing the storage may be how room was made for them.
fn Held.take_in(edit self, stored: Text?, take decoded: Saved?) {
  @last_seen = stored
  match take decoded {
    some(newest) => @give_way_to(newest)
    none if @status is :unsaved => {}
    none if stored is none => @give_way_to(Saved {})
    none => @status = :unreadable
  }
}

fn Held.give_way_to(edit self, take newest: Saved) {
  if @status is :unsaved {
    @loss = :unsaved_changes
  } else if not @saved.could_lead_to(newest) {
    @loss = :erased
  }

  @saved = newest
  @status = :in_step
}

// Makes a change to the newest advances, and returns false if it's refused. A change clears the
// notice that was showing, but not one for a loss that it brings to light.
pub fn Held.change(edit self, set: ReceiptSet, change: Change, stored: Text?) -> Bool {
  (on_screen, showing) = (@saved.advances_of(set), @loss.take())
  @follow(stored)
  var newest = @saved.advances_of(set)
  if not apply(change, edit newest, on_screen) {
    @loss = @loss else showing
    return false
  }

  @saved.advances[set] = newest
  @status = :unsaved
  true
}

// The change was chosen from what was on the screen, and that's behind if the tab missed a save.
fn apply(change: Change, edit newest: Advances, on_screen: Advances) -> Bool {
  match change {
    :add(offer, rate) => newest == on_screen and newest.add(offer, rate)
    :undo(number, today) =>
      is_same_advance(number, newest, on_screen) and newest.undo(number, today)
  }
}

// Records that everything the tab holds has just been stored, as this text.
pub fn Held.mark_saved(edit self, stored: Text?) {
  @last_seen = stored
  @status = :in_step
}
