// The advances of every shop, which are saved in the browser and shared by its tabs.
import json { Json }
import page { Storage }
import storage
import ./rules/calendar { Span }
import ./rules/shops { Shop }
import ./rules/taken { Advances }

// Each shop and seed, which together make a set of receipts, has its own advances.
data Saved { advances: Map<(Shop, Int), Advances> = Map() }
Saved is Json

fn Saved.could_lead_to(self, later: Saved) -> Bool {
  @advances.all((whose, it) => it.could_lead_to(later.advances.get(whose) else Advances()))
}

pub type Loss = unsaved_changes | erased

const key = "advances"

// A slot whose save has failed stops following other tabs, and its `change` never saves over
// theirs. So after the page opens, this one is only written to.
live slot = storage.slot(key, Saved {}, shows_notice: false)
live other_tabs = storage.watch(key, on.outside_change: _ = catch_up())

// `held` is the last save that could be read, with any changes since that couldn't be saved.
var last_stored = Storage.get(:local, key)
var held = @slot.value
pub var has_unsaved_changes = false
pub var is_unreadable = @slot.is_unreadable
pub var loss: Loss? = none

pub fn advances_of(shop: Shop, seed: Int) -> Advances {
  @held.advances.get((shop, seed)) else Advances()
}

// Returns the seeds for which the shop has an advance that arrives within the span, lowest first.
pub fn seeds_with_advances(shop: Shop, span: Span) -> List<Int> {
  @held.advances
    .filter((whose, it) => whose.0 == shop and it.has_any_arriving_in(span))
    .map((whose, _) => whose.1)
    .sorted()
}

// Edits the newest advances, which may be newer than those on the screen. If `make_change` returns
// true, they're saved along with any earlier changes that weren't.
pub fn change(shop: Shop, seed: Int, make_change: fn(edit Advances) -> Bool) -> Bool {
  has_just_lost = catch_up()
  var advances = advances_of(shop, seed)
  if not make_change(edit advances) { return false }

  // A loss that has only now come to light still has to be told.
  if not has_just_lost { @loss = none }
  @held.advances[(shop, seed)] = advances
  @slot.set(@held)
  @has_unsaved_changes = @slot.has_failed
  if not @has_unsaved_changes {
    @last_stored = Storage.get(:local, key)
    @is_unreadable = false
  }

  true
}

// Takes in whatever has been saved elsewhere, and returns whether that caused a loss.
fn catch_up() -> Bool {
  stored = Storage.get(:local, key)
  if stored == @last_stored { return false }
  @last_stored = stored
  found = stored.map(text => json.try_decode<Saved>(text)) else none
  @is_unreadable = stored is not none and found is none

  // Damaged text isn't a save, and nor is erasing the storage, which may be how room was made.
  if @is_unreadable or (stored is none and @has_unsaved_changes) { return false }

  newest = found else Saved {}
  has_lost = @has_unsaved_changes or not @held.could_lead_to(newest)
  if has_lost {
    @loss = if @has_unsaved_changes { :unsaved_changes } else { :erased }
  }

  @held = newest
  @has_unsaved_changes = false
  has_lost
}
