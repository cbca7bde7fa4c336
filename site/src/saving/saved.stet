// What's saved in the browser, and how two versions of it compare.
import json { Json }
import ../rules/calendar { Span }
import ../rules/shops { Shop }
import ../rules/taken { Advances, InstallmentId }

// This is a shop, and the number of one of its sets of receipts.
pub type ReceiptSet = (Shop, Int)

pub data Saved { advances: Map<ReceiptSet, Advances> = Map() }
pub Saved is Json

pub fn Saved.advances_of(self, set: ReceiptSet) -> Advances { @advances.get(set) else Advances() }

// Returns the numbers of the shop's sets that have an advance arriving in the span, lowest first.
pub fn Saved.sets_with_advances(self, shop: Shop, span: Span) -> List<Int> {
  @advances
    .filter((set, it) => set.0 == shop and it.has_any_arriving_in(span))
    .map((set, _) => set.1)
    .sorted()
}

// Returns whether each of these advances is still in `later`, or looks to have been undone there.
pub fn Saved.could_lead_to(self, later: Saved) -> Bool {
  @advances.all((set, it) => are_kept_or_undone(it, later.advances_of(set)))
}

fn are_kept_or_undone(earlier: Advances, later: Advances) -> Bool {
  if earlier == later { return true }
  earlier.by_number.all((number, _) => {
    if later.by_number.has(number) {
      is_same_advance(number, earlier, later)
    } else {
      number <= later.last_number
    }
  })
}

// Two tabs can give the same number to different advances, if one of them couldn't save its own or
// the storage was erased in between.
pub fn is_same_advance(number: Int, ours: Advances, theirs: Advances) -> Bool {
  ours.by_number.get(number) == theirs.by_number.get(number)
    and installments_in(ours, number) == installments_in(theirs, number)
}

fn installments_in(advances: Advances, number: Int) -> Set<InstallmentId> {
  Set.of(advances.holders.keys().filter(id => advances.holders[id] == number))
}
