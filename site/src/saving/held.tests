import ../rules/calendar { day_of }
import ../rules/examples { lamp, sofa }
import ../rules/receipt { Receipt }

const friday = day_of(2026, 12, 11)
const first_set: ReceiptSet = (:furniture, 1)

fn advance(receipt: Receipt) -> Change { :add(Offer(receipt.installments, friday), 200) }

// Returns a tab that has taken the receipt's installments, and saved them.
fn holding(receipt: Receipt) -> Held {
  var held = Held(none, none)
  expect held.change(first_set, advance(receipt), none)
  held.mark_saved(json.encode(held.saved))
  held
}

test "a tab keeps its advances through damage, and its unsaved changes through all but a save" {
  (theirs, damaged) = (holding(lamp()).last_seen, some(Text("damaged")))
  (is_unsaved, stored, status, loss) = each<(Bool, Text?, Status, Loss?)>(
    (false, damaged, :unreadable, none),
    (false, none, :in_step, :erased),
    (false, theirs, :in_step, :erased),
    (true, damaged, :unsaved, none),
    (true, none, :unsaved, none),
    (true, theirs, :in_step, :unsaved_changes),
  )
  var held = holding(sofa())
  if is_unsaved {
    expect held.change((:bakery, 1), advance(sofa()), copy held.last_seen)
  }

  before = copy held.saved
  held.follow(stored)
  expect (held.status, held.loss) == (status, loss)
  expect (held.saved == before) == (loss is none)
}

test "a notice outlasts a press that's refused, and the next change clears it" {
  var held = holding(sofa())
  expect not held.change(first_set, :undo(1, friday), none) and held.loss == :erased
  expect not held.change(first_set, :undo(1, friday), none) and held.loss == :erased
  expect held.change(first_set, advance(sofa()), none) and held.loss is none
}
