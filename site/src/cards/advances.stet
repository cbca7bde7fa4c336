// The advances that the shop has taken. Each is shown whole, whichever way to pay the page is on.
import fields { Fields }
import extra/data_table { Query, actions_column, column }
import widgets/toasts
import ../books
import ../brush
import ../rules/calendar { Day }
import ../rules/extent { extent }
import ../rules/selection { Selection }
import ../rules/taken { Standing }
import ../saving/held { Loss }
import ../saving/saving
import ../words { money }

data Row {
  number: Int,
  arrives_on: Day,
  can_be_undone: Bool,
  taken: Text,
  arrival: Text,
  rate: Text,
  installments: Text,
  cost: Text,
  proceeds: Text,
}

Row is Fields

fn row_of(it: Standing, today: Day) -> Row {
  Row {
    number: it.number,
    arrives_on: it.advance.arrives_on,
    can_be_undone: it.advance.can_be_undone(today),
    taken: words.date(it.advance.taken_on),
    arrival: words.date(it.advance.arrives_on),
    rate: words.percent(it.advance.rate),
    installments: it.installments.with_commas(),
    cost: money(it.cost),
    proceeds: money(it.proceeds),
  }
}

const page_size = 10

// They stay in the order that they were taken, newest first.
const columns: List<data_table.Column> = [
  column("taken", "Taken", sortable: false),
  column("arrival", "Arrival", sortable: false),
  column("rate", "Rate", sortable: false, numeric: true),
  column("installments", "Installments", sortable: false, numeric: true),
  column("cost", "Cost", sortable: false, numeric: true),
  column("proceeds", "Proceeds", sortable: false, numeric: true),
  actions_column("Undo", width: 80),
]

fn select_deposit(day: Day) {
  brush.choose(Selection.of_day(:deposits, day))
  Window.scroll_into_view("calendars")
}

fn undo(number: Int, event: PointerEvent) {
  // The next row moves up under the pointer, so a double click would undo that one too.
  if event.click_count > 1 { return }
  Window.focus("advances")
  if books.undo_advance(number) {
    toasts.show("Advance undone. Its installments are back on their old paydays.")
  } else {
    toasts.show("That advance has arrived, or was undone in another tab.", kind: :warning)
  }
}

pub view Advances() {
  var query = Query { page_size }
  live rows = books.advances.standings(books.all_receipts, extent(:deposits, books.today))
    .map(it => row_of(it, books.today))
  live table =
    data_table.table(@rows, row => "{row.number}", columns, @query, on.query: @query = value)

  task turn_to_first_page {
    restart on books.advances
    @query = @query.with_page(1)
  }

  // It takes the focus when an advance is taken or undone, since that button is then gone.
  <section id="advances" class="panel advances" tabindex="-1" aria-label="Advances">
    <h2>"Advances"</h2>
    <SavingAlerts/>
    if @rows.is_empty() {
      <p class="nothing">"{books.shop.title} has no advances on the calendar."</p>
    } else {
      <data_table.Table table={@table} label="Advances">
        view cell(row, field) {
          match field {
            // On a phone this cell is its card's title, which gets no label.
            "taken" => <span><span class="narrow-only">"Taken on "</span>{row.taken}</span>
            "arrival" => <button class="link" on.click={select_deposit(row.arrives_on)}>
              {row.arrival}
            </button>
            "proceeds" => <b>{row.proceeds}</b>
            "actions" => if row.can_be_undone {
              <button class="small" on.click={undo(row.number, event)}>"Undo"</button>
            } else {
              <span class="muted">"Final"</span>
            }
            else => "{@table.cell_text(row, field)}"
          }
        }
      </data_table.Table>
      if @rows.size > page_size {
        <data_table.Footer table={@table} label="Pages of advances"/>
      }
    }
    <OtherSets/>
  </section>
}

// A set has no address of its own, since the page always opens on the first.
fn open_set(set_number: Int, event: PointerEvent) {
  event.prevent_default()
  books.open_set(set_number)
  Window.focus("advances")
}

view OtherSets() {
  live calendar = extent(:deposits, books.today)
  live set_numbers =
    saving.held.saved.sets_with_advances(books.shop, @calendar).filter(it => it != books.set_number)

  if not @set_numbers.is_empty() {
    <p class="other-sets">
      "Advances in other sets:"
      for set_number in @set_numbers {
        " " <a href="#advances" on.click={open_set(set_number, event)}>"Set {set_number}"</a>
      }
    </p>
  }
}

table notice_of(loss: Loss) -> Str {
  :unsaved_changes => "Changes that couldn't be saved were dropped, because another tab saved."
  :erased          => "Advances that were saved here have been erased from this browser."
}

view SavingAlerts() {
  if saving.held.loss is some(loss) {
    <p class="alert warning" role="alert">{notice_of(loss)}</p>
  }
  if saving.held.status is :unsaved {
    <p class="alert danger" role="alert">
      "Some changes couldn't be saved in this browser, so they will be lost when this page closes."
    </p>
  } else if saving.held.status is :unreadable {
    <p class="alert warning" role="alert">"The advances that were saved here couldn't be read."</p>
  }
}
