// The selection line by line: the receipts that are in it, and the deposits that they make.
import extra/data_table { DataTable, Query, column }
import widgets/tabs
import ../books
import ../brush
import ../rules/calendar { Day }
import ../rules/receipt { Receipt }
import ../rules/selection { Selection }
import ../words
import ./rows { deposit_rows, receipt_rows }
import ./slip { Slip }

table Listing | label: Str {
  receipts    | "Receipts"
  deposits    | "Deposits"
}

const page_size = 10

// The tables wait for a drag to end, since they're slow to redraw and mostly out of sight.
live links = brush.settled.links(books.shown_installments)

pub view Ledger() {
  var listing = Listing.receipts

  fn trace_deposit(day: Day) {
    brush.choose(Selection.of_day(:deposits, day))
    @listing = :receipts
  }

  <section class="panel ledger">
    <header>
      <h2>"{brush.settled.side.label} of {words.dates(brush.settled.span)}"</h2>
      <tabs.Tabs
        id="listing"
        aria-label="Listing"
        items={Listing.all}
        selected={@listing}
        on.select={@listing = value}
      >
        view label(choice) { {choice.label} }
      </tabs.Tabs>
    </header>
    <tabs.Panel id="listing">
      match @listing {
        :receipts => <Receipts/>
        :deposits => <Deposits on.trace={trace_deposit(value)}/>
      }
    </tabs.Panel>
  </section>
}

view Receipts() {
  var opened: Int? = none
  var query = Query { page_size }
  live rows = receipt_rows(books.shown_receipts, @links, books.today)
  live columns = [
    column("item", "Item", also_shows: ["reference"]),
    column("sold", "Sold"),
    column("payment", "Payment"),
    column("progress", "Installments"),
    column("price", "Price", also_shows: ["price_text"]),
    column("fee", "Fee", also_shows: ["fee_text"]),
    column(
      "deposited",
      if brush.settled.side is :sales { "To the bank" } else { "In this selection" },
      also_shows: ["deposited_text"],
    ),
  ]
  live table = data_table.table(
    @rows,
    row => row.reference,
    @columns,
    @query,
    default_sort: "-deposited",
    on.query: @query = value,
  )

  task turn_to_first_page {
    restart on brush.settled
    @query = @query.with_page(1)
  }

  <DataTable table={@table} label="Receipts" empty="There are no receipts in this selection.">
    view cell(row, field) {
      match field {
        "item" => <span>
          <button
            class="link row-link"
            aria-label="{row.item} {row.reference}"
            on.click={@opened = row.number}
          >
            {row.item}
          </button> " "
          <small class="muted">{row.reference}</small>
        </span>
        "sold" => "{words.date(row.sold.day_number())}"
        "progress" => <Progress receipt={books.shown_receipt(row.number)} summary={row.progress}/>
        "price" => "{row.price_text}"
        "fee" => "{row.fee_text}"
        "deposited" => <b>{row.deposited_text}</b>
        else => "{@table.cell_text(row, field)}"
      }
    }
    view buttons() {
      <p class="aside wide-only">
        "Tall marks are the installments in the selection. Click a row for its slip."
      </p>
    }
  </DataTable>
  if @opened is some(number) and books.shown_receipt(number) is some(receipt) {
    <Slip receipt={receipt} on.close={@opened = none}/>
  }
}

// There's a mark for each installment, and those that are in the selection stand taller.
view Progress(receipt: Receipt?, summary: Str) {
  <span class="progress">
    if receipt is some(found) {
      <span class="marks" aria-hidden="true">
        for it in found.installments key it.number {
          <i
            class="is-{it.status(books.today).name}"
            class.picked={brush.settled.span.has(brush.settled.side.day_of(it))}
          ></i>
        }
      </span>
    }
    {summary}
  </span>
}

view Deposits(on.trace: Day) {
  var query = Query { page_size }
  live rows = deposit_rows(@links, books.today)
  live has_cost = @rows.any(row => row.cost > 0)
  live all_columns = [
    column("date", "Date", also_shows: ["date_text"]),
    column("status", "Status"),
    column("sales", "Sales"),
    column("fees", "Fees", also_shows: ["fees_text"]),
    column("cost", "Cost of advances", also_shows: ["cost_text"]),
    column(
      "amount",
      if brush.settled.side is :sales { "From these sales" } else { "Deposit" },
      also_shows: ["amount_text"],
    ),
  ]
  live columns = @all_columns.filter(it => it.field != "cost" or @has_cost)
  live table = data_table.table(
    @rows,
    row => "{row.date}",
    @columns,
    @query,
    default_sort: "date",
    on.query: @query = value,
  )

  task turn_to_first_page {
    restart on brush.settled
    @query = @query.with_page(1)
  }

  <DataTable table={@table} label="Deposits" empty="There are no deposits in this selection.">
    view cell(row, field) {
      match field {
        "date" => <button class="link row-link" on.click={on.trace(row.date.day_number())}>
          {row.date_text}
        </button>
        "fees" => "{row.fees_text}"
        "cost" => "{row.cost_text}"
        "amount" => <b>{row.amount_text}</b>
        else => "{@table.cell_text(row, field)}"
      }
    }
    view buttons() {
      <p class="aside wide-only">"Click a deposit to see the sales that make it up."</p>
    }
  </DataTable>
}
