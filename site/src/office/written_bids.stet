// The bids that absent buyers have left, and what has come of each.
import fields
import icons { Icon }
import extra/data_table { DataTable, column }
import widgets/toasts
import ../layout { Layout }
import ../ledger
import ../rules/auction { LotNumber }
import ../rules/book { Paddle, WrittenBid }
import ../rules/lot { Lot }
import ../rules/money { Usd, exact, spoken }
import ./written_bid_form { WrittenBidForm }

data Row {
  number: LotNumber,
  title: Text,
  place: Int,
  paddle: Paddle,
  name: Text,
  limit: Usd,
  quantity: Int,
  outcome: Text,
}

pub Row is fields.Fields

fn rows_for(number: LotNumber, lot: Lot) -> List<Row> {
  List.filled_by(lot.written.size, position => {
    written = lot.written[position]
    Row {
      number,
      title: lot.listing.title,
      place: position + 1,
      paddle: written.paddle,
      name: ledger.current.buyer_name(written.paddle),
      limit: written.limit,
      quantity: written.quantity,
      outcome: outcome_of(written, lot),
    }
  })
}

fn outcome_of(written: WrittenBid, lot: Lot) -> Text {
  won = lot.sales().filter(sale => sale.win.paddle == written.paddle)
  if not won.is_empty() {
    return "Won " + won.map(sale => "{sale.items.size} at {spoken(sale.win.price)}").join(", ")
  }

  if not lot.is_sold_out() {
    return if lot.is_closed() { "Lot passed" } else { "Waiting" }
  }

  // An earlier version could move a sale away from a written bid, though nobody reached its limit.
  if lot.charges.any(it => it.called().price >= written.limit) {
    "Outbid"
  } else {
    "Sold to another"
  }
}

live columns = [
  column("number", "Lot", width: 90),
  column("title", "Description", cell_class: "wrap"),
  column("place", "Came in"),
  column("name", "Buyer", also_shows: ["paddle"]),
  column("limit", "Limit"),
  column("quantity", "Wants"),
  column("outcome", "Outcome"),
  data_table.actions_column("Actions"),
]

view WrittenBids() at "/absent" in Layout {
  var is_adding = false

  live rows = ledger.current.lots.map((number, lot) => rows_for(number, lot)).flatten()
  live table = data_table.table(
    @rows,
    row => "{row.number}-{row.paddle}",
    @columns,
    default_sort: "number,place",
  )

  <title>"Absent bids"</title>
  <main class="flow">
    <header>
      <hgroup>
        <h1>"Absent bids"</h1>
        <p>
          "The keypad prompts you to bid for each, up to its limit. "
          "Equal limits go to the one that came in first."
        </p>
      </hgroup>
      <button class="primary" on.click={@is_adding = true}>"Leave a bid"</button>
    </header>
    <DataTable table={@table} label="Absent bids" empty="Nobody has left a bid.">
      view cell(row, field) {
        match field {
          "place" => "#{row.place}"
          "name" => "{row.paddle} {row.name}"
          "limit" => "{exact(row.limit)}"
          "actions" => <button
            class="ghost icon small"
            aria-label="Withdraw {row.paddle} from lot {row.number}"
            data-tip="Withdraw"
            on.click={withdraw(row.number, row.paddle)}
          >
            <Icon name={icons.x}/>
          </button>
          else => "{@table.cell_text(row, field)}"
        }
      }
    </DataTable>
    if @is_adding { <WrittenBidForm on.close={@is_adding = false}/> }
  </main>
}

fn withdraw(number: LotNumber, paddle: Paddle) {
  problem = ledger.change_or_explain(
    "withdrawing a written bid",
    auction => auction.withdraw_bid(number, paddle),
  )
  toasts.show(problem else "Paddle {paddle}'s bid on lot {number} is withdrawn.")
}
