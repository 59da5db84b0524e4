// Everyone with a paddle, and what each of them owes.
import fields
import extra/data_table { DataTable, column }
import ../layout { Layout }
import ../ledger
import ../rules/accounts { Bill }
import ../rules/money { Usd, exact }
import ./buyer_form { BuyerForm }

table Status | label: Str   | tone: Literal {
  to_pay     | "To pay"     | "warning"
  refund_due | "Refund due" | "danger"
  paid       | "Paid"       | "success"
  no_bill    | "No bill"    | "neutral"
}

fn status_of(bill: Bill) -> Status {
  if bill.is_blank() { return :no_bill }
  if bill.balance() > 0 { :to_pay } else if bill.balance() < 0 { :refund_due } else { :paid }
}

data Row { paddle: Int, name: Text, items: Int, total: Usd, balance: Usd, status: Status }
pub Row is fields.Fields

fn row_for(bill: Bill) -> Row {
  Row {
    paddle: bill.paddle,
    name: ledger.current.buyer_name(bill.paddle),
    items: bill.lines.size,
    total: bill.total(),
    balance: bill.balance(),
    status: status_of(bill),
  }
}

live columns = [
  column("paddle", "Paddle", width: 110),
  column("name", "Buyer", cell_class: "card-top"),
  column("status", "Status", filter: true),
  column("items", "Items"),
  column("total", "Total"),
  column("balance", "Owes"),
]

view Buyers() at "/buyers" in Layout {
  var is_adding = false

  live rows = ledger.settled.bills.map(bill => row_for(bill))
  live table = data_table.table(@rows, row => "{row.paddle}", @columns, default_sort: "paddle")

  <title>"Buyers"</title>
  <main class="flow">
    <header>
      <hgroup>
        <h1>"Buyers"</h1><p>"Each bill is ready as the hammer falls. Open one to take payment."</p>
      </hgroup>
      <a class="button" href="/buyers/bills">"All bills"</a>
      <button class="primary" on.click={@is_adding = true}>"Register a buyer"</button>
    </header>
    <DataTable table={@table} label="Buyers" empty="Nobody has a paddle yet.">
      view cell(row, field) {
        match field {
          "name" => <a class="row-link" href="/buyers/{row.paddle}">{row.name}</a>
          "status" => <span class="badge {row.status.tone}">{row.status.label}</span>
          "total" => "{exact(row.total)}"
          "balance" => "{exact(row.balance)}"
          else => "{@table.cell_text(row, field)}"
        }
      }
    </DataTable>
    if @is_adding {
      <BuyerForm existing={none} on.close={@is_adding = false}/>
    }
  </main>
}
