// Everyone who has goods in the sale, and what each of them is due.
import fields
import extra/data_table { DataTable, column }
import ../layout { Layout }
import ../ledger
import ../rules/accounts { Statement }
import ../rules/money { Usd, exact }
import ./seller_form { SellerForm }

data Row {
  id: Int,
  name: Text,
  sold: Int,
  unsold: Int,
  hammer: Usd,
  commission: Usd,
  proceeds: Usd,
}

pub Row is fields.Fields

fn row_for(statement: Statement) -> Row {
  Row {
    id: statement.id,
    name: statement.seller.name,
    sold: statement.lines.size,
    unsold: ledger.unsold_goods.count(it => it.seller == statement.id),
    hammer: statement.hammer,
    commission: statement.commission,
    proceeds: statement.proceeds(),
  }
}

live columns = [
  column("name", "Seller"),
  column("sold", "Sold"),
  column("unsold", "Unsold"),
  column("hammer", "Hammer"),
  column("commission", "Commission"),
  column("proceeds", "Due to seller"),
]

view Sellers() at "/sellers" in Layout {
  var is_adding = false

  live rows = ledger.settled.statements.map(statement => row_for(statement))
  live table = data_table.table(@rows, row => "{row.id}", @columns, default_sort: "name")

  <title>"Sellers"</title>
  <main class="flow">
    <header>
      <hgroup>
        <h1>"Sellers"</h1><p>"Open one for a statement of what sold, and what goes home."</p>
      </hgroup>
      <a class="button" href="/sellers/statements">"All statements"</a>
      <button class="primary" on.click={@is_adding = true}>"Add a seller"</button>
    </header>
    <DataTable table={@table} label="Sellers" empty="There are no sellers yet.">
      view cell(row, field) {
        match field {
          "name" => <a class="row-link" href="/sellers/{row.id}">{row.name}</a>
          "hammer" => "{exact(row.hammer)}"
          "commission" => "{exact(row.commission)}"
          "proceeds" => "{exact(row.proceeds)}"
          else => "{@table.cell_text(row, field)}"
        }
      }
    </DataTable>
    if @is_adding {
      <SellerForm existing={none} on.close={@is_adding = false}/>
    }
  </main>
}
