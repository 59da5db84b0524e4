// The catalog, with how each lot has done.
import fields
import icons { Icon }
import router
import extra/data_table { DataTable, column }
import ../clerk/recorder
import ../layout { Layout }
import ../ledger
import ../rules/auction { LotNumber }
import ../rules/catalog { Entry }
import ../rules/lot { Lot }
import ../rules/money { Usd, exact }
import ./lot_form { LotForm }
import ./paste_form { PasteForm }

table Status | label: Str  | tone: Literal {
  to_come    | "To come"   | "neutral"
  part_sold  | "Part sold" | "warning"
  sold       | "Sold"      | "success"
  passed     | "Passed"    | "danger"
}

fn status_of(lot: Lot) -> Status {
  if lot.is_sold_out() { return :sold }
  if not lot.charges.is_empty() { return :part_sold }
  if lot.stage is :passed { :passed } else { :to_come }
}

data Row {
  number: LotNumber,
  title: Text,
  seller: Text,
  items: Int,
  status: Status,
  buyers: Text,
  hammer: Usd,
}

pub Row is fields.Fields

fn row_for(number: LotNumber, lot: Lot) -> Row {
  Row {
    number,
    title: lot.listing.title,
    seller: ledger.current.seller_name(lot.listing.seller),
    items: lot.listing.items.size,
    status: status_of(lot),
    buyers: lot.sales().map(sale => "{sale.win.paddle}").join(", "),
    hammer: lot.hammer_total(),
  }
}

live columns = [
  column("number", "Lot", width: 90),
  column("title", "Description", cell_class: "wrap"),
  column("seller", "Seller", filter: true, cell_class: "wrap"),
  column("items", "Items"),
  column("status", "Status", filter: true),
  column("buyers", "Sold to"),
  column("hammer", "Hammer"),
  data_table.actions_column("Actions", width: 96),
]

view Lots() at "/lots" in Layout {
  var is_adding = false
  var is_pasting = false
  var edited: Entry? = none

  live rows = ledger.current.lots.map((number, lot) => row_for(number, lot))
  live table = data_table.table(@rows, row => "{row.number}", @columns, default_sort: "number")

  <title>"Lots"</title>
  <main class="flow">
    <header>
      <hgroup>
        <h1>"Lots"</h1><p>"They're sold in order. A lot with several items is sold by choice."</p>
      </hgroup>
      <button on.click={@is_pasting = true}>"Paste a catalog"</button>
      <button class="primary" on.click={@is_adding = true}>"Add lots"</button>
    </header>
    <DataTable table={@table} label="Lots" empty="There are no lots yet. Add the first one.">
      view cell(row, field) {
        match field {
          "status" => <span class="badge {row.status.tone}">{row.status.label}</span>
          "hammer" => if row.hammer > 0 { {exact(row.hammer)} }
          "actions" => <Actions
            number={row.number}
            on.edit={@edited = catalog.entry_for(ledger.current, row.number)}
          />
          else => "{@table.cell_text(row, field)}"
        }
      }
    </DataTable>
    if @is_adding { <LotForm existing={none} on.close={@is_adding = false}/> }
    if @is_pasting { <PasteForm on.close={@is_pasting = false}/> }
    if @edited is not none { <LotForm existing={@edited} on.close={@edited = none}/> }
  </main>
}

view Actions(number: LotNumber, on.edit) {
  <div class="lot-actions">
    <button
      class="ghost icon small"
      aria-label="Edit lot {number}"
      data-tip="Edit"
      on.click={on.edit()}
    >
      <Icon name={icons.pencil}/>
    </button>
    <button
      class="ghost icon small"
      aria-label="Go to lot {number}"
      data-tip="Put on the block"
      on.click={
        recorder.record(:go_to(number))
        router.push("/")
      }
    >
      <Icon name={icons.gavel}/>
    </button>
  </div>
}
