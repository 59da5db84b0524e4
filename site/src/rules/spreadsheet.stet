// Reads a catalog that's pasted from a spreadsheet, or written with commas.
import csv
import ./auction { Auction, LotNumber }
import ./book { Quantity }
import ./catalog { Entry }
import ./money { Price, read_price }
import ./refusal { Refusal }

// The columns, in order. The last three may be left out.
pub table Column | heading: Str {
  number         | "lot number"
  title          | "description"
  seller         | "seller"
  opening        | "opening bid"
  reserve        | "reserve"
  quantity       | "number of items"
}

// Adds a lot for each row, and returns how many there were.
pub fn add_lots(edit auction: Auction, text: Str) -> Int {
  var added = 0
  for index, cells in rows_in(text) {
    is_heading = index == 0 and not cells.any(cell => cell.bytes.any(byte => byte.is_digit()))
    if is_heading or cells.all(cell => cell.is_blank()) { continue }
    catalog.add(edit auction, entry_in(cells)) catch refusal {
      fail Refusal.bad_row(index + 1, refusal.message())
    }

    added += 1
  }

  added
}

// Catalogs are full of inch marks, so a quote inside a cell is taken as it's written.
fn rows_in(text: Str) -> List<List<Text>> {
  separator: csv.Separator = if text.has('\t') { '\t' } else { ',' }
  leniency = csv.Leniency { quotes: :allow_stray, trim_around_quotes: true }
  csv.rows(csv.repair(text, separator, leniency), separator) catch error {
    fail Refusal.bad_row(error.line, "Its quotation marks don't pair up.")
  }
}

fn entry_in(cells: [Text]) -> Entry {
  if cells.find_last_where(it => not it.is_blank()) is some(last) and last >= Column.all.size {
    fail Refusal.too_many_cells
  }

  Entry {
    number: LotNumber.of(cell(cells, :number).to_int() else 0) else fail unreadable(:number),
    title: cell(cells, :title),
    seller: cell(cells, :seller),
    opening: price_in(cells, :opening) else catalog.usual_opening,
    reserve: price_in(cells, :reserve),
    quantity: quantity_in(cells),
  }
}

fn cell(cells: [Text], column: Column) -> Text { cells.get(Int(column))?.trim() else "" }

fn price_in(cells: [Text], column: Column) -> Price? {
  if cell(cells, column).is_empty() { return none }
  read_price(cell(cells, column)) else fail unreadable(column)
}

fn quantity_in(cells: [Text]) -> Quantity {
  if cell(cells, :quantity).is_empty() { return 1 }
  Quantity.of(cell(cells, :quantity).to_int() else 0) else fail unreadable(:quantity)
}

fn unreadable(column: Column) -> Refusal { :unreadable_cell(column.heading) }
