// Reads a catalog that's pasted from a spreadsheet, or written with commas.
import csv
import ./auction { Auction, LotNumber }
import ./book { Quantity }
import ./catalog { Entry }
import ./money { Price, read_price }
import ./refusal { Refusal }

// The columns, in order. The last three may be left out.
pub table Column | heading: Str {
  number         | "lot number"
  title          | "description"
  seller         | "seller"
  opening        | "opening bid"
  reserve        | "reserve"
  quantity       | "number of items"
}

table column_called(heading: Str) -> Column? {
  "lot" or "lot number" or "lot no" or "lot no." or "lot #" => :number
  "description" or "title"                     => :title
  "seller" or "consignor" or "vendor"          => :seller
  "opening bid" or "opening" or "starting bid" => :opening
  "reserve" or "reserve price"                 => :reserve
  "number of items" or "quantity" or "qty"     => :quantity
  else                                         => none
}

// Adds a lot for each row, and returns how many there were.
pub fn add_lots(edit auction: Auction, text: Str) -> Int {
  before = auction.lots.size
  separator: csv.Separator = if text.has('\t') { '\t' } else { ',' }
  for index, cells in rows_in(text, separator) {
    add_row(edit auction, cells, separator, is_first: index == 0) catch refusal {
      fail Refusal.spreadsheet(:bad_row(index + 1, refusal.message()))
    }
  }

  auction.lots.size - before
}

fn add_row(edit auction: Auction, cells: [Text], separator: csv.Separator, is_first: Bool) {
  if cells.any(cell => holds_other_cells(cell)) { fail Refusal.spreadsheet(:unpaired_quotes) }
  if separator == ',' and has_split_price(cells) { fail Refusal.spreadsheet(:split_price) }
  if is_first and is_heading(cells) { return check_order(cells) }
  if cells.any(cell => not cell.is_blank()) { catalog.add(edit auction, entry_in(cells)) }
}

// Two ditto marks look like quotes round everything that lies between them.
fn holds_other_cells(text: Str) -> Bool {
  if text.has('\t') { return true }
  later_lines = text.cut('\n').1 else return false
  later_lines.lines().any(line => line.has(',') and line.cut(',').0.trim().to_int() is not none)
}

// Only a space or a dollar sign before it shows that 1,500 is one price, and not two.
fn has_split_price(cells: [Text]) -> Bool {
  [Column.opening, :reserve].any(column => {
    first = cells.get(Int(column)) else return false
    next = cells.get(Int(column) + 1) else return false
    (first.starts_with(" ") or first.starts_with("$")) and read_price("{first},{next}") is not none
  })
}

fn column_headed(text: Str) -> Column? { column_called(text.trim().lower_ascii()) }

fn is_heading(cells: [Text]) -> Bool {
  cells.any(cell => column_headed(cell) is not none)
    and not cells.any(cell => cell.bytes.any(byte => byte.is_digit()))
}

fn check_order(headings: [Text]) {
  for at, heading in headings {
    if column_headed(heading) is some(column) and Int(column) != at {
      fail Refusal.spreadsheet(:misplaced_column(column.heading, Int(column) + 1))
    }
  }
}

// Catalogs are full of inch marks, so a quote inside a cell is taken as it's written.
fn rows_in(text: Str, separator: csv.Separator) -> List<List<Text>> {
  leniency = csv.Leniency { quotes: :allow_stray, trim_around_quotes: true }
  csv.rows(csv.repair(text, separator, leniency), separator) catch error {
    fail Refusal.spreadsheet(:bad_row(error.line, Refusal.spreadsheet(:unpaired_quotes).message()))
  }
}

fn entry_in(cells: [Text]) -> Entry {
  if cells.find_last_where(it => not it.is_blank()) is some(last) and last >= Column.all.size {
    fail Refusal.spreadsheet(:too_many_cells)
  }

  Entry {
    number: LotNumber.of(cell(cells, :number).to_int() else 0) else fail unreadable(:number),
    title: cell(cells, :title),
    seller: cell(cells, :seller),
    opening: price_in(cells, :opening) else catalog.usual_opening,
    reserve: price_in(cells, :reserve),
    quantity: quantity_in(cells),
  }
}

fn cell(cells: [Text], column: Column) -> Text { cells.get(Int(column))?.trim() else "" }

fn price_in(cells: [Text], column: Column) -> Price? {
  if cell(cells, column).is_empty() { return none }
  read_price(cell(cells, column)) else fail unreadable(column)
}

fn quantity_in(cells: [Text]) -> Quantity {
  if cell(cells, :quantity).is_empty() { return 1 }
  Quantity.of(cell(cells, :quantity).to_int() else 0) else fail unreadable(:quantity)
}

fn unreadable(column: Column) -> Refusal { :spreadsheet(:unreadable_cell(column.heading)) }
