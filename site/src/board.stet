// A board for the room, in a second window or on a projector. Everyone can read it, so it shows no
// limit, reserve or name.
import ./ledger
import ./rules/lot { Lot }
import ./rules/money { spoken }

view Board() at "/board" {
  live number = ledger.current.on_block()

  <title>"Board for the room"</title>
  <main class="board">
    <header>{ledger.current.terms.name}</header>
    <div class="stage">
      if @number is some(number) and ledger.current.lots.get(number) is some(lot) {
        <p class="number-tag">"Lot {number}"</p>
        <h1>{lot.listing.title}</h1>
        <p class="price">{price_of(lot)}</p>
        <p class="terms">{terms_of(lot)}</p>
      } else {
        <h1>"Thank you for coming"</h1>
      }
    </div>
    <footer>
      if ledger.current.sales().last() is some((sold, sale)) {
        each = if sale.items.size > 1 { " each" } else { "" }
        "Last sale: lot {sold} to paddle {sale.win.paddle} at {spoken(sale.win.price)}{each}"
      }
    </footer>
  </main>
}

fn price_of(lot: Lot) -> Text {
  if lot.is_sold_out() { return "Sold" }
  if lot.is_closed() { return "Passed" }
  spoken(lot.standing()?.amount else lot.asking())
}

fn terms_of(lot: Lot) -> Text {
  if lot.is_closed() { return "" }
  if lot.stage is :choosing(win) { return "Paddle {win.paddle} has the choice" }
  call: Text = if lot.bids.is_empty() {
    "Who'll start us off?"
  } else {
    "Who'll give {spoken(lot.asking())}?"
  }

  if lot.is_choice() { "Each, for your choice of {lot.unsold_items().size}. {call}" } else { call }
}
