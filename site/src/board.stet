// A board for the room, in a second window or on a projector. Everyone can read it, so it shows no
// limit, reserve or name.
import ./clerk/wording
import ./ledger
import ./rules/group { Group }
import ./rules/lot { Lot }
import ./rules/money { Price, spoken }

view Board() at "/board" {
  live number = ledger.current.on_block()

  <title>"Board for the room"</title>
  <main class="board">
    <header>{ledger.current.terms.name}</header>
    <div class="stage">
      if @number is some(number) and ledger.current.lots.get(number) is some(lot) {
        asking = ledger.current.asking(number)
        if ledger.current.group_of(number) is some(group) {
          <Goods group={group}/>
        } else {
          <p class="number-tag">"Lot {number}"</p>
          <h1>{lot.listing.title}</h1>
        }
        <p class="price">{price_of(lot, asking)}</p>
        <p class="terms">{terms_of(lot, asking)}</p>
      } else {
        <h1>"Thank you for coming"</h1>
      }
    </div>
    <footer>
      if ledger.current.sales().last() is some((sold, sale)) {
        lots = wording.lots_named(ledger.sold_together.get(sale.id) else [sold])
        each = if sale.is_priced_each() { " each" } else { "" }
        "Last sale: {lots} to paddle {sale.win.paddle} at {spoken(sale.win.price)}{each}"
      }
    </footer>
  </main>
}

// The more there is to list, the smaller it's written, so that the price stays on the screen.
view Goods(group: Group) {
  live goods = group.numbers
    .filter_map(number => ledger.current.lots.get(number)?.describe_unsold())
    .join(" + ")
  live size = min(9.0, 70.0 / F64(@goods.size).sqrt())

  <p class="number-tag">{wording.lots_heading(group.numbers)}</p>
  <h1 style.font-size="{@size}vmin">{@goods}</h1>
}

fn price_of(lot: Lot, asking: Price) -> Text {
  if lot.is_sold_out() { return "Sold" }
  if lot.is_closed() { return "Passed" }
  spoken(lot.standing()?.amount else asking)
}

fn terms_of(lot: Lot, asking: Price) -> Text {
  if lot.is_closed() { return "" }
  if lot.stage is :choosing(win) { return "Paddle {win.paddle} has the choice" }
  call: Text = if lot.bids.is_empty() {
    "Who'll start us off?"
  } else {
    "Who'll give {spoken(asking)}?"
  }

  if lot.leader is not none { return "All for one money. {call}" }
  if lot.is_choice() { "Each, for your choice of {lot.unsold_items().size}. {call}" } else { call }
}
