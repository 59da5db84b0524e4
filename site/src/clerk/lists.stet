// The lists under the block: what has just been sold, and what's coming up.
import icons { Icon }
import ../ledger
import ../rules/auction { LotNumber }
import ../rules/lot { Lot, Sale }
import ../rules/money { spoken }
import ./desk
import ./recorder
import ./wording

const rows_shown = 4

pub view Lists() {
  live latest = sales_to_show()
  live coming = ledger.current.next_lots(desk.number else 0)
  live hammer_total = ledger.current.lots.values().sum(lot => lot.hammer_total())

  <div class="lists">
    <section class="latest">
      <h2>"Just sold " <small>"{spoken(@hammer_total)} so far"</small></h2>
      if @latest.is_empty() { <p class="muted">"Nothing has been sold yet."</p> }
      <ul>
        for (number, sale) in @latest key sale.id {
          lot = ledger.current.lots.get(number) else continue
          <SaleRow number={number} lot={lot} sale={sale}/>
        }
      </ul>
    </section>
    <section class="coming">
      <h2>"Coming up " <small>"{@coming.size.with_noun("lot", "lots")} to go"</small></h2>
      if @coming.is_empty() { <p class="muted">"There are no more lots."</p> }
      <ul>
        for number in @coming[..min(rows_shown, @coming.size)] {
          lot = ledger.current.lots.get(number) else continue
          <ComingRow number={number} lot={lot}/>
        }
      </ul>
    </section>
  </div>
}

// The latest few, and every sale from the block's lots, so that any of those can be reopened alone.
fn sales_to_show() -> List<(LotNumber, Sale)> {
  var on_block = Set<Int>()
  for number, lot in ledger.current.lots {
    if lot.place(number) != desk.number { continue }
    for charge in lot.charges { on_block.add(charge.sale) }
  }

  var shown = List<(LotNumber, Sale)>()
  for (number, sale) in reverse ledger.current.sales() {
    if shown.size < rows_shown or on_block.has(sale.id) { shown.push((number, sale)) }
  }

  shown
}

fn titles(numbers: [LotNumber]) -> Text {
  numbers.filter_map(number => ledger.current.lots.get(number)?.listing.title).join(" + ")
}

view SaleRow(number: LotNumber, lot: Lot, sale: Sale) {
  live items: Text = if lot.is_choice() { " ({sale.letters()})" } else { "" }
  live times: Text = if sale.is_priced_each() { "{sale.items.size} × " } else { "" }

  <li>
    <b class="lot-number">"{number} "</b>
    <div>
      if ledger.sold_together.get(sale.id) is some(numbers) {
        <span>"{wording.lots_heading(numbers)} for one money: {titles(numbers)} "</span>
      } else {
        <span>"{lot.listing.title}{@items} "</span>
      }
      <small>"{sale.win.paddle} {ledger.current.buyer_name(sale.win.paddle)} "</small>
    </div>
    <b>"{@times}{spoken(sale.win.price)}"</b>
    <button
      class="ghost icon small"
      aria-label="Reopen lot {number}{@items}"
      data-tip="Reopen this sale"
      on.click={recorder.record(:reopen(number, :sale(sale.id)))}
    >
      <Icon name={icons.rotate_ccw}/>
    </button>
  </li>
}

view ComingRow(number: LotNumber, lot: Lot) {
  <li>
    <b class="lot-number">"{number} "</b>
    <div>
      if ledger.current.group_of(number) is some(group) {
        <span>"{titles(group.numbers)} "</span>
        <small>"{wording.lots_heading(group.numbers)}, for one money "</small>
      } else {
        <span>"{lot.listing.title} "</span>
        if lot.is_choice() { <small>"Choice of {lot.unsold_items().size} "</small> }
      }
    </div>
    if not lot.unfilled_bids().is_empty() {
      <span class="badge absent">"{lot.unfilled_bids().size} absent"</span>
    }
    <button
      class="ghost icon small"
      aria-label="Go to lot {number}"
      data-tip="Sell this now"
      on.click={recorder.record(:go_to(number))}
    >
      <Icon name={icons.gavel}/>
    </button>
  </li>
}
