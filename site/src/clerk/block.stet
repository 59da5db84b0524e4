// The lot that's being sold: what it is, where the bidding stands, and what the book wants.
import ../ledger
import ../rules/book { Bid }
import ../rules/lot { Lot }
import ../rules/money { spoken }
import ./book_panel { BookPanel }
import ./items { ChoicePanel, Items }

const bids_shown = 5

pub view Block(number: Int, lot: Lot) {
  <section class="block" aria-label="On the block">
    <header>
      <p class="tag"><small>"Lot "</small>"{number}"</p>
      <div>
        <h1>{lot.listing.title}</h1>
        <p class="particulars">{particulars(lot)}</p>
      </div>
    </header>
    <div class="bidding">
      <Standing lot={lot}/>
      <Ladder bids={lot.bids}/>
    </div>
    if lot.is_choice() { <Items lot={lot}/> }
    if lot.takes_bids() { <BookPanel lot={lot}/> }
    if lot.stage is :choosing(win) { <ChoicePanel lot={lot} win={win}/> }
  </section>
}

fn particulars(lot: Lot) -> Text {
  var parts: List<Text> = [ledger.current.seller_name(lot.listing.seller)]
  if lot.is_choice() {
    parts.push("Choice, {lot.unsold_items().size} of {lot.listing.items.size} left")
  }

  if lot.listing.reserve is some(reserve) { parts.push("Reserve {spoken(reserve)}") }
  parts.join(" · ")
}

data Headline { label: Text, figure: Text, note: Text }

fn headline(lot: Lot) -> Headline {
  if lot.is_sold_out() {
    return Headline { label: "Sold for", figure: spoken(lot.hammer_total()), note: "" }
  }

  if lot.stage is :passed {
    return Headline { label: "Not sold", figure: "Passed", note: "" }
  }

  if lot.stage is :choosing(win) {
    return Headline {
      label: "Paddle {win.paddle} has the choice at",
      figure: spoken(win.price),
      note: "each",
    }
  }

  each = if lot.is_choice() { "each" } else { "" }
  bid = lot.standing()
    else return Headline { label: "No bid yet. Asking", figure: spoken(lot.asking()), note: each }
  holder: Text = if bid.absentee is some(paddle) { "Absent paddle {paddle}" } else { "The room" }
  Headline {
    label: "{holder} has it at",
    figure: spoken(bid.amount),
    note: "asking {spoken(lot.asking())} {each}",
  }
}

view Standing(lot: Lot) {
  live shown = headline(lot)

  <p class="standing" class.quiet={lot.bids.is_empty()}>
    <small>"{@shown.label} "</small>
    <strong>{@shown.figure}</strong>
    <span>" {@shown.note}"</span>
  </p>
}

view Ladder(bids: [Bid]) {
  <ol class="ladder" aria-label="Latest bids">
    for i, bid in bids if i >= bids.size - bids_shown key i {
      <li class.absent={bid.absentee is not none}>
        <small>
          if bid.absentee is some(paddle) { "for {paddle} " } else { "room " }
        </small>
        {spoken(bid.amount)}
      </li>
    }
  </ol>
}
