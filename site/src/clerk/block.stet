// The lot that's being sold: what it is, where the bidding stands, and what the book wants.
import ../ledger
import ../rules/book { Bid }
import ../rules/group { Group }
import ../rules/lot { Lot }
import ../rules/money { Price, spoken }
import ./book_panel { BookPanel }
import ./items { ChoicePanel, Items }
import ./wording

const bids_shown = 5

pub view Block(number: Int, lot: Lot) {
  <section class="block" aria-label="On the block">
    <header>
      <p class="tag"><small>"Lot "</small>"{number}"</p>
      <div>
        <h1>{lot.listing.title}</h1>
        <p class="particulars">{particulars(lot)}</p>
      </div>
    </header>
    <Bidding shown={headline(lot)} bids={lot.bids}/>
    if lot.is_choice() { <Items lot={lot}/> }
    if lot.takes_bids() { <BookPanel lot={lot}/> }
    if lot.stage is :choosing(win) { <ChoicePanel lot={lot} win={win}/> }
  </section>
}

pub view GroupBlock(group: Group, bids: [Bid]) {
  live reserve: Text = if group.reserve is some(least) { " · Reserve {spoken(least)}" } else { "" }
  live asking = book.asking(bids.last(), group.opening)

  <section class="block" aria-label="On the block">
    <header>
      <p class="tag"><small>"Lot "</small>"{group.leader}"</p>
      <div>
        <h1>"{group.goods.size} items for one money"</h1>
        <p class="particulars">"{wording.lots_heading(group.numbers)}{@reserve}"</p>
      </div>
    </header>
    <Bidding shown={bidding_headline(bids.last(), @asking, "for all")} bids={bids}/>
    <ul class="goods" aria-label="Goods in this group" tabindex="0">
      for number in group.numbers {
        lot = ledger.current.lots.get(number) else continue
        <li><b>"{number} "</b>{lot.describe_unsold()}</li>
      }
    </ul>
  </section>
}

fn particulars(lot: Lot) -> Text {
  var parts: List<Text> = [ledger.current.seller_name(lot.listing.seller)]
  if lot.is_choice() {
    parts.push("Choice, {lot.unsold_items().size} of {lot.listing.items.size} left")
  }

  if lot.listing.reserve is some(reserve) { parts.push("Reserve {spoken(reserve)}") }
  parts.join(" · ")
}

data Headline { label: Text, figure: Text, note: Text }

fn headline(lot: Lot) -> Headline {
  if lot.is_sold_out() {
    return Headline { label: "Sold for", figure: spoken(lot.hammer_total()), note: "" }
  }

  if lot.stage is :passed {
    return Headline { label: "Not sold", figure: "Passed", note: "" }
  }

  if lot.stage is :choosing(win) {
    return Headline {
      label: "Paddle {win.paddle} has the choice at",
      figure: spoken(win.price),
      note: "each",
    }
  }

  bidding_headline(lot.standing(), lot.asking(), if lot.is_choice() { "each" } else { "" })
}

fn bidding_headline(standing: Bid?, asking: Price, unit: Str) -> Headline {
  bid = standing
    else return Headline { label: "No bid yet. Asking", figure: spoken(asking), note: unit }
  holder: Text = if bid.absentee is some(paddle) { "Absent paddle {paddle}" } else { "The room" }
  Headline {
    label: "{holder} has it at",
    figure: spoken(bid.amount),
    note: "asking {spoken(asking)} {unit}",
  }
}

view Bidding(shown: Headline, bids: [Bid]) {
  <div class="bidding">
    <p class="standing" class.quiet={bids.is_empty()}>
      <small>"{shown.label} "</small>
      <strong>{shown.figure}</strong>
      <span>" {shown.note}"</span>
    </p>
    <Ladder bids={bids}/>
  </div>
}

view Ladder(bids: [Bid]) {
  <ol class="ladder" aria-label="Latest bids">
    for i, bid in bids if i >= bids.size - bids_shown key i {
      <li class.absent={bid.absentee is not none}>
        <small>
          if bid.absentee is some(paddle) { "for {paddle} " } else { "room " }
        </small>
        {spoken(bid.amount)}
      </li>
    }
  </ol>
}
