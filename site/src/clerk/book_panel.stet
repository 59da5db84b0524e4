// The written bids on the block's lot, and the prompt to bid for one of them.
import ../ledger
import ../rules/book { Prompt, WrittenBid }
import ../rules/lot { Lot }
import ../rules/money { spoken }
import ./recorder

pub view BookPanel(lot: Lot) {
  live prompt = lot.prompt()

  <div class="book" class.due={@prompt is not none}>
    if @prompt is some(due) {
      <button aria-label="Make this bid" on.click={recorder.record(:book_bid(due.amount))}>
        "∗"
      </button>
    }
    <p class="prompt" role="status">
      if @prompt is some(due) {
        <strong>"Bid {spoken(due.amount)} for paddle {due.written.paddle}"</strong>
        <span>" {reason(lot, due)}"</span>
      } else if lot.written.is_empty() {
        "No written bids on this lot."
      } else {
        "No written bid is due."
      }
    </p>
    <ol aria-label="Written bids, in the order they came in">
      for written in lot.written key written.paddle {
        <li class="written">
          <span>"{written.paddle} {ledger.current.buyer_name(written.paddle)} "</span>
          <span>"to {spoken(written.limit)} "</span>
          <b>{position(lot, written)}</b>
        </li>
      }
    </ol>
  </div>
}

// Explains a prompt, so that the clerk can answer if the room asks why the bid jumped.
fn reason(lot: Lot, due: Prompt) -> Str {
  if lot.unfilled_bids().count(written => written.limit == due.written.limit) > 1 {
    "The limits are equal, and theirs came in first."
  } else if lot.standing()?.amount == due.amount {
    "They left this bid before the room made it."
  } else if due.amount > lot.asking() {
    if lot.listing.reserve == due.amount {
      "That meets the reserve."
    } else {
      "That tops the next written bid."
    }
  } else if due.amount == due.written.limit {
    "That's their limit."
  } else {
    "Call it out for the absent buyer."
  }
}

fn position(lot: Lot, written: WrittenBid) -> Text {
  if not lot.still_wants(written) { return "filled" }
  if lot.standing() is some(bid) {
    if bid.absentee == written.paddle { return "leading" }
    is_due = lot.prompt()?.written.paddle == written.paddle
    if bid.amount >= written.limit and not is_due { return "out" }
  }

  if lot.is_choice() { "wants {lot.allowance(written.paddle)}" } else { "in" }
}
