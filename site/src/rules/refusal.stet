// The reasons that a change to the auction can be turned down, and how each is put to the clerk.
import ./book { Paddle, Prompt }
import ./money { Price, Usd, spoken }

// Why a lot can't go in a group.
pub table Obstacle | words: Str {
  nothing_left     | "has nothing left"
  choosing         | "has a winner who's still choosing"
  bid_standing     | "has a bid standing"
  wanted           | "has a written bid that still wants an item"
  grouped          | "is already in a group"
  passed           | "was passed, so it can't lead a group. Offer it again first"
  one_item         | "has just one item left, so it needs another lot to go with it"
}

pub type Refusal =
  | nothing_on_block
  | sold_out
  | passed
  | choice_pending
  | no_bid
  | too_low(standing: Price)
  | book_is_silent
  | above_limit(paddle: Paddle, limit: Price)
  | bid_already_left(Paddle)
  | already_bought(Paddle)
  | book_is_due(Prompt)
  | held_by_book(Paddle)
  | buyer_is_absent(Paddle)
  | below_reserve(Usd)
  | item_for_nothing
  | nobody_choosing
  | nothing_chosen
  | item_gone
  | too_many(allowed: Int)
  | nothing_sold
  | item_is_billed
  | cannot_group(number: Int, obstacle: Obstacle)
  | in_group
  | no_group
  | no_such_sale
  | already_has_sale(Paddle)
  | new_buyer_is_absent(paddle: Paddle, number: Int)
  | won_by_book(paddle: Paddle, number: Int)
  | wanted_by_book(paddle: Paddle, number: Int)
  | no_such_lot(Int)
  | no_such_paddle(Paddle)
  | no_such_seller
  | lot_taken(Int)
  | paddle_taken(Paddle)
  | unnamed_seller
  | seller_exists
  | lot_in_use
  | buyer_in_use
  | seller_in_use
  | incomplete_lot
  | too_many_names
  | too_many_cells
  | unpaired_quotes
  | split_price
  | misplaced_column(heading: Text, place: Int)
  | unreadable_cell(heading: Text)
  | bad_row(row: Int, reason: Text)
  | not_a_price
  | paddle_needed
  | lot_needed
  | stray_number
  | moved_on
  | sale_changed
  | form_is_stale
  | paid_bills_changed
  | still_opening
  | unreadable_auction

pub fn Refusal.message(self) -> Text {
  match self {
    :nothing_on_block => "There's no lot on the block."
    :sold_out => "That lot is sold. Reopen it first."
    :passed => "That lot was passed. Offer it again first."
    :choice_pending => "The winner of that lot is still choosing."
    :no_bid => "There's no bid yet."
    :too_low(standing) => "The bid is already {spoken(standing)}."
    :book_is_silent => "No written bid is due."
    :above_limit(paddle, limit) => "Paddle {paddle} can't go above {spoken(limit)}."
    :bid_already_left(paddle) => "Paddle {paddle} already has a written bid on that lot."
    :already_bought(paddle) => "Paddle {paddle} has already bought from that lot."
    :book_is_due(due) =>
      "Not sold. Bid {spoken(due.amount)} for absent paddle {due.written.paddle} first."
    :held_by_book(paddle) =>
      "Not sold. Absent paddle {paddle} holds the bid, so key the room's bid first."
    :buyer_is_absent(paddle) =>
      "Not sold. Paddle {paddle} left a written bid. If they're here, withdraw it first."
    :below_reserve(reserve) => "Not sold. The reserve is {spoken(reserve)}."
    :item_for_nothing => "Not sold. That price would leave an item with nothing."
    :nobody_choosing => "Nobody has won a choice of that lot."
    :nothing_chosen => "Pick the items, or type how many."
    :item_gone => "That item isn't for sale any more."
    :too_many(allowed) => "This buyer can take {allowed} at most."
    :nothing_sold => "There's no sale to reopen."
    :item_is_billed => "An item that's sold can't be renamed, moved or removed. Reopen it first."
    :cannot_group(number, obstacle) => "Lot {number} {obstacle.words}."
    :in_group => "That lot is in a group. Break the group up first."
    :no_group => "That group is no longer there."
    :no_such_sale => "That sale is no longer there."
    :already_has_sale(paddle) => "Paddle {paddle} already has this sale."
    :new_buyer_is_absent(paddle, number) =>
      "Paddle {paddle} left a written bid on lot {number}. If they bid here, withdraw it first."
    :won_by_book(paddle, number) =>
      "Paddle {paddle}'s written bid won this. To move it, withdraw that bid on lot {number} first."
    :wanted_by_book(paddle, number) =>
      "Paddle {paddle}'s written bid on lot {number} would pay this price. "
        + "To move it, withdraw that bid first."
    :no_such_lot(number) => "There's no lot {number}."
    :no_such_paddle(paddle) => "Paddle {paddle} isn't registered."
    :no_such_seller => "Choose a seller."
    :lot_taken(number) => "There's already a lot {number}."
    :paddle_taken(paddle) => "Someone already has paddle {paddle}."
    :unnamed_seller => "Give the seller a name."
    :seller_exists => "There's already a seller with that name."
    :lot_in_use => "A lot with a sale or a written bid can't be removed."
    :buyer_in_use => "A buyer with a purchase, a written bid or a payment can't be removed."
    :seller_in_use => "A seller who has lots can't be removed."
    :incomplete_lot => "A lot needs a description and a seller."
    :too_many_names => "There are more names than items."
    :too_many_cells => "There are more than six columns."
    :unpaired_quotes => "Its quotation marks don't pair up."
    :split_price => "Leave the comma out of its price."
    :misplaced_column(heading, place) => "The {heading} has to be in column {place}."
    :unreadable_cell(heading) => "The {heading} can't be read."
    :bad_row(row, reason) => "Row {row}: {reason}"
    :not_a_price => "That isn't a price. Type it again."
    :paddle_needed => "Type the winner's paddle first."
    :lot_needed => "Type the lot's number first."
    :stray_number => "That key doesn't take a number, so nothing was done."
    :moved_on => "Another tab has moved the sale on, so nothing was done."
    :sale_changed => "Another tab has changed this sale, so nothing was done."
    :form_is_stale => "This has changed since the form was opened, so nothing was saved. "
      + "Close it and open it again."
    :paid_bills_changed =>
      "Another tab has changed the paid bills, so nothing was done. Save again."
    :still_opening => "The page was still opening, so nothing was done. Try again."
    :unreadable_auction => "Open a backup or start a new auction first."
  }
}
