part of refusal

// Why the office's screens refuse a change.

// A sale can't go to another paddle. `number` is the lot that the written bid is on.
pub type MoveRefusal =
  | no_such_sale
  | already_has_sale(Paddle)
  | new_buyer_has_written_bid(paddle: Paddle, number: Int)
  | won_by_written_bid(paddle: Paddle, number: Int)
  | wanted_by_written_bid(paddle: Paddle, number: Int)

fn MoveRefusal.message(self) -> Text {
  match self {
    :no_such_sale => "That sale is no longer there."
    :already_has_sale(paddle) => "Paddle {paddle} already has this sale."
    :new_buyer_has_written_bid(paddle, number) =>
      "Paddle {paddle} left a written bid on lot {number}. If they bid here, withdraw it first."
    :won_by_written_bid(paddle, number) =>
      "Paddle {paddle}'s written bid won this. To move it, withdraw that bid on lot {number} first."
    :wanted_by_written_bid(paddle, number) =>
      "Paddle {paddle}'s written bid on lot {number} would pay this price. "
        + "To move it, withdraw that bid first."
  }
}

pub type WrittenBidRefusal = bid_already_left(Paddle) | already_bought(Paddle)

fn WrittenBidRefusal.message(self) -> Text {
  match self {
    :bid_already_left(paddle) => "Paddle {paddle} already has a written bid on that lot."
    :already_bought(paddle) => "Paddle {paddle} has already bought from that lot."
  }
}

pub type PeopleRefusal =
  | no_such_paddle(Paddle)
  | paddle_taken(Paddle)
  | buyer_in_use
  | unnamed_seller
  | seller_exists
  | seller_in_use

fn PeopleRefusal.message(self) -> Text {
  match self {
    :no_such_paddle(paddle) => "Paddle {paddle} isn't registered."
    :paddle_taken(paddle) => "Someone already has paddle {paddle}."
    :buyer_in_use => "A buyer with a purchase, a written bid or a payment can't be removed."
    :unnamed_seller => "Give the seller a name."
    :seller_exists => "There's already a seller with that name."
    :seller_in_use => "A seller who has lots can't be removed."
  }
}

pub type CatalogRefusal =
  | lot_taken(Int)
  | lot_in_use
  | incomplete_lot
  | no_such_seller
  | too_many_names
  | item_is_billed

fn CatalogRefusal.message(self) -> Text {
  match self {
    :lot_taken(number) => "There's already a lot {number}."
    :lot_in_use => "A lot with a sale or a written bid can't be removed."
    :incomplete_lot => "A lot needs a description and a seller."
    :no_such_seller => "Choose a seller."
    :too_many_names => "There are more names than items."
    :item_is_billed => "An item that's sold can't be renamed, moved or removed. Reopen it first."
  }
}

// A pasted catalog is refused by `bad_row`, whose reason is another refusal's message.
pub type SpreadsheetRefusal =
  | bad_row(row: Int, reason: Text)
  | too_many_cells
  | unpaired_quotes
  | split_price
  | misplaced_column(heading: Text, place: Int)
  | unreadable_cell(heading: Text)

fn SpreadsheetRefusal.message(self) -> Text {
  match self {
    :bad_row(row, reason) => "Row {row}: {reason}"
    :too_many_cells => "There are more than six columns."
    :unpaired_quotes => "Its quotation marks don't pair up."
    :split_price => "Leave the comma out of its price."
    :misplaced_column(heading, place) => "The {heading} has to be in column {place}."
    :unreadable_cell(heading) => "The {heading} can't be read."
  }
}
