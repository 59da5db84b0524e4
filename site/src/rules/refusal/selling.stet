part of refusal

// Why the keypad refuses a key, or the call that it makes.

// What was typed doesn't go with the key.
pub type KeyRefusal = not_a_price | paddle_needed | lot_needed | stray_number

fn KeyRefusal.message(self) -> Text {
  match self {
    :not_a_price => "That isn't a price. Type it again."
    :paddle_needed => "Type the winner's paddle first."
    :lot_needed => "Type the lot's number first."
    :stray_number => "That key doesn't take a number, so nothing was done."
  }
}

// The lot isn't there, or is at the wrong stage. The office meets these too.
pub type LotRefusal =
  | nothing_on_block
  | no_such_lot(Int)
  | sold_out
  | passed
  | choice_pending
  | in_group
  | nothing_sold

fn LotRefusal.message(self) -> Text {
  match self {
    :nothing_on_block => "There's no lot on the block."
    :no_such_lot(number) => "There's no lot {number}."
    :sold_out => "That lot is sold. Reopen it first."
    :passed => "That lot was passed. Offer it again first."
    :choice_pending => "The winner of that lot is still choosing."
    :in_group => "That lot is in a group. Break the group up first."
    :nothing_sold => "There's no sale to reopen."
  }
}

pub type BidRefusal =
  | no_bid
  | too_low(standing: Price)
  | book_is_silent
  | above_limit(paddle: Paddle, limit: Price)

fn BidRefusal.message(self) -> Text {
  match self {
    :no_bid => "There's no bid yet."
    :too_low(standing) => "The bid is already {spoken(standing)}."
    :book_is_silent => "No written bid is due."
    :above_limit(paddle, limit) => "Paddle {paddle} can't go above {spoken(limit)}."
  }
}

pub type HammerRefusal =
  | book_is_due(Prompt)
  | absentee_holds_bid(Paddle)
  | winner_has_written_bid(Paddle)
  | below_reserve(Usd)
  | item_for_nothing

fn HammerRefusal.message(self) -> Text {
  match self {
    :book_is_due(due) =>
      "Not sold. Bid {spoken(due.amount)} for absent paddle {due.written.paddle} first."
    :absentee_holds_bid(paddle) =>
      "Not sold. Absent paddle {paddle} holds the bid, so key the room's bid first."
    :winner_has_written_bid(paddle) =>
      "Not sold. Paddle {paddle} left a written bid. If they're here, withdraw it first."
    :below_reserve(reserve) => "Not sold. The reserve is {spoken(reserve)}."
    :item_for_nothing => "Not sold. That price would leave an item with nothing."
  }
}

pub type ChoiceRefusal = nobody_choosing | nothing_chosen | item_gone | too_many(allowed: Int)

fn ChoiceRefusal.message(self) -> Text {
  match self {
    :nobody_choosing => "Nobody has won a choice of that lot."
    :nothing_chosen => "Pick the items, or type how many."
    :item_gone => "That item isn't for sale any more."
    :too_many(allowed) => "This buyer can take {allowed} at most."
  }
}

// Why a lot can't go in a group.
pub table Obstacle | words: Str {
  nothing_left     | "has nothing left"
  choosing         | "has a winner who's still choosing"
  bid_standing     | "has a bid standing"
  wanted           | "has a written bid that still wants an item"
  grouped          | "is already in a group"
  passed           | "was passed, so it can't lead a group. Offer it again first"
  one_item         | "has just one item left, so it needs another lot to go with it"
}

pub type GroupRefusal = cannot_group(number: Int, obstacle: Obstacle) | no_group

fn GroupRefusal.message(self) -> Text {
  match self {
    :cannot_group(number, obstacle) => "Lot {number} {obstacle.words}."
    :no_group => "That group is no longer there."
  }
}
