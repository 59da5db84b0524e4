// What the keypad says: on its keys, when it asks, and when it reads a call back.
import ../rules/auction { Auction, Call, Outcome }
import ../rules/keypad { Doubt }
import ../rules/lot { Charge, Win }
import ../rules/money { spoken }

// The few words under a key's name that say what it would do now.
pub fn caption(call: Call) -> Text {
  match call {
    :room_bid(amount) | :book_bid(amount) => spoken(amount)
    :hammer(paddle) => "to {paddle}"
    :choice(items) => items.size.with_noun("item", "items")
    :go_to(number) | :go_on(number) | :resume(number) | :reopen(number, _) => "lot {number}"
    :pass | :strike_bid => ""
  }
}

// What Undo and Redo call it.
pub fn name(call: Call) -> Text {
  match call {
    :room_bid(amount) | :book_bid(amount) => "the {spoken(amount)} bid"
    :strike_bid => "striking out a bid"
    :hammer(paddle) => "the sale to paddle {paddle}"
    :choice(_) => "the choice of {caption(call)}"
    :pass => "the pass"
    :resume(number) => "offering lot {number} again"
    :go_to(number) | :go_on(number) => "the move to lot {number}"
    :reopen(number, _) => "reopening lot {number}"
  }
}

pub fn question(doubt: Doubt) -> Text {
  match doubt {
    :unknown_paddle(paddle) =>
      "Paddle {paddle} isn't registered. Press Sold again to sell to it anyway."
    :big_jump(amount) => "{spoken(amount)} is a big jump. Press Bid again if it's right."
    :live_bid => "Someone would buy this. Press Pass again to leave it unsold."
    :several_sales(number) =>
      "Lot {number} had several sales. Press Reopen again to take them all off."
  }
}

pub fn read_back(outcome: Outcome, auction: Auction) -> Text {
  match outcome {
    :bid_taken(bid) => match bid.absentee {
      some(paddle) => "{spoken(bid.amount)} bid for absent paddle {paddle}."
      none => "{spoken(bid.amount)} bid in the room."
    }
    :bid_struck => "The last bid is struck out."
    :choosing(win) => "{winner(win, auction)} has the choice at {spoken(win.price)} each."
    :sold(number, win, 1) => "Lot {number} sold to {winner(win, auction)} for {spoken(win.price)}."
    :sold(number, win, count) => {
      prices = "{spoken(win.price)} each, {spoken(win.price * count)} in all"
      "{count} from lot {number} sold to {winner(win, auction)} at {prices}."
    }
    :passed(number) => "Lot {number} passed."
    :offered(number) => "Lot {number} is on the block."
    :reopened(number, charges) => "Lot {number} reopened. {taken_off(charges)}"
  }
}

fn winner(win: Win, auction: Auction) -> Text { "{win.paddle} ({auction.buyer_name(win.paddle)})" }

fn taken_off(charges: [Charge]) -> Text {
  charges
    .group_by(charge => charge.win.paddle)
    .map(
      (
        paddle,
        own,
      ) => "{spoken(own.sum(charge => charge.win.price))} is off paddle {paddle}'s bill."
    )
    .join(" ")
}
