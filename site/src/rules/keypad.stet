// The clerk types a number and then presses a key that says what it is. This file turns that into a
// call, and stops to ask about the ones that look like slips.
import ./auction { Auction, Call, LotNumber }
import ./book { Paddle }
import ./group
import ./lot { Lot, Win }
import ./money { Price, read_price }
import ./refusal { Refusal }

part keypad/meaning

pub type Action = bid | book | sold | pass | go_to | reopen | strike | join

// Why a call needs its key pressed a second time.
pub type Doubt = unknown_paddle(Paddle) | big_jump(Price) | live_bid | several_sales(LotNumber)

pub data Question { action: Action, call: Call, doubt: Doubt }

// While a winner is choosing, either `digits` says how many they take or `picked` says which.
pub type Keypad {
  pub readonly digits: Text = "",
  picked: List<Size> = [],
  pub readonly question: Question? = none,
}

pub fn Keypad.new() -> Keypad { Keypad {} }

// That's enough for the highest price, with its commas and its cents.
const max_digits = 12

pub fn Keypad.add_digit(edit self, digit: Str) {
  if @digits.size < max_digits { self = Keypad { digits: @digits + digit } }
}

pub fn Keypad.erase(edit self) {
  self = Keypad { digits: @digits.first_bytes(max(@digits.size - 1, 0)) }
}

// The first pick replaces a count, or the items that were proposed for an absent buyer.
pub fn Keypad.toggle(edit self, item: Size) {
  picked = if @picked.has(item) { @picked.filter(other => other != item) } else { @picked + [item] }
  self = Keypad { picked: picked.sorted() }
}

pub fn Keypad.has_picks(self) -> Bool { not @picked.is_empty() }

// The items that the winner would get if the clerk confirmed now.
pub fn Keypad.chosen(self, lot: Lot, win: Win) -> List<Size> {
  if @has_picks() { return @picked }
  proposed = if win.is_absentee { lot.allowance(win.paddle) } else { 0 }
  count = if @digits.is_empty() { proposed } else { @digits.to_int() else 0 }
  unsold = lot.unsold_items()
  unsold[..min(count, unsold.size)]
}

// Returns the call to record, or none if it has raised a question. The number is cleared whatever
// happens, since a clerk who's watching the room would type the next one onto its end.
pub fn Keypad.press(edit self, action: Action, auction: Auction) -> Call? {
  // Once a bid stands, one of ten times what's asked is only made if it has just been asked about.
  claim if succeeds and result is some(:room_bid(amount)) and auction.on_block() is some(block) {
    lot = auction.lots[block]
    if lot.takes_bids() and not lot.bids.is_empty() and amount >= lot.asking() * 10 {
      old @question?.call == result
    }
  }

  before = replace(edit self, Keypad {})
  call = before.meaning(action, auction)
  if before.question?.call != call and doubt_about(call, auction) is some(doubt) {
    @question = Question { action, call, doubt }
    return none
  }

  call
}

fn doubt_about(call: Call, auction: Auction) -> Doubt? {
  if call is :reopen(number, :whole_lot) and auction.lots[number].sales().size > 1 {
    return :several_sales(number)
  }

  block = try auction.on_block()
  lot = auction.lots[block]
  match call {
    :hammer(paddle) if not auction.buyers.has(paddle) => :unknown_paddle(paddle)
    :room_bid(amount) if is_big_jump(amount, lot, auction.asking(block)) => :big_jump(amount)
    :pass if has_buyer(auction, block) => :live_bid
    else => none
  }
}

fn has_buyer(auction: Auction, block: LotNumber) -> Bool {
  lot = auction.lots[block]
  whole = auction.group_of(block) else return lot.has_buyer()
  lot.standing() is some(bid) and whole.would_sell_at(bid.amount)
}

// This catches two numbers that have run together, as 9 and 10 make 910. A round's first bid gets
// more room, since the clerk may key only the bid that won.
fn is_big_jump(amount: Price, lot: Lot, asking: Price) -> Bool {
  is_raise = lot.takes_bids() and lot.standing() is not none
  amount >= asking * 10 and (is_raise or amount >= 1000)
}
