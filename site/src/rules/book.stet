// "The book" is the trade's name for the written bids of buyers who aren't in the room. This file
// decides when the clerk should bid for one of them, and how much.
import json { Json }
import ./money { Price, step_above }

pub const max_items = 99

pub type Paddle = Int where 1 <= it <= 9999, "A paddle is a number from 1 to 9999."
pub type Quantity = Int where 1 <= it <= max_items, "Enter a number from 1 to 99."

// An instruction to buy up to `quantity` of a lot's items, for no more than `limit` each. A list of
// them is always in the order that they came in.
pub data WrittenBid is Json { paddle: Paddle, limit: Price, quantity: Quantity = 1 }

// A bid from the room has no paddle, since that's only called when the hammer falls.
pub data Bid is Json { amount: Price, absentee: Paddle? = none }

// A bid that the clerk should make now.
pub data Prompt { written: WrittenBid, amount: Price }

// A written bid ranks first if it's above every earlier one, and no later one is above it.
pub spec fn ranks_first(book: [WrittenBid], position: Int) -> Bool {
  0 <= position < book.size
    and (every i in 0..position { book[i].limit < book[position].limit })
    and (every i in position..book.size { book[i].limit <= book[position].limit })
}

// Returns the position of the highest limit. Of equal limits, that's the earliest.
pub fn highest(book: [WrittenBid]) -> Size? {
  claim (result is none) == book.is_empty()
  claim if result is some(position) { ranks_first(book, position) }

  if book.is_empty() { return none }
  var best: Size = 0
  for position in 1..book.size {
    if book[position].limit > book[best].limit { best = position }
  }

  best
}

// Returns the least that has to be bid for the highest limit, whatever the room does. That's enough
// to clear the other written bids and to meet the reserve, or none if nothing needs clearing.
fn least_to_win(book: [WrittenBid], written: WrittenBid, reserve: Price?) -> Price? {
  var hurdles = book
    .filter(other => other.paddle != written.paddle)
    .map(rival => min(step_above(rival.limit), written.limit))
  if reserve is some(least) and least <= written.limit { hurdles.push(least) }
  hurdles.max()
}

// Returns the bid that's due from the book, given the one that stands. If the room reaches a
// written bid's limit exactly, the written bid takes it at that amount, whichever came first.
pub fn prompt(book: [WrittenBid], standing: Bid?, opening: Price, reserve: Price?) -> Prompt? {
  claim if result is some(due) { due.amount <= due.written.limit }
  claim if result is some(due) { highest(book) is some(first) and due.written == book[first] }
  claim if result is some(due) and standing is some(bid) { due.amount >= bid.amount }

  // Nobody is run up. A bid only answers the auctioneer, the reserve or another written bid, and a
  // buyer who holds the bid isn't raised just because the auctioneer asks for more.
  claim if result is some(due) {
    (standing?.absentee != due.written.paddle
        and due.amount <= if standing is some(bid) { step_above(bid.amount) } else { opening })
      or due.amount == reserve
      or any rival in book {
        rival.paddle != due.written.paddle and due.amount <= step_above(rival.limit)
      }
  }

  // The book is only silent if it's been outbid, or if its highest limit holds the bid.
  claim if result is none and highest(book) is some(first) {
    standing is some(bid) and (bid.amount > book[first].limit or bid.absentee == book[first].paddle)
  }

  // A buyer whose limit meets the reserve is never left short of it.
  claim if result is none and highest(book) is some(first) and reserve is some(least) {
    book[first].limit < least or (standing is some(bid) and bid.amount >= least)
  }

  written = book[try highest(book)]
  hurdle = least_to_win(book, written, reserve)
  if standing is some(bid) {
    if bid.amount > written.limit { return none }
    if bid.absentee == written.paddle {
      needed = try hurdle
      return if needed > bid.amount { Prompt { written, amount: needed } } else { none }
    }
  }

  next = min(asking(standing, opening), written.limit)
  Prompt { written, amount: max(next, hurdle else next) }
}

// The hammer waits for the book, so one prompted bid has to be enough to silence it.
pub proof fn one_bid_is_enough(
  book: [WrittenBid],
  standing: Bid?,
  opening: Price,
  reserve: Price?,
) {
  claim if prompt(book, standing, opening, reserve) is some(due) {
    prompt(book, Bid { amount: due.amount, absentee: due.written.paddle }, opening, reserve) is none
  }
}

// Returns what the auctioneer is asking for.
pub fn asking(standing: Bid?, opening: Price) -> Price {
  if standing is some(bid) { step_above(bid.amount) } else { opening }
}
