part of auction

// What Auction.record claims about the calls that it never refuses.

// A bid from the room is taken just when it's higher, and is put down to the room.
spec fn higher_room_bid_is_taken(
  before: Auction,
  call: Call,
  after: Auction,
  is_taken: Bool,
) -> Bool {
  if call is :room_bid(amount) and before.on_block() is some(number) {
    lot = before.lots[number]
    is_taken == (lot.takes_bids() and amount > (lot.standing()?.amount else 0))
      and (not is_taken or after.lots[number].bids.last() == Bid { amount })
  }
}

// Whatever amount is called for the book, it's put down to the buyer who was prompted.
spec fn prompted_bid_is_taken(before: Auction, call: Call, after: Auction, is_taken: Bool) -> Bool {
  if call is :book_bid(amount) and before.on_block() is some(number) {
    due = before.lots[number].prompt()
    if is_taken {
      after.lots[number].bids.last()?.absentee == due?.written.paddle
    } else {
      due?.amount != amount
    }
  }
}

spec fn rightful_hammer_is_taken(before: Auction, call: Call, is_taken: Bool) -> Bool {
  if call is :hammer(paddle) and before.on_block() is some(number) {
    lot = before.lots[number]
    wants_more = every written in lot.written {
      written.paddle != paddle or lot.still_wants(written)
    }

    if lot.has_won(paddle) and wants_more { is_taken }
  }
}

spec fn fair_choice_is_taken(before: Auction, call: Call, is_taken: Bool) -> Bool {
  if call is :choice(items)
      and before.on_block() is some(number)
      and before.lots[number].stage is :choosing(win) {
    if before.lots[number].may_take(win.paddle, items) { is_taken }
  }
}

// A sale that stands can be reopened, unless a choice is still being made in one of its lots.
spec fn fair_reopening_is_taken(before: Auction, call: Call, is_taken: Bool) -> Bool {
  if call is :reopen(number, scope) and before.lots.has(number) {
    sales = before.lots[number].sales_in(scope)
    is_taken
      != (sales.is_empty()
        or any _, lot in before.lots { lot.has_part_in(sales) and lot.stage is :choosing(_) })
  }
}

// Taking back a pass is never refused. The lot is open again, and is otherwise as it was.
spec fn resuming_is_taken(before: Auction, call: Call, after: Auction, is_taken: Bool) -> Bool {
  if call is :resume(number) and before.lots.get(number) is some(lot) {
    is_taken and after.lots[number].stage is :open and after.lots[number].bids == lot.bids
  }
}
