part of lot

// A round of bidding, from the first bid to the fall of the hammer.

pub fn Lot.standing(self) -> Bid? { @bids.last() }

pub fn Lot.asking(self) -> Price { book.asking(@standing(), @listing.opening) }

// The written bids that haven't been filled yet, in the order that they came in.
pub fn Lot.unfilled_bids(self) -> List<WrittenBid> {
  @written.filter(written => @still_wants(written))
}

pub fn Lot.prompt(self) -> Prompt? {
  claim if result is some(due) {
    @written.has(due.written) and due.amount <= due.written.limit
  }

  claim if @takes_bids() {
    result == book.prompt(@unfilled_bids(), @bids.last(), @listing.opening, @listing.reserve)
  }

  if not @takes_bids() { return none }
  book.prompt(@unfilled_bids(), @standing(), @listing.opening, @listing.reserve)
}

// Whether the lot would sell if the room made no more bids.
pub fn Lot.has_buyer(self) -> Bool {
  best = @prompt()?.amount else @standing()?.amount else return false
  best >= (@listing.reserve else 0)
}

fn Lot.check_takes_bids(self) {
  if @is_sold_out() { fail Refusal.lot(:sold_out) }
  match @stage {
    :open => {}
    :choosing(_) => fail Refusal.lot(:choice_pending)
    :passed => fail Refusal.lot(:passed)
  }
}

pub fn Lot.bid_from_room(edit self, amount: Price) -> ignorable Bid {
  claim succeeds == (old @takes_bids() and amount > (old @standing()?.amount else 0))
  claim if succeeds { @standing() == Bid { amount } }
  claim identical(self, Lot { ..old self, bids: @bids })

  @check_takes_bids()
  if @standing() is some(bid) and amount <= bid.amount { fail Refusal.bid(:too_low(bid.amount)) }
  placed = Bid { amount }
  @bids.push(placed)
  placed
}

// Bids for the absent buyer who's prompted. The auctioneer may have called another amount for them.
pub fn Lot.bid_from_book(edit self, amount: Price) -> ignorable Bid {
  claim if old @prompt()?.amount == amount { never fails }
  claim if succeeds {
    old @prompt() is some(due) and @standing() == Bid { amount, absentee: due.written.paddle }
  }

  claim identical(self, Lot { ..old self, bids: @bids })

  @check_takes_bids()
  due = @prompt() else fail Refusal.bid(:book_is_silent)
  if amount > due.written.limit {
    fail Refusal.bid(:above_limit(due.written.paddle, due.written.limit))
  }

  if @standing() is some(bid) and amount <= bid.amount and amount != due.amount {
    fail Refusal.bid(:too_low(bid.amount))
  }

  placed = Bid { amount, absentee: due.written.paddle }
  @bids.push(placed)
  placed
}

pub fn Lot.strike_last_bid(edit self) {
  @check_takes_bids()
  _ = @bids.pop() else fail Refusal.bid(:no_bid)
}

// A bid from the room wins if it clears the reserve and the limit of every unfilled written bid.
// An absent buyer who holds the bid wins once it meets the reserve and the book is silent.
pub spec fn Lot.has_won(self, paddle: Paddle) -> Bool {
  top = @bids.last() else return false
  if not @takes_bids() or top.amount < (@listing.reserve else 0) { return false }
  if @leader is not none { return false }
  if top.absentee == paddle { return @prompt() is none }
  top.absentee is none and every written in @written {
    written.paddle != paddle and (not @still_wants(written) or written.limit < top.amount)
  }
}

// Ends the round, and leaves the winner to say which items they'll take.
pub fn Lot.knock_down(edit self, paddle: Paddle) -> ignorable Win {
  claim if fails { identical(self, old self) }
  claim if succeeds {
    identical(self, Lot { ..old self, stage: :choosing(result) })
  }

  claim if succeeds {
    result.paddle == paddle and @standing()?.amount == result.price
  }

  claim if succeeds and @listing.reserve is some(reserve) { result.price >= reserve }

  // The room only wins by going above every absent buyer who still wants an item.
  claim if succeeds and not @has_written_bid(paddle) {
    every written in @written { not @still_wants(written) or written.limit < result.price }
  }

  // The seller never gets less than another absent buyer had offered.
  claim if succeeds {
    every written in @written {
      written.paddle == paddle or not @still_wants(written) or written.limit <= result.price
    }
  }

  // A rightful winner is never turned down.
  claim if (old self).has_won(paddle) { succeeds }

  // An absent buyer never loses to a lower limit, or to an equal one that came in later.
  claim if succeeds {
    every won in 0..@written.size {
      every lost in 0..@written.size {
        if @written[won].paddle == paddle and @still_wants(@written[lost]) {
          @written[lost].limit < @written[won].limit
            or (@written[lost].limit == @written[won].limit and won <= lost)
        }
      }
    }
  }

  @check_takes_bids()
  @check_is_alone()
  if @prompt() is some(due) { fail Refusal.hammer(:book_is_due(due)) }
  bid = @standing() else fail Refusal.bid(:no_bid)
  if @listing.reserve is some(reserve) and bid.amount < reserve {
    fail Refusal.hammer(:below_reserve(reserve))
  }

  match bid.absentee {
    some(holder) => if holder != paddle { fail Refusal.hammer(:absentee_holds_bid(holder)) }

    // Without this, a mistyped paddle could charge an absent buyer more than their limit.
    none => if @has_written_bid(paddle) { fail Refusal.hammer(:winner_has_written_bid(paddle)) }
  }

  win = Win { paddle, price: bid.amount, is_absentee: bid.absentee is not none }
  @stage = :choosing(win)
  win
}
