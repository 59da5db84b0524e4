part of auction

// What the clerk records as the auctioneer calls it.

// Each call is about the lot that's on the block, unless it names another. `go_to` is a jump, which
// forgets the interrupted lots, and `go_on` is a step to the lot that's coming up, which doesn't.
// A group counts as one lot, under its leader's number.
pub type Call =
  | room_bid(Price)
  | book_bid(Price)
  | strike_bid
  | hammer(Paddle)
  | choice(items: List<Size>)
  | pass
  | resume(LotNumber)
  | go_to(LotNumber)
  | go_on(LotNumber)
  | reopen(LotNumber, Scope)
  | join(added: LotNumber)
  | break_up
  | resume_group(leader: LotNumber)

// Whether it takes back a sale or a pass, or the hammer of a winner who's still choosing.
pub fn Call.takes_back(self) -> Bool { self is :reopen(..) | :resume(_) | :resume_group(_) }

fn Call.named_lot(self) -> LotNumber? {
  match self {
    :go_to(number) | :go_on(number) => number
    :resume(number) | :resume_group(number) | :reopen(number, _) => number
    else => none
  }
}

// What came of a call, to read back to the clerk.
pub type Outcome =
  | bid_taken(Bid)
  | bid_struck
  | choosing(Win)
  | sold(number: LotNumber, win: Win, count: Int)
  | sold_group(numbers: List<LotNumber>, win: Win)
  | passed(LotNumber)
  | passed_group(numbers: List<LotNumber>)
  | offered(LotNumber)
  | reopened(number: LotNumber, removed: List<Charge>, has_parted: Bool)
  | broken_up(leader: LotNumber)

pub fn Outcome.is_sale(self) -> Bool { self is :sold(..) | :sold_group(..) }

pub fn Outcome.is_sale_or_pass(self) -> Bool { @is_sale() or self is :passed(_) | :passed_group(_) }

pub fn Auction.record(edit self, call: Call) -> ignorable Outcome {
  // Nothing but a reopening takes a charge off a bill or alters one.
  claim every number, before in old @lots {
    call is :reopen(..)
      or (@lots.get(number) is some(after)
        and every charge in before.charges { after.charges.has(charge) })
  }

  // That takes just the sales that it names, from whichever lots they're in, so a group's sale
  // never comes off a bill in part.
  claim if succeeds and call is :reopen(named, scope) {
    sales = (old @lots)[named].sales_in(scope)
    every number, before in old @lots {
      @lots[number].charges == before.charges.filter(charge => not sales.has(charge.sale))
    }
  }

  claim if succeeds and call is :reopen(number, :whole_lot) { @lots[number].charges.is_empty() }
  claim if succeeds and call is :reopen(number, :sale(sale)) {
    @lots[number].charges == (old @lots)[number].charges.filter(charge => charge.sale != sale)
  }

  // Only a hammer or a choice adds a charge, and only in the lot or the group on the block. A call
  // that's refused changes no bill.
  spec block = old @on_block()
  claim every number: LotNumber {
    charges_on(@lots, number) == charges_on(old @lots, number)
      or (succeeds and call is :hammer(_) | :choice(_) and block == number)
      or (succeeds
        and call is :hammer(_)
        and block is not none
        and leader_on(old @lots, number) == block)
      or (succeeds and call is :reopen(..))
  }

  // The hammer's win is the paddle that was called, at the last bid. They're charged for the last
  // item, or else are left to choose.
  spec is_group = block is some(leader) and leader_on(old @lots, leader) is not none
  claim if succeeds and call is :hammer(paddle) and not is_group {
    block is some(number) and is_knocked_down(old self, self, number, paddle, result)
  }

  // A group's winner is charged for all that's left of its lots, in one new sale. The shares add up
  // to the last bid, and none is below its item's reserve.
  claim if succeeds and call is :hammer(paddle) and is_group {
    block is some(leader)
      and (old @lots)[leader].bids.last() is some(bid)
      and @last_sale > old @last_sale
      and group.hammer_total(@lots) == group.hammer_total(old @lots) + bid.amount
      and every number, before in old @lots {
        whole = OneMoney { leader, price: bid.amount }
        before.leader != leader
          or group.is_sold_whole(before, @lots[number], @last_sale, paddle, whole)
      }
  }

  // No group is sold over a written bid that still wants an item, or to a paddle that has left one.
  claim if succeeds and call is :hammer(paddle) and is_group {
    every number, before in old @lots {
      @lots[number].charges == before.charges or every left in before.written {
        left.paddle != paddle
          and before.charges.count(it => it.win.paddle == left.paddle) >= left.quantity
      }
    }
  }

  // No other call makes a winner.
  claim every number: LotNumber {
    if has_new_winner(old @lots, @lots, number) { call is :hammer(_) and block == number }
  }

  // A choice charges that win for each item that's named.
  claim if succeeds and call is :choice(items) {
    block is some(number)
      and (old @lots)[number].stage is :choosing(win)
      and is_sale(old self, self, number, win, items)
      and result == :sold(number, win, items.size)
  }

  // A winner's choice of what's left is never refused, and nor is reopening a sale that stands,
  // unless a choice is still being made in one of its lots.
  claim if call is :choice(items)
      and block is some(number)
      and (old @lots)[number].stage is :choosing(win) {
    if (old @lots)[number].may_take(win.paddle, items) { succeeds }
  }

  claim if call is :reopen(number, scope) and (old @lots).has(number) {
    sales = (old @lots)[number].sales_in(scope)
    fails
      == (sales.is_empty()
        or any _, lot in old @lots { lot.has_part_in(sales) and lot.stage is :choosing(_) })
  }

  // A bid becomes the last one on the block's lot, and that lot stays on the block.
  claim if succeeds and call is :room_bid(amount) | :book_bid(amount) {
    block is some(number) and @lots[number].bids.last()?.amount == amount and @on_block() == number
  }

  // It's put down to the room or to the prompted buyer, as it was called. A fair bid is never
  // refused, and nor is the hammer for a rightful winner.
  claim if call is :room_bid(amount) and block is some(number) {
    lot = (old @lots)[number]
    succeeds == (lot.takes_bids() and amount > (lot.standing()?.amount else 0))
      and (fails or @lots[number].bids.last() == Bid { amount })
  }

  claim if call is :book_bid(amount) and block is some(number) {
    due = (old @lots)[number].prompt()
    if fails {
      due?.amount != amount
    } else {
      @lots[number].bids.last()?.absentee == due?.written.paddle
    }
  }

  claim if call is :hammer(paddle) and block is some(number) {
    lot = (old @lots)[number]
    wants_more = every left in lot.written { left.paddle != paddle or lot.still_wants(left) }
    if lot.has_won(paddle) and wants_more { succeeds }
  }

  claim if succeeds
      and call is :go_to(number) | :go_on(number) | :resume(number) | :reopen(number, _) {
    @on_block() == (leader_on(@lots, number) else number)
  }

  // Each sale or pass becomes the latest, and nothing else does.
  claim if succeeds and call is :pass {
    block is some(number)
      and @lots[number].bids.is_empty()
      and if is_group {
        @latest is :group_pass(passed) and passed.leader == number
      } else {
        @latest == :pass(number)
      }
  } else {
    @latest == if @last_sale == old @last_sale { old @latest } else { :sale }
  }

  // Taking back a pass is never refused. The lot is open again, and is otherwise as it was.
  claim if call is :resume(number) and (old @lots).get(number) is some(lot) {
    succeeds and @lots[number].stage is :open and @lots[number].bids == lot.bids
  }

  // A reopening leaves the open lot that it interrupts as it was, and makes it the latest of those,
  // unless it reaches that lot through a group.
  claim if succeeds
      and call is :resume(_) | :resume_group(_) | :reopen(..)
      and block is some(left) {
    if left != @on_block()
        and not (old @lots)[left].is_closed()
        and not is_drawn_in(old @lots, block, call, left) {
      @interrupted.last() == left and @lots[left] == (old @lots)[left]
    }
  }

  // Once the lot on the block is sold out or passed, the latest of them that's open comes back.
  claim if succeeds
      and result is :sold(..) | :sold_group(..) | :passed(_) | :passed_group(_)
      and block is some(number)
      and @lots[number].is_closed() {
    every i, back in old @interrupted {
      if is_due_back(old self, i, number) {
        @on_block() == back and @lots[back] == (old @lots)[back]
      }
    }
  }

  // A jump forgets them all. Otherwise each waits until it's on the block, and only changes if a
  // group draws it in.
  claim if succeeds and call is :go_to(_) {
    @interrupted.is_empty()
  } else {
    every left in old @interrupted {
      left == block
        or left == @on_block()
        or (@interrupted.has(left)
          and (@lots[left] == (old @lots)[left] or is_drawn_in(old @lots, block, call, left)))
    }
  }

  proof unfold Auction.apply
  shown = @on_block()
  number = call.named_lot() else shown else fail Refusal.nothing_on_block
  @check_has_lot(number)
  outcome = @apply(call, number)

  // A call only touches its own lot, and those that a group draws in.
  prove every other, before in old @lots {
    @lots.get(other) is some(after)
      and (after == before or other == number or is_drawn_in(old @lots, block, call, other))
  } by {
    cases call
  }

  prove if call is :hammer(paddle) and (old @lots)[number].leader is none {
    is_knocked_down(old self, self, number, paddle, outcome)
  }

  prove if call is :pass { @lots[number].bids.is_empty() }
  prove if call is :resume(_) {
    @lots[number].stage is :open and @lots[number].bids == (old @lots)[number].bids
  }

  prove shown == number
      or (leader_on(@lots, number) else number) == number
      or @lots[number] == (old @lots)[number]
      or is_drawn_in(old @lots, block, call, number) by {
    cases call
  }

  is_done = outcome.is_sale_or_pass() and @lots[number].is_closed()
  prove if is_done {
    every other, before in old @lots {
      other == number
        or (is_offered(before, other) == is_offered(@lots[other], other)
          and (not is_offered(before, other) or @lots[other] == before))
    }
  }

  prove if is_done {
    every i in 0..@interrupted.size {
      if is_due_back(old self, i, number) { is_due_back(self, i, number) }
    }
  }

  prove if is_done { shown == number and call is :hammer(_) | :choice(_) | :pass }
  prove @interrupted == old @interrupted
  @move_block(call, shown, number, is_done)
  outcome
}

fn Auction.apply(edit self, call: Call, number: LotNumber) -> Outcome {
  require @lots.has(number)

  is_group = @lots[number].leader is not none
  match call {
    :room_bid(amount) => :bid_taken(@lots[number].bid_from_room(amount))
    :book_bid(amount) => :bid_taken(@lots[number].bid_from_book(amount))
    :hammer(paddle) if is_group => @sell_group(number, paddle)
    :hammer(paddle) => @knock_down(number, paddle)
    :choice(items) => @award(number, items)
    :go_to(_) | :go_on(_) => :offered(number)
    :reopen(_, scope) => @reopen(number, scope)
    :join(added) => @join(number, added)
    :break_up => @break_up(number)
    :resume_group(_) => @resume_group(number)
    :strike_bid => {
      @lots[number].strike_last_bid()
      :bid_struck
    }
    :pass if is_group => @pass_group(number)
    :pass => {
      @lots[number].pass()
      @latest = :pass(number)
      :passed(number)
    }
    :resume(_) => {
      @lots[number].resume()
      :offered(number)
    }
  }
}

// With only one item left there's nothing to choose, so the hammer sells it.
fn Auction.knock_down(edit self, number: LotNumber, paddle: Paddle) -> Outcome {
  require @lots.has(number)

  win = @lots[number].knock_down(paddle)
  items = @lots[number].unsold_items()
  if items.size == 1 { @award(number, items) } else { :choosing(win) }
}

fn Auction.award(edit self, number: LotNumber, items: [Size]) -> Outcome {
  require @lots.has(number)

  win = @lots[number].award(items, @last_sale + 1)
  @last_sale += 1
  @latest = :sale
  open_account(edit @buyers, win.paddle)
  :sold(number, win, items.size)
}

// The sale can't wait for the office, so a paddle that isn't known is registered without a name.
fn open_account(edit buyers: Map<Paddle, Buyer>, paddle: Paddle) {
  if not buyers.has(paddle) { buyers[paddle] = Buyer {} }
}
