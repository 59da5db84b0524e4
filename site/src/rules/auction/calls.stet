part of auction

// What the clerk records as the auctioneer calls it.

// Each call is about the lot that's on the block, unless it names another. `go_to` is a jump, which
// forgets the interrupted lots, and `go_on` is a step to the lot that's coming up, which doesn't.
// A group counts as one lot, under its leader's number.
pub type Call =
  | room_bid(Price)
  | book_bid(Price)
  | strike_bid
  | hammer(Paddle)
  | choice(items: List<Size>)
  | pass
  | resume(LotNumber)
  | go_to(LotNumber)
  | go_on(LotNumber)
  | reopen(LotNumber, Scope)
  | join(added: LotNumber)
  | break_up
  | resume_group(leader: LotNumber)

// Whether it takes back a sale or a pass, or the hammer of a winner who's still choosing.
pub fn Call.takes_back(self) -> Bool { self is :reopen(..) | :resume(_) | :resume_group(_) }

fn Call.named_lot(self) -> LotNumber? {
  match self {
    :go_to(number) | :go_on(number) => number
    :resume(number) | :resume_group(number) | :reopen(number, _) => number
    else => none
  }
}

// What came of a call, to read back to the clerk.
pub type Outcome =
  | bid_taken(Bid)
  | bid_struck
  | choosing(Win)
  | sold(number: LotNumber, win: Win, count: Int)
  | sold_group(numbers: List<LotNumber>, win: Win)
  | passed(LotNumber)
  | passed_group(numbers: List<LotNumber>)
  | offered(LotNumber)
  | reopened(number: LotNumber, removed: List<Charge>, has_parted: Bool)
  | broken_up(leader: LotNumber)

pub fn Outcome.is_sale(self) -> Bool { self is :sold(..) | :sold_group(..) }

pub fn Outcome.is_sale_or_pass(self) -> Bool { @is_sale() or self is :passed(_) | :passed_group(_) }

// Makes a call, and then sees to which lot is on the block. Each claim is spelled out in the file
// that's named above it.
pub fn Auction.record(edit self, call: Call) -> ignorable Outcome {
  // claims/charges.stet
  claim only_reopening_removes_charges(old self, call, self)
  claim if succeeds { reopening_removes_just_its_sales(old self, call, self) }
  claim if succeeds { reopening_a_lot_leaves_no_charge(call, self) }
  claim if succeeds { reopening_a_sale_leaves_the_others(old self, call, self) }
  claim only_selling_adds_charges(old self, call, self, succeeds)

  // claims/wins.stet
  claim only_hammer_makes_a_winner(old self, call, self)
  claim if succeeds { hammer_wins_at_last_bid(old self, call, self, result) }
  claim if succeeds { choice_charges_its_items(old self, call, self, result) }
  claim if succeeds { group_is_sold_whole(old self, call, self) }
  claim if succeeds { group_sale_respects_written_bids(old self, call, self) }

  // claims/fair_calls.stet
  claim higher_room_bid_is_taken(old self, call, self, succeeds)
  claim prompted_bid_is_taken(old self, call, self, succeeds)
  claim rightful_hammer_is_taken(old self, call, succeeds)
  claim fair_choice_is_taken(old self, call, succeeds)
  claim fair_reopening_is_taken(old self, call, succeeds)
  claim resuming_is_taken(old self, call, self, succeeds)

  // claims/block.stet
  claim if succeeds { bid_stands_on_block(old self, call, self) }
  claim if succeeds { named_lot_goes_on_block(call, self) }
  claim sale_or_pass_becomes_latest(old self, call, self, succeeds)
  claim if succeeds { taking_back_interrupts_block(old self, call, self) }
  claim if succeeds { interrupted_lot_comes_back(old self, self, result) }
  claim only_jump_forgets_interruptions(old self, call, self, succeeds)

  // Those are proved from the code of each call, and from what `apply` and `move_block` claim.
  proof {
    unfold Auction.apply
    unfold Auction.join
    unfold Auction.break_up
    unfold Auction.sell_group
    unfold Auction.pass_group
    unfold Auction.resume_group
    unfold Auction.reopen
  }

  shown = @on_block()
  number = call.named_lot() else shown else fail Refusal.lot(:nothing_on_block)
  @check_has_lot(number)
  outcome = @apply(call, number)
  is_done = outcome.is_sale_or_pass() and @lots[number].is_closed()
  @move_block(call, shown, number, is_done)
  outcome
}

// Makes the call on this lot. Its claims are the steps on the way to those of `record`.
fn Auction.apply(edit self, call: Call, number: LotNumber) -> Outcome {
  require @lots.has(number)
  proved require if call.named_lot() is some(named) { number == named }

  // An interrupted lot comes back as it was, since a call only touches its own lot and those that a
  // group draws in.
  claim @interrupted == old @interrupted
  claim touches_only(old @lots, @lots, call, number) by { cases call }

  // The lot that's named may be an interrupted one. It goes on the block, unless it's in a group.
  claim call.named_lot() is none
      or (leader_on(@lots, number) else number) == number
      or @lots[number] == (old @lots)[number]
      or is_drawn_in(old @lots, number, call, number) by {
    cases call
  }

  // A sale or a pass doesn't change which lot is due back.
  claim if succeeds and result.is_sale_or_pass() {
    call is :hammer(_) | :choice(_) | :pass and keeps_offered_lots(old @lots, @lots, number)
  } by {
    cases call
  }

  claim if succeeds and result.is_sale_or_pass() {
    every i in 0..@interrupted.size {
      if is_due_back(old self, i, number) { is_due_back(self, i, number) }
    }
  }

  // The claims on a hammer, a pass and resuming are too long a search unless they start from these.
  claim if succeeds and call is :hammer(paddle) and (old @lots)[number].leader is none {
    is_knocked_down(old self, self, number, paddle, result)
  }

  claim if succeeds and call is :pass { @lots[number].bids.is_empty() }
  claim if succeeds and call is :resume(_) {
    @lots[number].stage is :open and @lots[number].bids == (old @lots)[number].bids
  }

  is_group = @lots[number].leader is not none
  match call {
    :room_bid(amount) => :bid_taken(@lots[number].bid_from_room(amount))
    :book_bid(amount) => :bid_taken(@lots[number].bid_from_book(amount))
    :hammer(paddle) if is_group => @sell_group(number, paddle)
    :hammer(paddle) => @knock_down(number, paddle)
    :choice(items) => @award(number, items)
    :go_to(_) | :go_on(_) => :offered(number)
    :reopen(_, scope) => @reopen(number, scope)
    :join(added) => @join(number, added)
    :break_up => @break_up(number)
    :resume_group(_) => @resume_group(number)
    :strike_bid => {
      @lots[number].strike_last_bid()
      :bid_struck
    }
    :pass if is_group => @pass_group(number)
    :pass => {
      @lots[number].pass()
      @latest = :pass(number)
      :passed(number)
    }
    :resume(_) => {
      @lots[number].resume()
      :offered(number)
    }
  }
}

// With only one item left there's nothing to choose, so the hammer sells it.
fn Auction.knock_down(edit self, number: LotNumber, paddle: Paddle) -> Outcome {
  require @lots.has(number)

  win = @lots[number].knock_down(paddle)
  items = @lots[number].unsold_items()
  if items.size == 1 { @award(number, items) } else { :choosing(win) }
}

fn Auction.award(edit self, number: LotNumber, items: [Size]) -> Outcome {
  require @lots.has(number)

  win = @lots[number].award(items, @last_sale + 1)
  @last_sale += 1
  @latest = :sale
  open_account(edit @buyers, win.paddle)
  :sold(number, win, items.size)
}

// The sale can't wait for the office, so a paddle that isn't known is registered without a name.
fn open_account(edit buyers: Map<Paddle, Buyer>, paddle: Paddle) {
  if not buyers.has(paddle) { buyers[paddle] = Buyer {} }
}
