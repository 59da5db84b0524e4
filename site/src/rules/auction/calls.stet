part of auction

// What the clerk records as the auctioneer calls it.

// Each call is about the lot that's on the block, unless it names another. `go_to` is a jump, which
// forgets the interrupted lots, and `go_on` is a step to the lot that's coming up, which doesn't.
// A group counts as one lot, under its leader's number.
pub type Call =
  | room_bid(Price)
  | book_bid(Price)
  | strike_bid
  | hammer(Paddle)
  | choice(items: List<Size>)
  | pass
  | resume(LotNumber)
  | go_to(LotNumber)
  | go_on(LotNumber)
  | reopen(LotNumber, Scope)
  | join(added: LotNumber)
  | break_up
  | resume_group(leader: LotNumber)

// What came of a call, to read back to the clerk.
pub type Outcome =
  | bid_taken(Bid)
  | bid_struck
  | choosing(Win)
  | sold(number: LotNumber, win: Win, count: Int)
  | sold_group(numbers: List<LotNumber>, win: Win)
  | passed(LotNumber)
  | passed_group(numbers: List<LotNumber>)
  | offered(LotNumber)
  | reopened(number: LotNumber, removed: List<Charge>, has_parted: Bool)
  | broken_up(leader: LotNumber)

// The lot that's being sold. It's none once every lot has been sold or passed.
pub fn Auction.on_block(self) -> LotNumber? {
  claim if result is some(number) { @lots.has(number) }

  if @called is some(number) and @lots.has(number) { return @place_of(number) }
  @next_lots(0).first()
}

// The number that a lot is sold under: its own, or its leader's.
fn Auction.place_of(self, number: LotNumber) -> LotNumber { @lots[number].leader else number }

pub fn Auction.group_of(self, number: LotNumber) -> Group? {
  group.led_by(@lots, try @lots.get(number)?.leader)
}

// What the auctioneer is asking for a lot, or for the group that it leads.
pub fn Auction.asking(self, number: LotNumber) -> Price {
  lot = @lots[number]
  book.asking(lot.standing(), @group_of(number)?.opening else lot.listing.opening)
}

// The lots that are still to sell after `number`. The interrupted ones come first, from the latest
// back. The rest go on in order from there, and round to any that were skipped.
pub fn Auction.next_lots(self, number: Int) -> List<LotNumber> {
  claim every next in result { @lots.has(next) }
  claim every i, back in @interrupted {
    if is_due_back(self, i, number) { result.first() == back }
  }

  resumed = @interrupted.filter(other => @is_waiting(other, number)).reversed()
  from = resumed.last() else number
  var rest = @lots.keys().filter(other => @is_waiting(other, number) and not resumed.has(other))
  rest.sort_by(other => (other < from, other))
  resumed + rest
}

fn Auction.is_waiting(self, number: LotNumber, block: Int) -> Bool {
  number != block and not @lots[number].is_closed() and @place_of(number) == number
}

// Every sale that stands, from the first to the latest. A group's is listed once, under its leader.
pub fn Auction.sales(self) -> List<(LotNumber, Sale)> {
  @lots.keys()
    .flat_map(number => @lots[number].sales().map(sale => (number, sale)))
    .filter(((number, sale)) => (sale.leader else number) == number)
    .sorted_by(((_, sale)) => sale.id)
}

pub fn Auction.record(edit self, call: Call) -> ignorable Outcome {
  // Nothing but a reopening takes a charge off a bill or alters one, and only in the lot it names.
  claim every number, before in old @lots {
    (call is :reopen(reopened, _) and reopened == number)
      or (@lots.get(number) is some(after)
        and every charge in before.charges { after.charges.has(charge) })
  }

  claim if succeeds and call is :reopen(number, :whole_lot) { @lots[number].charges.is_empty() }
  claim if succeeds and call is :reopen(number, :sale(sale)) {
    @lots[number].charges == (old @lots)[number].charges.filter(charge => charge.sale != sale)
  }

  // Only a hammer or a choice adds a charge, and only in the lot on the block. A call that's
  // refused changes no bill.
  spec block = old @on_block()
  claim every number: LotNumber {
    charges_on(@lots, number) == charges_on(old @lots, number)
      or (succeeds and call is :hammer(_) | :choice(_) and block == number)
      or (succeeds and call is :reopen(reopened, _) and reopened == number)
  }

  // The hammer's win is the paddle that was called, at the last bid. They're charged for the last
  // item, or else are left to choose.
  claim if succeeds and call is :hammer(paddle) {
    block is some(number)
      and winning((old @lots)[number], paddle) is some(win)
      and if (old @lots)[number].unsold_items() is [item] {
        is_sale(old self, self, number, win, [item]) and result == :sold(number, win, 1)
      } else {
        @lots[number].charges == (old @lots)[number].charges
          and @lots[number].stage == :choosing(win)
          and result == :choosing(win)
      }
  }

  // No other call makes a winner.
  claim every number: LotNumber {
    if has_new_winner(old @lots, @lots, number) { call is :hammer(_) and block == number }
  }

  // A choice charges that win for each item that's named.
  claim if succeeds and call is :choice(items) {
    block is some(number)
      and (old @lots)[number].stage is :choosing(win)
      and is_sale(old self, self, number, win, items)
      and result == :sold(number, win, items.size)
  }

  // A winner's choice of what's left is never refused, and nor is reopening a sale that stands,
  // unless a choice is still being made in that lot.
  claim if call is :choice(items)
      and block is some(number)
      and (old @lots)[number].stage is :choosing(win) {
    if (old @lots)[number].may_take(win.paddle, items) { succeeds }
  }

  claim if call is :reopen(number, scope) and (old @lots).get(number) is some(lot) {
    succeeds
      == (lot.stage is not :choosing(_)
        and any charge in lot.charges { scope is :whole_lot or scope == :sale(charge.sale) })
  }

  // A bid becomes the last one on the block's lot, and that lot stays on the block.
  claim if succeeds and call is :room_bid(amount) | :book_bid(amount) {
    block is some(number) and @lots[number].bids.last()?.amount == amount and @on_block() == number
  }

  // It's put down to the room or to the prompted buyer, as it was called. A fair bid is never
  // refused, and nor is the hammer for a rightful winner.
  claim if call is :room_bid(amount) and block is some(number) {
    lot = (old @lots)[number]
    succeeds == (lot.takes_bids() and amount > (lot.standing()?.amount else 0))
      and (fails or @lots[number].bids.last() == Bid { amount })
  }

  claim if call is :book_bid(amount) and block is some(number) {
    due = (old @lots)[number].prompt()
    if fails {
      due?.amount != amount
    } else {
      @lots[number].bids.last()?.absentee == due?.written.paddle
    }
  }

  claim if call is :hammer(paddle) and block is some(number) {
    lot = (old @lots)[number]
    wants_more = every left in lot.written { left.paddle != paddle or lot.still_wants(left) }
    if lot.has_won(paddle) and wants_more { succeeds }
  }

  claim if succeeds
      and call is :go_to(number) | :go_on(number) | :resume(number) | :reopen(number, _) {
    @on_block() == number
  }

  // Each sale or pass becomes the latest, and nothing else does.
  claim if succeeds and call is :pass {
    block is some(number) and @latest == :pass(number) and @lots[number].bids.is_empty()
  } else {
    @latest == if @last_sale == old @last_sale { old @latest } else { :sale }
  }

  // Taking back a pass is never refused. The lot is open again, and is otherwise as it was.
  claim if call is :resume(number) and (old @lots).get(number) is some(lot) {
    succeeds and @lots[number].stage is :open and @lots[number].bids == lot.bids
  }

  // A reopening leaves the open lot that it interrupts as it was, and makes it the latest of those.
  claim if succeeds and call is :resume(number) | :reopen(number, _) and block is some(left) {
    if left != number and not (old @lots)[left].is_closed() {
      @interrupted.last() == left and @lots[left] == (old @lots)[left]
    }
  }

  // Once the lot on the block is sold out or passed, the latest of them that's open comes back.
  claim if succeeds
      and result is :sold(number, ..) | :passed(number)
      and @lots[number].is_closed() {
    every i, back in old @interrupted {
      if is_due_back(old self, i, number) {
        @on_block() == back and @lots[back] == (old @lots)[back]
      }
    }
  }

  // A jump forgets them all. Otherwise each waits, unchanged, until it's on the block.
  claim if succeeds and call is :go_to(_) {
    @interrupted.is_empty()
  } else {
    every left in old @interrupted {
      left == block
        or left == @on_block()
        or (@interrupted.has(left) and @lots[left] == (old @lots)[left])
    }
  }

  shown = @on_block()
  number = match call {
    :go_to(named) | :go_on(named) => named
    :resume(named) | :resume_group(named) | :reopen(named, _) => named
    else => shown else fail Refusal.nothing_on_block
  }

  @check_has_lot(number)
  outcome = @apply(call, number)

  // A call only touches its own lot, and only a reopening takes a charge from that.
  prove every other, before in old @lots { other == number or @lots.get(other) == before }
  prove call is :reopen(..)
    or every charge in (old @lots)[number].charges { @lots[number].charges.has(charge) }

  is_done = outcome is :sold(..) | :sold_group(..) | :passed(_) | :passed_group(_)
    and @lots[number].is_closed()
  @called = if is_done { @next_lots(number).first() } else { @place_of(number) }
  @interrupted = @interrupted_after(call, shown)
  outcome
}

// Returns the lots that are interrupted once a call has moved the block on from `shown`.
fn Auction.interrupted_after(self, call: Call, shown: LotNumber?) -> List<LotNumber> {
  if call is :go_to(_) { return [] }
  var waiting = @interrupted.filter(other => other != shown and other != @called)
  if call is :resume(number) | :resume_group(number) | :reopen(number, _)
      and shown is some(left)
      and @is_waiting(left, @place_of(number)) {
    waiting.push(left)
  }

  waiting
}

fn Auction.apply(edit self, call: Call, number: LotNumber) -> Outcome {
  require @lots.has(number)

  match call {
    :room_bid(amount) => :bid_taken(@lots[number].bid_from_room(amount))
    :book_bid(amount) => :bid_taken(@lots[number].bid_from_book(amount))
    :hammer(paddle) => @knock_down(number, paddle)
    :choice(items) => @award(number, items)
    :go_to(_) | :go_on(_) => :offered(number)
    :reopen(_, scope) => {
      was_grouped = @lots[number].leader is not none
      removed = group.reopen(edit @lots, number, scope)
      is_apart = @lots[number].leader is none
      :reopened(
        number,
        removed,
        is_apart and (was_grouped or removed.any(it => it.group is not none)),
      )
    }
    :join(added) => {
      @check_has_lot(added)
      group.join(edit @lots, number, added)
      :offered(number)
    }
    :break_up => {
      if @lots[number].leader is none { fail Refusal.no_group }
      if not @lots[number].bids.is_empty() { fail Refusal.cannot_group(number, :bid_standing) }
      group.break_up(edit @lots, number)
      :broken_up(number)
    }
    :strike_bid => {
      @lots[number].strike_last_bid()
      :bid_struck
    }
    :pass if @lots[number].leader is not none => {
      passed = group.pass(edit @lots, number)
      @latest = :group_pass(passed)
      :passed_group(passed.numbers())
    }
    :resume_group(_) => {
      :group_pass(passed) = copy @latest else fail Refusal.no_group
      if passed.leader != number { fail Refusal.no_group }
      if group.resume(edit @lots, passed) { :offered(number) } else { :broken_up(number) }
    }
    :pass => {
      @lots[number].pass()
      @latest = :pass(number)
      :passed(number)
    }
    :resume(_) => {
      @lots[number].resume()
      :offered(number)
    }
  }
}

// With a group or only one item left there's nothing to choose, so the hammer sells it.
fn Auction.knock_down(edit self, number: LotNumber, paddle: Paddle) -> Outcome {
  require @lots.has(number)

  if @group_of(number) is some(whole) {
    won = group.sell(edit @lots, number, paddle, @last_sale + 1)
    @last_sale += 1
    @latest = :sale
    open_account(edit @buyers, paddle)
    return :sold_group(whole.numbers, won)
  }

  win = @lots[number].knock_down(paddle)
  items = @lots[number].unsold_items()
  if items.size == 1 { @award(number, items) } else { :choosing(win) }
}

fn Auction.award(edit self, number: LotNumber, items: [Size]) -> Outcome {
  require @lots.has(number)

  win = @lots[number].award(items, @last_sale + 1)
  @last_sale += 1
  @latest = :sale
  open_account(edit @buyers, win.paddle)
  :sold(number, win, items.size)
}

// The sale can't wait for the office, so a paddle that isn't known is registered without a name.
fn open_account(edit buyers: Map<Paddle, Buyer>, paddle: Paddle) {
  if not buyers.has(paddle) { buyers[paddle] = Buyer {} }
}
