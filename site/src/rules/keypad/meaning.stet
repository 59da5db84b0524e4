part of keypad

// Returns what a key would do now. The page shows this on the key before it's pressed.
pub fn Keypad.meaning(self, action: Action, auction: Auction) -> Call {
  if @question is some(asked) and asked.action == action { return asked.call }
  match action {
    :bid => :room_bid(@price_or(auction.asking(block_number(auction))))
    :book => @book_call(lot_on_block(auction))
    :sold => @sold_call(lot_on_block(auction))
    :pass => @pass_call(auction)
    :go_to => if @digits.is_empty() {
      :go_on(coming_up(auction))
    } else {
      :go_to(@lot_number(auction))
    }
    :reopen => @reopen_call(auction)
    :strike => @strike_call(auction)
    :join => :join(if @digits.is_empty() { coming_up(auction) } else { @lot_number(auction) })
  }
}

fn block_number(auction: Auction) -> LotNumber {
  auction.on_block() else fail Refusal.lot(:nothing_on_block)
}

fn lot_on_block(auction: Auction) -> read Lot { auction.lots[block_number(auction)] }

fn Keypad.price_or(self, usual: Price) -> Price {
  if @digits.is_empty() { return usual }
  read_price(@digits) else fail Refusal.key(:not_a_price)
}

fn coming_up(auction: Auction) -> LotNumber {
  auction.next_lots(auction.on_block() else 0).first() else fail Refusal.key(:lot_needed)
}

fn Keypad.lot_number(self, auction: Auction) -> LotNumber {
  typed = @digits.to_int() else fail Refusal.key(:lot_needed)
  if LotNumber.of(typed) is some(number) and auction.lots.has(number) { return number }
  fail Refusal.lot(:no_such_lot(typed))
}

// In a choice, the same key takes everything that the winner may have.
fn Keypad.book_call(self, lot: Lot) -> Call {
  if lot.stage is :choosing(win) {
    if not @digits.is_empty() { fail Refusal.key(:stray_number) }
    return :choice(lot.unsold_items()[..lot.allowance(win.paddle)])
  }

  due = lot.prompt() else fail Refusal.bid(:book_is_silent)
  :book_bid(@price_or(due.amount))
}

fn Keypad.sold_call(self, lot: Lot) -> Call {
  if lot.stage is :choosing(win) {
    allowed = lot.allowance(win.paddle)
    if (@digits.to_int() else 0) > allowed { fail Refusal.choice(:too_many(allowed)) }
    return :choice(@chosen(lot, win))
  }

  if @digits.is_empty() {
    return :hammer(lot.standing()?.absentee else fail Refusal.key(:paddle_needed))
  }

  :hammer(Paddle.of(@digits.to_int() else 0) else fail Refusal.key(:paddle_needed))
}

// This key is next to the bid key, so a number before it was probably meant as a bid.
fn Keypad.pass_call(self, auction: Auction) -> Call {
  if not @digits.is_empty() { fail Refusal.key(:stray_number) }
  number = block_number(auction)
  if auction.lots[number].stage is :open { :pass } else { :resume(number) }
}

fn Keypad.strike_call(self, auction: Auction) -> Call {
  if not @digits.is_empty() { fail Refusal.key(:stray_number) }
  lot = lot_on_block(auction)
  if lot.leader is not none and lot.bids.is_empty() { :break_up } else { :strike_bid }
}

// With a number, this reopens that whole lot, or takes back its own part of a group's pass. Without
// one, it takes back the latest sale or pass.
fn Keypad.reopen_call(self, auction: Auction) -> Call {
  // Unless the clerk names a lot, no sale comes off a bill if a sale or a pass has followed it.
  claim if succeeds and @digits.is_empty() and result is :reopen(_, scope) {
    scope == :sale(auction.last_sale) and auction.latest is :sale
  }

  if not @digits.is_empty() {
    number = @lot_number(auction)
    lot = auction.lots[number]
    was_passed = (lot.stage is :passed and lot.charges.is_empty())
      or (lot.is_still_passed() and lot.was_passed_in_group)
    return if was_passed { :resume(number) } else { :reopen(number, :whole_lot) }
  }

  // A winner who's still choosing has no charge yet, so the bidding just goes on.
  if auction.on_block() is some(block) and auction.lots[block].stage is :choosing(_) {
    return :resume(block)
  }

  (numbers, call) = taking_back_latest(auction)

  // Once there's a bid, or she has gone back to a closed lot, she may mean the lot on the block.
  if auction.on_block() is some(block) {
    lot = auction.lots[block]
    if not lot.bids.is_empty() or (not numbers.has(block) and lot.is_closed()) {
      fail Refusal.key(:lot_needed)
    }
  }

  call
}

// Returns the lots of the latest sale or pass, and the call that takes it back. That may have been
// done already, and a double press mustn't take the one before.
fn taking_back_latest(auction: Auction) -> (List<LotNumber>, Call) {
  if auction.latest is :pass(number) {
    lot = auction.lots.get(number) else fail Refusal.key(:lot_needed)
    if not lot.is_still_passed() { fail Refusal.key(:lot_needed) }
    return ([number], :resume(number))
  }

  if auction.latest is :group_pass(passed) {
    if not passed.is_still_passed(auction.lots) { fail Refusal.key(:lot_needed) }
    return (passed.numbers(), :resume_group(passed.leader))
  }

  (number, sale) = auction.sales().last() else fail Refusal.lot(:nothing_sold)
  if auction.latest is :unknown or sale.id != auction.last_sale { fail Refusal.key(:lot_needed) }
  call: Call = :reopen(number, :sale(sale.id))
  if sale.leader is none {
    ([number], call)
  } else {
    (group.sold_together(auction.lots)[sale.id], call)
  }
}
