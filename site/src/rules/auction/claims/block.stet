part of auction

// What Auction.record claims about which lot is on the block, and which was sold or passed last.

// A bid becomes the last one on the block's lot, and that lot stays on the block.
spec fn bid_stands_on_block(before: Auction, call: Call, after: Auction) -> Bool {
  if call is :room_bid(amount) | :book_bid(amount) {
    before.on_block() is some(number)
      and after.lots[number].bids.last()?.amount == amount
      and after.on_block() == number
  }
}

spec fn named_lot_goes_on_block(call: Call, after: Auction) -> Bool {
  if call is :go_to(number) | :go_on(number) | :resume(number) | :reopen(number, _) {
    after.on_block() == (leader_on(after.lots, number) else number)
  }
}

// Each sale or pass becomes the latest, and nothing else does.
spec fn sale_or_pass_becomes_latest(
  before: Auction,
  call: Call,
  after: Auction,
  is_taken: Bool,
) -> Bool {
  if is_taken and call is :pass {
    before.on_block() is some(number)
      and after.lots[number].bids.is_empty()
      and if has_group_on_block(before) {
        after.latest is :group_pass(passed) and passed.leader == number
      } else {
        after.latest == :pass(number)
      }
  } else {
    after.latest == if after.last_sale == before.last_sale { before.latest } else { :sale }
  }
}

// Taking back a sale or a pass leaves the open lot that it interrupts as it was, and makes it the
// latest of those, unless it reaches that lot through a group.
spec fn taking_back_interrupts_block(before: Auction, call: Call, after: Auction) -> Bool {
  if call is :resume(_) | :resume_group(_) | :reopen(..) and before.on_block() is some(block) {
    if block != after.on_block()
        and not before.lots[block].is_closed()
        and not is_drawn_in(before.lots, block, call, block) {
      after.interrupted.last() == block and after.lots[block] == before.lots[block]
    }
  }
}

// Once the lot on the block is sold out or passed, the latest interrupted one that's open is back.
spec fn interrupted_lot_comes_back(before: Auction, after: Auction, outcome: Outcome) -> Bool {
  if outcome is :sold(..) | :sold_group(..) | :passed(_) | :passed_group(_)
      and before.on_block() is some(number)
      and after.lots[number].is_closed() {
    every i, back in before.interrupted {
      if is_due_back(before, i, number) {
        after.on_block() == back and after.lots[back] == before.lots[back]
      }
    }
  }
}

// A jump forgets the interrupted lots. Otherwise each keeps its turn until it's on the block, and
// only changes if a group draws it in.
spec fn only_jump_forgets_interruptions(
  before: Auction,
  call: Call,
  after: Auction,
  is_taken: Bool,
) -> Bool {
  if is_taken and call is :go_to(_) {
    after.interrupted.is_empty()
  } else {
    block = before.on_block()
    every number in before.interrupted {
      number == block
        or number == after.on_block()
        or (after.interrupted.has(number)
          and (after.lots[number] == before.lots[number]
            or is_drawn_in(before.lots, block, call, number)))
    }
  }
}
