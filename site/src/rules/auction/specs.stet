part of auction

// What the claims about an auction are written in. A lot that isn't there counts as empty, so that
// a claim about every number also covers adding and removing lots.

spec fn written_on(lots: Map<LotNumber, Lot>, number: LotNumber) -> [WrittenBid] {
  lot = lots.get(number) else return []
  lot.written
}

spec fn charges_on(lots: Map<LotNumber, Lot>, number: LotNumber) -> [Charge] {
  lot = lots.get(number) else return []
  lot.charges
}

spec fn leader_on(lots: Map<LotNumber, Lot>, number: LotNumber) -> LotNumber? {
  lots.get(number)?.leader
}

spec fn winner_on(lots: Map<LotNumber, Lot>, number: LotNumber) -> Win? {
  lot = try lots.get(number)
  if lot.stage is :choosing(win) { win } else { none }
}

spec fn paid_by(buyers: Map<Paddle, Buyer>, paddle: Paddle) -> Usd {
  buyers.get(paddle)?.paid else 0
}

spec fn has_group_on_block(auction: Auction) -> Bool {
  auction.on_block() is some(number) and leader_on(auction.lots, number) is not none
}

// Whether a lot is still to sell under its own number. One in a group only is if it's the leader.
spec fn is_offered(lot: Lot, number: LotNumber) -> Bool {
  not lot.is_closed() and (lot.leader else number) == number
}

// Whether the interrupted lot at this position is the latest that's open, apart from the block's.
spec fn is_due_back(auction: Auction, position: Int, block: Int) -> Bool {
  every i, number in auction.interrupted {
    i < position
      or (i == position) == (number != block and is_offered(auction.lots[number], number))
  }
}

// Whether a call reaches a lot through a group: one that it's put in, is in, or is coming back to.
spec fn is_drawn_in(
  lots: Map<LotNumber, Lot>,
  block: LotNumber?,
  call: Call,
  number: LotNumber,
) -> Bool {
  lot = lots[number]
  match call {
    :join(added) => added == number
    :hammer(_) | :pass | :break_up => lot.leader is not none and lot.leader == block
    :resume_group(_) => lot.stage is :passed
    :reopen(named, scope) =>
      lots.has(named) and group.is_reached(lots, lots[named].sales_in(scope), lot)
    else => false
  }
}

// Whether a call on this lot has changed no other, apart from those that a group draws in.
spec fn touches_only(before: Lots, after: Lots, call: Call, number: LotNumber) -> Bool {
  every other, was in before {
    after.get(other) is some(now)
      and (now == was or other == number or is_drawn_in(before, number, call, other))
  }
}

// Whether the same lots are still to sell, and are as they were, apart from the block's.
spec fn keeps_offered_lots(before: Lots, after: Lots, block: LotNumber) -> Bool {
  every number, was in before {
    number == block
      or (is_offered(was, number) == is_offered(after[number], number)
        and (not is_offered(was, number) or after[number] == was))
  }
}
