part of auction

// What the claims about an auction are written in. A lot that isn't there counts as empty, so that
// a claim about every number also covers adding and removing lots.

spec fn written_on(lots: Map<LotNumber, Lot>, number: LotNumber) -> [WrittenBid] {
  lot = lots.get(number) else return []
  lot.written
}

spec fn charges_on(lots: Map<LotNumber, Lot>, number: LotNumber) -> [Charge] {
  lot = lots.get(number) else return []
  lot.charges
}

spec fn winner_on(lots: Map<LotNumber, Lot>, number: LotNumber) -> Win? {
  lot = try lots.get(number)
  if lot.stage is :choosing(win) { win } else { none }
}

spec fn paid_by(buyers: Map<Paddle, Buyer>, paddle: Paddle) -> Usd {
  buyers.get(paddle)?.paid else 0
}

spec fn winning(lot: Lot, paddle: Paddle) -> Win? {
  bid = try lot.bids.last()
  Win { paddle, price: bid.amount, is_absentee: bid.absentee == paddle }
}

spec fn has_new_winner(
  before: Map<LotNumber, Lot>,
  after: Map<LotNumber, Lot>,
  number: LotNumber,
) -> Bool {
  lot = after.get(number) else return false
  lot.stage is :choosing(_) and before.get(number)?.stage != lot.stage
}

// Whether the lot has gained a charge for each of these items and no other, under a new sale
// number.
spec fn is_sale(
  before: Auction,
  after: Auction,
  number: LotNumber,
  win: Win,
  items: [Size],
) -> Bool {
  sale = after.last_sale
  sale > before.last_sale
    and charges_on(after.lots, number)
      == charges_on(before.lots, number) + items.map(item => Charge { item, sale, win })
}

// Whether the interrupted lot at this position is the latest that's open, apart from the block's.
spec fn is_due_back(auction: Auction, position: Int, block: Int) -> Bool {
  every i, number in auction.interrupted {
    i < position or (i == position) == (number != block and not auction.lots[number].is_closed())
  }
}
