part of auction

// What Auction.record claims about who wins at the hammer, and what they're charged.

spec fn only_hammer_makes_a_winner(before: Auction, call: Call, after: Auction) -> Bool {
  every number: LotNumber {
    if has_new_winner(before.lots, after.lots, number) {
      call is :hammer(_) and before.on_block() == number
    }
  }
}

// The hammer's win is the paddle that was called, at the last bid. They're charged for the last
// item, or else are left to choose.
spec fn hammer_wins_at_last_bid(
  before: Auction,
  call: Call,
  after: Auction,
  outcome: Outcome,
) -> Bool {
  if call is :hammer(paddle) and not has_group_on_block(before) {
    before.on_block() is some(number) and is_knocked_down(before, after, number, paddle, outcome)
  }
}

// A choice charges that win for each item that's named.
spec fn choice_charges_its_items(
  before: Auction,
  call: Call,
  after: Auction,
  outcome: Outcome,
) -> Bool {
  if call is :choice(items) {
    before.on_block() is some(number)
      and before.lots[number].stage is :choosing(win)
      and is_sale(before, after, number, win, items)
      and outcome == :sold(number, win, items.size)
  }
}

// A group's winner is charged for all that's left of its lots, in one new sale. The shares add up
// to the last bid, and none is below its item's reserve.
spec fn group_is_sold_whole(before: Auction, call: Call, after: Auction) -> Bool {
  if call is :hammer(paddle) and has_group_on_block(before) {
    before.on_block() is some(leader)
      and before.lots[leader].bids.last() is some(bid)
      and after.last_sale > before.last_sale
      and group.hammer_total(after.lots) == group.hammer_total(before.lots) + bid.amount
      and every number, was in before.lots {
        whole = OneMoney { leader, price: bid.amount }
        was.leader != leader
          or group.is_sold_whole(was, after.lots[number], after.last_sale, paddle, whole)
      }
  }
}

// No group is sold over a written bid that still wants an item, or to a paddle that has left one.
spec fn group_sale_respects_written_bids(before: Auction, call: Call, after: Auction) -> Bool {
  if call is :hammer(paddle) and has_group_on_block(before) {
    every number, was in before.lots {
      after.lots[number].charges == was.charges or every written in was.written {
        written.paddle != paddle
          and was.charges.count(it => it.win.paddle == written.paddle) >= written.quantity
      }
    }
  }
}

spec fn winning(lot: Lot, paddle: Paddle) -> Win? {
  bid = try lot.bids.last()
  Win { paddle, price: bid.amount, is_absentee: bid.absentee == paddle }
}

spec fn has_new_winner(
  before: Map<LotNumber, Lot>,
  after: Map<LotNumber, Lot>,
  number: LotNumber,
) -> Bool {
  lot = after.get(number) else return false
  lot.stage is :choosing(_) and before.get(number)?.stage != lot.stage
}

// Whether the lot has gained a charge for each of these items and no other, under a new sale
// number.
spec fn is_sale(
  before: Auction,
  after: Auction,
  number: LotNumber,
  win: Win,
  items: [Size],
) -> Bool {
  sale = after.last_sale
  sale > before.last_sale
    and charges_on(after.lots, number)
      == charges_on(before.lots, number) + items.map(item => Charge { item, sale, win })
}

// Whether this paddle has won a lot at its last bid, and has its last item or is left to choose.
spec fn is_knocked_down(
  before: Auction,
  after: Auction,
  number: LotNumber,
  paddle: Paddle,
  outcome: Outcome,
) -> Bool {
  win = winning(before.lots[number], paddle) else return false
  if before.lots[number].unsold_items() is [item] {
    is_sale(before, after, number, win, [item]) and outcome == :sold(number, win, 1)
  } else {
    after.lots[number].charges == before.lots[number].charges
      and after.lots[number].stage == :choosing(win)
      and outcome == :choosing(win)
  }
}
