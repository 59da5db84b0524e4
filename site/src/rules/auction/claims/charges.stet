part of auction

// What Auction.record claims about the charges that a call adds and removes.

// Nothing but a reopening takes a charge off a bill or alters one.
spec fn only_reopening_removes_charges(before: Auction, call: Call, after: Auction) -> Bool {
  every number, was in before.lots {
    call is :reopen(..)
      or (after.lots.get(number) is some(now)
        and every charge in was.charges { now.charges.has(charge) })
  }
}

// A reopening takes just the sales that it names, from whichever lots they're in, so a group's sale
// never comes off a bill in part.
spec fn reopening_removes_just_its_sales(before: Auction, call: Call, after: Auction) -> Bool {
  if call is :reopen(named, scope) {
    sales = before.lots[named].sales_in(scope)
    every number, was in before.lots {
      after.lots[number].charges == was.charges.filter(charge => not sales.has(charge.sale))
    }
  }
}

spec fn reopening_a_lot_leaves_no_charge(call: Call, after: Auction) -> Bool {
  if call is :reopen(number, :whole_lot) { after.lots[number].charges.is_empty() }
}

spec fn reopening_a_sale_leaves_the_others(before: Auction, call: Call, after: Auction) -> Bool {
  if call is :reopen(number, :sale(sale)) {
    after.lots[number].charges == before.lots[number].charges.filter(charge => charge.sale != sale)
  }
}

// Only a hammer or a choice adds a charge, and only in the lot or the group on the block. A call
// that's refused changes no bill.
spec fn only_selling_adds_charges(
  before: Auction,
  call: Call,
  after: Auction,
  is_taken: Bool,
) -> Bool {
  block = before.on_block()
  every number: LotNumber {
    charges_on(after.lots, number) == charges_on(before.lots, number)
      or (is_taken and call is :hammer(_) | :choice(_) and block == number)
      or (is_taken
        and call is :hammer(_)
        and block is not none
        and leader_on(before.lots, number) == block)
      or (is_taken and call is :reopen(..))
  }
}
