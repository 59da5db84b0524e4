part of lot

// What follows the hammer: the winner's choice, a pass, or a reopening.

// The most items that a winner may take. Only a written bid limits that.
pub fn Lot.allowance(self, paddle: Paddle) -> Int {
  remaining = @unsold_items().size
  written = @written.first_where(it => it.paddle == paddle) else return remaining
  min(remaining, written.quantity - @bought_by(paddle))
}

// A winner may take any of the items that are left, up to what their written bid still asks for.
pub spec fn Lot.may_take(self, paddle: Paddle, items: [Size]) -> Bool {
  bought = @charges.count(charge => charge.win.paddle == paddle)
  items.size > 0
    and items.all_distinct(item => item)
    and (every item in items {
      item < @listing.items.size and every charge in @charges { charge.item != item }
    })
    and every written in @written {
      written.paddle != paddle or bought + items.size <= written.quantity
    }
}

// Charges the winner the winning price for each of these items, and offers the rest again.
pub fn Lot.award(edit self, items: [Size], sale: Int) -> ignorable Win {
  claim if fails { identical(self, old self) }
  claim if succeeds {
    old @stage == :choosing(result) and @stage is :open and @bids.is_empty()
  }

  claim if succeeds {
    @charges == old @charges + items.map(item => Charge { item, sale, win: result })
  }

  claim succeeds == (old @stage is :choosing(won) and (old self).may_take(won.paddle, items))

  :choosing(win) = copy @stage else fail Refusal.choice(:nobody_choosing)
  if items.is_empty() { fail Refusal.choice(:nothing_chosen) }
  for i, item in items {
    if item >= @listing.items.size or @is_sold(item) or items[..i].has(item) {
      fail Refusal.choice(:item_gone)
    }
  }

  // Different items that are all unsold can't outnumber what's left.
  allowed = @allowance(win.paddle)
  proof pigeonhole(items, item => item, @unsold_items())
  if items.size > allowed { fail Refusal.choice(:too_many(allowed)) }
  @charges.append(items.map(item => Charge { item, sale, win }))
  @bids = []
  @stage = :open
  win
}

// The items that one winner took at one fall of the hammer.
// In a group, those are just this lot's, but the win is at the whole price.
pub data Sale { key id: Int, win: Win, items: List<Size>, leader: LotNumber? }

pub fn Sale.is_priced_each(self) -> Bool { @leader is none and @items.size > 1 }

pub fn Sale.letters(self) -> Text { @items.map(letter).join(", ") }

pub fn Lot.sales(self) -> List<Sale> {
  @charges.group_by(charge => charge.sale).map((id, charges) => Sale {
    id,
    win: charges[0].called(),
    items: charges.map(it => it.item),
    leader: charges[0].group?.leader,
  })
}

// The win as the auctioneer called it.
pub fn Charge.called(self) -> Win { Win { ..@win, price: @group?.price else @win.price } }

// Gives up on the items that are left.
pub fn Lot.pass(edit self) {
  @check_takes_bids()
  @check_is_alone()
  @bids = []
  @stage = :passed
  @was_passed_in_group = false
}

// A correction can leave a passed lot with nothing to offer again.
pub fn Lot.is_still_passed(self) -> Bool { @stage is :passed and not @is_sold_out() }

// Goes back to bidding, after a pass or in the middle of a choice.
pub fn Lot.resume(edit self) { @stage = :open }

// A choice lot may have had several sales, and a dispute is usually about just one of them.
pub type Scope = whole_lot | sale(Int)

pub fn Scope.covers(self, charge: Charge) -> Bool {
  match self {
    :whole_lot => true
    :sale(number) => charge.sale == number
  }
}

// Takes charges off their bills, and returns them. The bidding goes on from the earliest one's
// price, and isn't for any group that the lot was in.
pub fn Lot.reopen(edit self, scope: Scope) -> ignorable List<Charge> {
  claim if fails { identical(self, old self) } else { @stage is :open }
  claim if succeeds and scope is :whole_lot { @charges.is_empty() and result == old @charges }
  claim if succeeds and scope is :sale(number) {
    @charges == (old @charges).filter(charge => charge.sale != number)
      and result == (old @charges).filter(charge => charge.sale == number)
  }

  claim if old @stage is not :choosing(_) and (old @charges).any(it => scope.covers(it)) {
    never fails
  }

  if @stage is :choosing(_) { fail Refusal.lot(:choice_pending) }
  removed = @charges.filter(charge => scope.covers(charge))
  first = removed.first() else fail Refusal.lot(:nothing_sold)
  @leader = none
  @charges.retain(charge => not scope.covers(charge))
  @bids = @bids_behind(first.win)
  @stage = :open
  removed
}

// The bid that won is put back, unless it came from a written bid that has since been withdrawn.
fn Lot.bids_behind(self, win: Win) -> List<Bid> {
  if not win.is_absentee { return [Bid { amount: win.price }] }
  if not @has_written_bid(win.paddle) { return [] }
  [Bid { amount: win.price, absentee: win.paddle }]
}

// Corrects the listing. An item that's on a bill has to stay where it is, under the same name.
pub fn Lot.relist(edit self, listing: Listing) {
  claim if fails { identical(self, old self) } else { @listing == listing }
  claim every charge in @charges {
    @listing.items[charge.item] == (old @listing).items[charge.item]
  }

  @check_is_alone()
  if @stage is :choosing(_) { fail Refusal.lot(:choice_pending) }
  if @charges.any(it => listing.items.get(it.item) != @listing.items.get(it.item)) {
    fail Refusal.catalog(:item_is_billed)
  }

  @listing = listing
}
