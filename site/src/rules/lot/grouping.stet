part of lot

// One lot's side of being in a group. What holds across a group's lots is in group.stet.

// The number that this lot is sold under: its own, or its leader's.
pub fn Lot.place(self, own_number: LotNumber) -> LotNumber { @leader else own_number }

// A lot that was passed can go in a group, and so can one whose written bids are all filled.
pub fn Lot.obstacle(self) -> Obstacle? {
  if @is_sold_out() { return :nothing_left }
  if @stage is :choosing(_) { return :choosing }
  if not @bids.is_empty() { return :bid_standing }
  if not @unfilled_bids().is_empty() { return :wanted }
  none
}

fn Lot.check_is_alone(self) {
  if @leader is not none { fail Refusal.lot(:in_group) }
}

pub fn Lot.join_group(edit self, leader: LotNumber) {
  require @obstacle() is none

  @stage = :open
  @leader = leader
}

// A group's bid was for all of its goods, so no lot keeps it.
pub fn Lot.leave_group(edit self) {
  @leader = none
  @bids = []
}

pub fn Lot.pass_with_group(edit self) {
  @leave_group()
  @stage = :passed
  @was_passed_in_group = true
}

// Charges one item its share of a group's price, once the group has left the block.
pub fn Lot.award_share(edit self, charge: Charge) {
  require @leader is none and charge.group is not none
  require charge.item < @listing.items.size and not @is_sold(charge.item)
  require @unfilled_bids().is_empty() and not @has_written_bid(charge.win.paddle)
  claim identical(self, Lot { ..old self, charges: @charges })
  claim @charges == old @charges + [charge]

  @charges.push(charge)
}

// The numbers of the sales that a reopening is about.
pub fn Lot.sales_in(self, scope: Scope) -> List<Int> {
  claim every sale: Int {
    result.has(sale) == any charge in @charges {
      charge.sale == sale and (scope is :whole_lot or scope == :sale(sale))
    }
  }

  @charges.filter(charge => scope.covers(charge)).map(charge => charge.sale)
}

pub fn Lot.has_part_in(self, sales: [Int]) -> Bool {
  claim result == any charge in @charges { sales.has(charge.sale) }

  @charges.any(charge => sales.has(charge.sale))
}

// Takes these sales' charges off their bills, and leaves the lot open, alone and with no bid.
pub fn Lot.remove_sales(edit self, sales: [Int]) {
  require @stage is not :choosing(_)

  @leader = none
  @bids = []
  @stage = :open
  @charges.retain(it => not sales.has(it.sale))
}
