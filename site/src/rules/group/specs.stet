part of group

// What the claims about groups are written in. Most compare one lot before and after a change.

pub spec fn has_leaders(lots: Lots) -> Bool {
  every _, lot in lots {
    if lot.leader is some(leader) { lots.get(leader)?.leader == leader }
  }
}

pub spec fn hammer_total(lots: Lots) -> Usd {
  lots.values().sum(lot => lot.charges.sum(charge => charge.win.price))
}

// No change to a group adds or removes a lot, corrects one, or touches a written bid or a winner.
pub spec fn keeps_catalog(before: Lots, after: Lots) -> Bool {
  (every number: LotNumber { after.has(number) == before.has(number) })
    and every number, was in before {
      after.get(number) is some(now)
        and now.listing == was.listing
        and now.written == was.written
        and (now.stage == was.stage
          or (was.stage is not :choosing(_) and now.stage is not :choosing(_)))
    }
}

pub spec fn keeps_charges(before: Lots, after: Lots) -> Bool {
  every number, was in before { after.get(number)?.charges == was.charges }
}

spec fn is_released(was: Lot, now: Lot) -> Bool {
  now.listing == was.listing
    and now.written == was.written
    and now.charges == was.charges
    and now.stage == was.stage
    and now.leader is none
    and now.bids.is_empty()
}

// Whether a charge is this paddle's share of this sale, and is at least its item's reserve.
pub spec fn is_share(charge: Charge, lot: Lot, sale: Int, paddle: Paddle, whole: OneMoney) -> Bool {
  charge.sale == sale
    and charge.win.paddle == paddle
    and not charge.win.is_absentee
    and charge.group == whole
    and charge.win.price >= (lot.listing.reserve else 0)
}

// Whether all that was left of a lot has gone in this sale, and nothing else has changed hands.
pub spec fn is_sold_whole(was: Lot, now: Lot, sale: Int, paddle: Paddle, whole: OneMoney) -> Bool {
  (every item in 0..was.listing.items.size { now.is_sold(item) })
    and has_only_shares(was, now, sale, paddle, whole)
}

spec fn has_only_shares(was: Lot, now: Lot, sale: Int, paddle: Paddle, whole: OneMoney) -> Bool {
  (every charge in was.charges { now.charges.has(charge) }) and every charge in now.charges {
    was.charges.has(charge) or is_share(charge, was, sale, paddle, whole)
  }
}

// Whether a lot has a charge from one of these sales, or is in a group with one that has.
pub spec fn is_reached(lots: Lots, sales: [Int], lot: Lot) -> Bool {
  lot.has_part_in(sales)
    or (lot.leader is not none
      and any _, other in lots { other.leader == lot.leader and other.has_part_in(sales) })
}

// Whether only this lot's group sales have charges in other lots.
pub spec fn has_own_sales(lots: Lots, number: LotNumber) -> Bool {
  every charge in lots[number].charges {
    every other, lot in lots {
      every shared in lot.charges {
        shared.sale != charge.sale or other == number or charge.group is not none
      }
    }
  }
}

spec fn is_passed_with_group(was: Lot, now: Lot) -> Bool {
  now.listing == was.listing
    and now.written == was.written
    and now.charges == was.charges
    and now.stage is :passed
    and now.leader is none
    and now.bids.is_empty()
}

// Whether all of a lot's written bids are filled, and none of them is this paddle's.
pub spec fn may_be_sold_to(lot: Lot, paddle: Paddle) -> Bool {
  every written in lot.written {
    written.paddle != paddle
      and lot.charges.count(it => it.win.paddle == written.paddle) >= written.quantity
  }
}

proof fn sold_out_once_all_sold(lot: Lot) {
  claim if (every item in 0..lot.listing.items.size { lot.is_sold(item) }) { lot.is_sold_out() }

  if every item in 0..lot.listing.items.size { lot.is_sold(item) } {
    pigeonhole(
      range_list(0, lot.listing.items.size),
      item => item,
      lot.charges.map(it => Int(it.item)),
    )
  }
}
