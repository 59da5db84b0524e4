part of auction

// The fall of the hammer that a charge came from.
type Origin = lot(LotNumber, Win) | group(Paddle, OneMoney)

fn origin_of(number: LotNumber, charge: Charge) -> Origin {
  if charge.group is some(whole) {
    :group(charge.win.paddle, whole)
  } else {
    :lot(number, charge.win)
  }
}

// Charges that have the same number are in one lot or one group, and went to one paddle at one
// price. Every auction that's read is put to this test, so it makes one pass and doesn't compare
// each pair.
fn has_distinct_sales(lots: Map<LotNumber, Lot>) -> Bool {
  claim result == every number, lot in lots {
    every charge in lot.charges { is_only_sale(lots, charge.sale, origin_of(number, charge)) }
  }

  claim never panics

  // There are at most 9999 lots of 99 items, so the map can't fill up.
  proof pigeonhole_in_range(lots.keys(), number => number, 1, 10_000)
  var sales = Map<Int, Origin>()
  for number, lot in lots {
    invariant every sale, origin in sales { has_sale(lots, sale, origin) }
    invariant every other, seen in lots {
      _rest.has(other)
        or every charge in seen.charges { sales.get(charge.sale) == origin_of(other, charge) }
    }

    proof pigeonhole_in_range(lot.charges, charge => charge.item, 0, book.max_items)
    spec before = sales
    for at, charge in lot.charges {
      invariant sales.size <= before.size + at
      invariant every sale, origin in before { sales.get(sale) == origin }
      invariant every seen in lot.charges[..at] { sales.get(seen.sale) == origin_of(number, seen) }

      origin = origin_of(number, charge)
      if sales.get(charge.sale) is some(known) and known != origin { return false }
      sales[charge.sale] = origin
    }
  }

  true
}

spec fn is_only_sale(lots: Map<LotNumber, Lot>, sale: Int, origin: Origin) -> Bool {
  every number, lot in lots {
    every charge in lot.charges { charge.sale != sale or origin_of(number, charge) == origin }
  }
}

spec fn has_sale(lots: Map<LotNumber, Lot>, sale: Int, origin: Origin) -> Bool {
  any number, lot in lots {
    any charge in lot.charges { charge.sale == sale and origin_of(number, charge) == origin }
  }
}
