part of auction

// Charges that have the same number are in one lot, and went to one paddle at one price. Every
// auction that's read is put to this test, so it makes one pass and doesn't compare each pair.
fn has_distinct_sales(lots: Map<LotNumber, Lot>) -> Bool {
  claim result == every number, lot in lots {
    every charge in lot.charges { is_only_sale(lots, charge.sale, number, charge.win) }
  }

  claim never panics

  // There are at most 9999 lots of 99 items, so the map can't fill up.
  proof pigeonhole_in_range(lots.keys(), number => number, 1, 10_000)
  var sales = Map<Int, (LotNumber, Win)>()
  for number, lot in lots {
    invariant every sale, owner in sales { has_sale(lots, sale, owner.0, owner.1) }
    invariant every other, seen in lots {
      _rest.has(other)
        or every charge in seen.charges { sales.get(charge.sale) == (other, charge.win) }
    }

    proof pigeonhole_in_range(lot.charges, charge => charge.item, 0, book.max_items)
    spec before = sales
    for at, charge in lot.charges {
      invariant sales.size <= before.size + at
      invariant every sale, owner in sales { has_sale(lots, sale, owner.0, owner.1) }
      invariant every sale, owner in before { sales.get(sale) == owner }
      invariant every seen in lot.charges[..at] { sales.get(seen.sale) == (number, seen.win) }

      if sales.get(charge.sale) is some(owner) and owner != (number, charge.win) { return false }
      sales[charge.sale] = (number, charge.win)
    }
  }

  true
}

spec fn is_only_sale(lots: Map<LotNumber, Lot>, sale: Int, number: LotNumber, win: Win) -> Bool {
  every other, lot in lots {
    every charge in lot.charges {
      charge.sale != sale or (other == number and charge.win == win)
    }
  }
}

spec fn has_sale(lots: Map<LotNumber, Lot>, sale: Int, number: LotNumber, win: Win) -> Bool {
  lot = lots.get(number) else return false
  any charge in lot.charges { charge.sale == sale and charge.win == win }
}
