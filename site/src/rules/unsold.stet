import ./auction { Auction, LotNumber }
import ./lot { Lot, SellerId }

pub table Reason | label: Str {
  passed         | "Passed"
  to_come        | "Still to be sold"
}

pub data Unsold {
  number: LotNumber,
  item: Size,
  seller: SellerId,
  description: Text,
  reason: Reason,
}

// Returns the unsold goods, in the catalog's order.
pub fn goods(auction: Auction) -> List<Unsold> {
  // Every item is either charged to someone or listed here, and never both.
  claim every good in result { is_unsold(auction, good) }
  claim every number, lot in auction.lots { accounts_for(result, number, lot) }

  // Each is listed once, under the seller who's to get it back.
  claim result.all_distinct(good => (good.number, good.item))
  claim every good in result { auction.lots.get(good.number)?.listing.seller == good.seller }

  var found = List<Unsold>()
  for number, lot in auction.lots {
    invariant every good in found { is_unsold(auction, good) }
    invariant every good in found { auction.lots.get(good.number)?.listing.seller == good.seller }
    invariant every good in found { not _rest.has(good.number) }
    invariant found.all_distinct(good => (good.number, good.item))
    invariant every other, seen in auction.lots {
      _rest.has(other) or accounts_for(found, other, seen)
    }

    found.append(goods_in(number, lot))
  }

  found.sort_by(it => it.number)
  found
}

spec fn is_unsold(auction: Auction, good: Unsold) -> Bool {
  lot = auction.lots.get(good.number) else return false
  good.item < lot.listing.items.size and every charge in lot.charges { charge.item != good.item }
}

spec fn accounts_for(listed: [Unsold], number: Int, lot: Lot) -> Bool {
  every item in 0..lot.listing.items.size {
    (any charge in lot.charges { charge.item == item })
      or any good in listed { good.number == number and good.item == item }
  }
}

fn goods_in(number: LotNumber, lot: Lot) -> List<Unsold> {
  claim accounts_for(result, number, lot)

  reason: Reason = if lot.stage is :passed { :passed } else { :to_come }
  seller = lot.listing.seller
  lot.unsold_items()
    .map(item => Unsold { number, item, seller, description: lot.describe(item), reason })
}
