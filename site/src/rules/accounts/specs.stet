part of accounts

// What the claims about accounts are written in, and the lemmas that they need.

spec fn worth(lines: [Line]) -> Usd { lines.sum(line => line.price()) }

spec fn charged(lots: [Lot]) -> Usd { lots.sum(lot => lot.charges.sum(charge => charge.win.price)) }

spec fn charged_for(lots: [Lot], seller: SellerId) -> Usd {
  lots.sum(lot => if lot.listing.seller == seller {
    lot.charges.sum(it => it.win.price)
  } else {
    0
  })
}

spec fn is_charged(auction: Auction, line: Line) -> Bool {
  lot = auction.lots.get(line.number) else return false
  lot.charges.has(line.charge) and line.seller == lot.listing.seller
}

spec fn lists_charges(lines: [Line], number: LotNumber, lot: Lot) -> Bool {
  every charge in lot.charges {
    any line in lines { line.number == number and line.charge == charge }
  }
}

// Whether a fee is that percentage of an amount, to the nearest cent, with half a cent going up.
spec fn is_share(fee: Usd, amount: Usd, rate: Rate) -> Bool {
  -50_000 < fee.units * 100_000 - amount.units * rate.units <= 50_000
}

spec fn has_agreed_fees(bill: Bill, terms: Terms) -> Bool {
  taxed: Usd = if bill.buyer.is_tax_exempt { 0 } else { bill.hammer + bill.premium }
  is_share(bill.premium, bill.hammer, terms.premium) and is_share(bill.tax, taxed, terms.tax)
}

// If no two accounts have the same owner, they count each of those owners' lines just once.
proof fn shared_out<A>(
  lines: [Line],
  accounts: [A],
  owner_of: fn(Line) -> Int,
  holder_of: fn(A) -> Int,
  hammer: fn(A) -> Usd,
) {
  require every i in 0..accounts.size {
    every j in 0..i { holder_of(accounts[j]) != holder_of(accounts[i]) }
  }

  require every account in accounts {
    hammer(account)
      == lines.filter(line => owner_of(line) == holder_of(account)).sum(line => line.price())
  }

  claim accounts.sum(hammer)
    == lines
      .filter(line => accounts.any(it => holder_of(it) == owner_of(line)))
      .sum(line => line.price())

  if accounts.size > 0 {
    shared_out(lines, accounts[1..], owner_of, holder_of, hammer)
  }
}

// A move keeps each lot's seller and prices, and a statement's sums follow from those.
pub proof fn move_keeps_proceeds(before: Auction, after: Auction, sale: Int, paddle: Paddle) {
  require identical(after.sellers, before.sellers) and after.lots.keys() == before.lots.keys()
  require every number, was in before.lots { is_moved(was, after.lots[number], sale, paddle) }
  claim every was in settle(before).statements {
    every now in settle(after).statements { now.id != was.id or now.proceeds() == was.proceeds() }
  }

  prove every number, was in before.lots {
    after.lots[number].charges.map(it => it.win.price) == was.charges.map(it => it.win.price)
  }

  prove every number, was in before.lots {
    after.lots[number].charges.sum(it => it.win.price) == was.charges.sum(it => it.win.price)
  }

  prove every id: SellerId {
    charged_for(after.lots.values(), id) == charged_for(before.lots.values(), id)
  }
}
