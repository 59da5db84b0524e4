import ./auction { Call }
import ./lot { Listing }
import ./money { Price }

// Ann buys from both sellers, Bo pays no tax, and Cy buys nothing.
fn finished_auction() -> Auction {
  var auction = Auction()
  auction.set_terms(Terms { premium: 10, tax: 6.25 })
  hale = auction.put_seller(Seller { name: "Hale", commission: 17.5 })
  ives = auction.put_seller(Seller { name: "Ives", commission: 20 })
  auction.register(7, Buyer { name: "Ann" })
  auction.register(8, Buyer { name: "Bo", is_tax_exempt: true })
  auction.register(9, Buyer { name: "Cy" })
  sales: List<(SellerId, Paddle, Price)> = [(hale, 7, 12.25), (ives, 7, 2.25), (hale, 8, 100)]
  for i, (seller, paddle, price) in sales {
    auction.add_lot(i + 1, Listing { title: "Box", seller, opening: 1 })
    auction.record(:room_bid(price))
    auction.record(:hammer(paddle))
  }

  auction
}

test "fees are rounded once for each account" {
  accounts = settle(finished_auction())
  expect accounts.bills.map(it => "{it.hammer} + {it.premium} + {it.tax} = {it.total()}") == [
    "14.50 + 1.45 + 1.00 = 16.95",
    "100.00 + 10.00 + 0.00 = 110.00",
    "0.00 + 0.00 + 0.00 = 0.00",
  ]
  expect accounts.statements.map(it => "{it.hammer} - {it.commission} = {it.proceeds()}")
    == ["112.25 - 19.64 = 92.61", "2.25 - 0.45 = 1.80"]
  expect accounts.totals
    == Totals { billed: 126.95, proceeds: 94.41, commissions: 20.09, premiums: 11.45, tax: 1 }
}

test "reopening a lot that was paid for leaves a refund due" {
  var auction = finished_auction()
  auction.take_payment(8, 110)
  auction.record(:reopen(3, :whole_lot))
  accounts = settle(auction)
  expect accounts.bills[1].lines.is_empty() and accounts.bills[1].balance() == -110
  expect accounts.statements[0].hammer == 12.25
}

test "items of one price each have a line, in the catalog's order" {
  var auction = finished_auction()
  auction.add_lot(9, Listing { title: "Crocks", seller: 1, opening: 1, items: ["Jug", "", "Pot"] })
  auction.add_lot(5, Listing { title: "Vise", seller: 2, opening: 1 })
  calls: List<Call> = [
    :go_to(9),
    :room_bid(5),
    :hammer(9),
    :choice([2, 0]),
    :pass,
    :room_bid(5),
    :hammer(9),
  ]
  for call in calls { auction.record(call) }
  expect settle(auction).bills[2].lines.map(line => "{line.number} {line.description}")
    == ["5 Vise", "9 Crocks: Jug (A)", "9 Crocks: Pot (C)"]
}

test "a repricing is what the new rates then do to the bills with any money on them" (
  premium: Rate,
  tax: Rate,
  payments: [u8],
) {
  var auction = finished_auction()
  for i, dollars in payments { auction.take_payment(7 + i % 3, Usd(dollars)) }
  foreseen = repricing(auction, Terms { premium, tax })
  before = settle(auction).bills
  auction.set_terms(Terms { premium, tax })
  var count = 0, net: Usd = 0
  for i, bill in settle(auction).bills {
    if bill.buyer.paid > 0 and bill.balance() != before[i].balance() {
      count += 1
      net += bill.balance() - before[i].balance()
    }
  }

  expect foreseen == Repricing { count, net }
}
