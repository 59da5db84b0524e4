fn crocks(count: Size, reserve: Price? = none) -> Lot {
  Lot(Listing {
    title: "Crocks",
    seller: 1,
    opening: 10,
    reserve,
    items: List.filled(count, Text("")),
  })
}

test "a bid from the room has to go up" {
  var lot = crocks(1)
  expect lot.knock_down(7) fails :bid(:no_bid)
  lot.bid_from_room(20)
  expect lot.bid_from_room(20) fails :bid(:too_low(_))
  expect lot.asking() == 25
  lot.strike_last_bid()
  expect lot.asking() == 10
}

test "the hammer waits for a written bid that's due" {
  var lot = crocks(1)
  lot.leave_bid(WrittenBid { paddle: 901, limit: 50 })
  lot.bid_from_room(50)
  expect lot.knock_down(7) fails :hammer(:book_is_due(_))
  lot.bid_from_book(50)
  expect lot.knock_down(7) fails :hammer(:absentee_holds_bid(901))
  expect lot.knock_down(901) == Win { paddle: 901, price: 50, is_absentee: true }
}

test "an amount that's called for the book is held to the limit" {
  var lot = crocks(1)
  lot.leave_bid(WrittenBid { paddle: 901, limit: 50 })
  lot.bid_from_room(30)
  expect lot.bid_from_book(50.01) fails :bid(:above_limit(901, _))
  expect lot.bid_from_book(30) fails :bid(:too_low(_))
  lot.bid_from_book(32.5)
  expect lot.standing() == Bid { amount: 32.5, absentee: 901 }
}

test "the room's bid can't be put down to an absent buyer until they withdraw" {
  var lot = crocks(1)
  lot.leave_bid(WrittenBid { paddle: 901, limit: 50 })
  lot.bid_from_room(60)
  expect lot.knock_down(901) fails :hammer(:winner_has_written_bid(901))
  lot.withdraw_bid(901)
  expect lot.knock_down(901) == Win { paddle: 901, price: 60, is_absentee: false }
}

test "a written bid that's withdrawn and left again loses its bids and its place" {
  var lot = crocks(1)
  lot.leave_bid(WrittenBid { paddle: 901, limit: 50 })
  lot.leave_bid(WrittenBid { paddle: 902, limit: 50 })
  expect lot.leave_bid(WrittenBid { paddle: 901, limit: 70 }) fails :written_bid(
    :bid_already_left(901)
  )
  lot.bid_from_book(50)
  lot.withdraw_bid(901)
  expect lot.standing() is none
  lot.leave_bid(WrittenBid { paddle: 901, limit: 50 })
  expect lot.prompt()?.written.paddle == 902
}

test "nothing is sold below its reserve" {
  var lot = crocks(1, reserve: 75)
  lot.bid_from_room(70)
  expect lot.knock_down(7) fails :hammer(:below_reserve(_))
  lot.bid_from_room(75)
  expect lot.knock_down(7).price == 75
}

fn sell(edit lot: Lot, paddle: Paddle, price: Price, items: [Size], sale: Int) {
  lot.bid_from_room(price)
  lot.knock_down(paddle)
  lot.award(items, sale)
}

fn billed(lot: Lot) -> List<Text> {
  lot.charges.map(charge => "{charge.item} to {charge.win.paddle} at {charge.win.price}")
}

test "a choice's winner takes several at one price, and the rest are offered again" {
  var lot = crocks(3)
  sell(edit lot, 7, 40, [2, 0], 1)
  expect lot.unsold_items() == [1] and lot.takes_bids() and lot.asking() == 10
  sell(edit lot, 8, 15, [1], 2)
  expect billed(lot) == ["2 to 7 at 40.00", "0 to 7 at 40.00", "1 to 8 at 15.00"]
  expect lot.bid_from_room(50) fails :lot(:sold_out)
}

test "an item can't be taken twice" {
  var lot = crocks(3)
  sell(edit lot, 7, 40, [0], 1)
  expect lot.award([1], 2) fails :choice(:nobody_choosing)
  expect sell(edit lot, 8, 20, [0], 2) fails :choice(:item_gone)
  expect lot.award([1, 1], 2) fails :choice(:item_gone)
  expect lot.award([3], 2) fails :choice(:item_gone)
  expect lot.award([], 2) fails :choice(:nothing_chosen)
}

test "an absent buyer bids in each round until they have as many as they asked for" {
  var lot = crocks(4)
  lot.leave_bid(WrittenBid { paddle: 901, limit: 50, quantity: 2 })
  for item in 0..2 {
    lot.bid_from_book(10)
    lot.knock_down(901)
    expect lot.award([1, 2, 3], item) fails :choice(:too_many(_))
    lot.award([item], item)
  }

  expect lot.prompt() is none
  lot.reopen(:sale(0))
  expect lot.standing() == Bid { amount: 10, absentee: 901 } and lot.allowance(901) == 1
}

test "reopening one sale leaves the others, and reopening the lot leaves none" {
  var lot = crocks(4)
  sell(edit lot, 7, 40, [0], 1)
  sell(edit lot, 8, 30, [1, 2], 2)
  sell(edit lot, 9, 20, [3], 3)
  lot.reopen(:sale(2))
  expect billed(lot) == ["0 to 7 at 40.00", "3 to 9 at 20.00"] and lot.asking() == 35
  expect lot.reopen(:sale(2)) fails :lot(:nothing_sold)
  lot.reopen(:whole_lot)
  expect billed(lot).is_empty() and lot.asking() == 45
}

test "reopening doesn't bring back a bid that was withdrawn" {
  var lot = crocks(1)
  lot.leave_bid(WrittenBid { paddle: 901, limit: 50 })
  lot.bid_from_book(10)
  lot.knock_down(901)
  lot.award([0], 1)
  lot.withdraw_bid(901)
  expect billed(lot) == ["0 to 901 at 10.00"]
  lot.reopen(:whole_lot)
  expect lot.standing() is none
}

test "a passed lot takes no bids until it's offered again" {
  var lot = crocks(1)
  lot.bid_from_room(20)
  lot.pass()
  expect lot.bid_from_room(25) fails :lot(:passed)
  lot.resume()
  lot.bid_from_room(5)
}

test "a listing can't drop or rename an item that's sold" {
  var lot = crocks(3)
  sell(edit lot, 7, 40, [1], 1)
  expect lot.relist(Listing { ..lot.listing, items: [""] }) fails :catalog(:item_is_billed)
  expect lot.relist(Listing { ..lot.listing, items: ["", "Jug"] }) fails :catalog(:item_is_billed)
  lot.relist(Listing { ..lot.listing, items: ["Jug", ""] })
}

test "an item is described by its name and its letter" {
  var lot = crocks(1)
  expect lot.describe(0) == "Crocks"
  lot.relist(Listing { ..lot.listing, items: ["", "Jug"] })
  expect lot.describe(0) == "Crocks (A)" and lot.describe(1) == "Crocks: Jug (B)"
  expect letter(25) == "Z" and letter(26) == "AA" and letter(98) == "CU"
}
