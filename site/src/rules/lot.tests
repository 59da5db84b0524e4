fn crocks(count: Size, reserve: Price? = none) -> Lot {
  Lot(Listing {
    title: "Crocks",
    seller: 1,
    opening: 10,
    reserve,
    items: List.filled(count, Text("")),
  })
}

test "a bid from the room has to go up" {
  var lot = crocks(1)
  expect lot.knock_down(7) fails :no_bid
  lot.bid_from_room(20)
  expect lot.bid_from_room(20) fails :too_low(_)
  expect lot.asking() == 25
  lot.strike_last_bid()
  expect lot.asking() == 10
}

test "the hammer waits for a written bid that's due" {
  var lot = crocks(1)
  lot.leave_bid(WrittenBid { paddle: 901, limit: 50 })
  lot.bid_from_room(50)
  expect lot.knock_down(7) fails :book_is_due(_)
  lot.bid_from_book()
  expect lot.knock_down(7) fails :held_by_book(901)
  expect lot.knock_down(901) == Win { paddle: 901, price: 50, is_absentee: true }
}

test "an amount that's called for the book is held to the limit" {
  var lot = crocks(1)
  lot.leave_bid(WrittenBid { paddle: 901, limit: 50 })
  lot.bid_from_room(30)
  expect lot.bid_from_book(called: 50.01) fails :above_limit(901, _)
  expect lot.bid_from_book(called: 30) fails :too_low(_)
  lot.bid_from_book(called: 32.5)
  expect lot.standing() == Bid { amount: 32.5, absentee: 901 }
}

test "the room's bid can't be put down to an absent buyer until they withdraw" {
  var lot = crocks(1)
  lot.leave_bid(WrittenBid { paddle: 901, limit: 50 })
  lot.bid_from_room(60)
  expect lot.knock_down(901) fails :buyer_is_absent(901)
  lot.withdraw_bid(901)
  expect lot.knock_down(901) == Win { paddle: 901, price: 60, is_absentee: false }
}

test "a written bid that's withdrawn and left again loses its bids and its place" {
  var lot = crocks(1)
  lot.leave_bid(WrittenBid { paddle: 901, limit: 50 })
  lot.leave_bid(WrittenBid { paddle: 902, limit: 50 })
  expect lot.leave_bid(WrittenBid { paddle: 901, limit: 70 }) fails :bid_already_left(901)
  lot.bid_from_book()
  lot.withdraw_bid(901)
  expect lot.standing() is none
  lot.leave_bid(WrittenBid { paddle: 901, limit: 50 })
  expect lot.prompt()?.written.paddle == 902
}

test "nothing is sold below its reserve" {
  var lot = crocks(1, reserve: 75)
  lot.bid_from_room(70)
  expect lot.knock_down(7) fails :below_reserve(_)
  lot.bid_from_room(75)
  expect lot.knock_down(7).price == 75
}
