// Lots 1 and 3 have one item each, and lot 2 is a choice of three.
fn small_auction() -> Auction {
  var auction = Auction()
  seller = auction.put_seller(Seller { name: "Hale estate", commission: 20 })
  auction.register(7, Buyer { name: "Ann" })
  auction.add_lot(3, Listing { title: "Churn", seller, opening: 10 })
  auction.add_lot(1, Listing { title: "Anvil", seller, opening: 10 })
  auction.add_lot(2, Listing { title: "Crocks", seller, opening: 10, items: ["", "", ""] })
  auction
}

test "a paddle, a lot's number and a seller's name are each used once" {
  var auction = small_auction()
  expect auction.register(7, Buyer { name: "Bo" }) fails :paddle_taken(7)
  expect auction.add_lot(1, Listing { title: "Vise", seller: 1, opening: 5 }) fails :lot_taken(1)
  expect auction.put_seller(Seller { name: "hale Estate", commission: 5 }) fails :seller_exists
  auction.put_seller(Seller { name: "Hale Estate", commission: 5 }, id: 1)
  expect auction.sellers.size == 1 and auction.lot_numbers() == [1, 2, 3]
}

test "a written bid needs a lot and a registered paddle" {
  var auction = small_auction()
  expect auction.leave_bid(9, WrittenBid { paddle: 7, limit: 50 }) fails :no_such_lot(9)
  expect auction.leave_bid(1, WrittenBid { paddle: 8, limit: 50 }) fails :no_such_paddle(8)
}

test "nothing is removed while something else depends on it" {
  var auction = small_auction()
  auction.leave_bid(1, WrittenBid { paddle: 7, limit: 50 })
  expect auction.remove_buyer(7) fails :buyer_in_use
  expect auction.remove_seller(1) fails :seller_in_use
  expect auction.remove_lot(1) fails :lot_in_use
  auction.withdraw_bid(1, 7)
  auction.remove_buyer(7)
  for number in auction.lot_numbers() { auction.remove_lot(number) }
  auction.remove_seller(1)
  expect auction == Auction()
}

test "a payment outlasts a correction, and keeps its buyer on the list" {
  var auction = small_auction()
  auction.take_payment(7, 25)
  auction.correct_buyer(7, Buyer { name: "Anne" })
  expect auction.buyers[7] == Buyer { name: "Anne", paid: 25 }
  expect auction.remove_buyer(7) fails :buyer_in_use
}
