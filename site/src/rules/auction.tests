// Lots 1 and 3 have one item each, and lot 2 is a choice of three.
fn small_auction() -> Auction {
  var auction = Auction()
  seller = auction.put_seller(Seller { name: "Hale estate", commission: 20 })
  auction.register(7, Buyer { name: "Ann" })
  auction.add_lot(3, Listing { title: "Churn", seller, opening: 10 })
  auction.add_lot(1, Listing { title: "Anvil", seller, opening: 10 })
  auction.add_lot(2, Listing { title: "Crocks", seller, opening: 10, items: ["", "", ""] })
  auction
}

test "a paddle, a lot's number and a seller's name are each used once" {
  var auction = small_auction()
  expect auction.register(7, Buyer { name: "Bo" }) fails :people(:paddle_taken(7))
  expect auction.add_lot(1, Listing { title: "Vise", seller: 1, opening: 5 }) fails :catalog(
    :lot_taken(1)
  )
  expect auction.put_seller(Seller { name: "hale Estate", commission: 5 }) fails :people(
    :seller_exists
  )
  auction.put_seller(Seller { name: "Hale Estate", commission: 5 }, id: 1)
  expect auction.sellers.size == 1 and auction.lot_numbers() == [1, 2, 3]
}

test "a written bid needs a lot and a registered paddle" {
  var auction = small_auction()
  expect auction.leave_bid(9, WrittenBid { paddle: 7, limit: 50 }) fails :lot(:no_such_lot(9))
  expect auction.leave_bid(1, WrittenBid { paddle: 8, limit: 50 }) fails :people(:no_such_paddle(8))
}

test "nothing is removed while something else depends on it" {
  var auction = small_auction()
  auction.leave_bid(1, WrittenBid { paddle: 7, limit: 50 })
  expect auction.remove_buyer(7) fails :people(:buyer_in_use)
  expect auction.remove_seller(1) fails :people(:seller_in_use)
  expect auction.remove_lot(1) fails :catalog(:lot_in_use)
  auction.withdraw_bid(1, 7)
  auction.remove_buyer(7)
  for number in auction.lot_numbers() { auction.remove_lot(number) }
  auction.remove_seller(1)
  expect auction == Auction()
}

test "a payment outlasts a correction, and keeps its buyer on the list" {
  var auction = small_auction()
  auction.take_payment(7, 25)
  auction.correct_buyer(7, Buyer { name: "Anne" })
  expect auction.buyers[7] == Buyer { name: "Anne", paid: 25 }
  expect auction.remove_buyer(7) fails :people(:buyer_in_use)
}

fn record_all(edit auction: Auction, calls: [Call]) {
  for call in calls { auction.record(call) }
}

test "the block moves on in order, stays on a choice, and comes back for a skipped lot" {
  var auction = small_auction()
  expect auction.on_block() == 1
  record_all(edit auction, [:go_to(2), :room_bid(20), :hammer(7), :choice([0, 2])])
  expect auction.on_block() == 2
  record_all(edit auction, [:room_bid(5), :hammer(7)])
  expect auction.on_block() == 3
  auction.record(:pass)
  expect auction.on_block() == 1
  auction.record(:pass)
  expect auction.on_block() is none
  expect auction.record(:room_bid(5)) fails :lot(:nothing_on_block)
}

test "a reopened lot goes back on the block, and the sale then picks up where it was" {
  var auction = small_auction()
  record_all(edit auction, [:room_bid(20), :hammer(7), :room_bid(35), :reopen(1, :whole_lot)])
  expect auction.on_block() == 1 and auction.lots[1].charges.is_empty()
  auction.record(:hammer(8))
  expect auction.lots[1].charges.map(charge => charge.win.paddle) == [8]
  expect auction.on_block() == 2 and auction.lots[2].asking() == 40
}

test "a paddle that wins before it's registered gets an account with no name" {
  var auction = small_auction()
  record_all(edit auction, [:room_bid(20), :hammer(55)])
  expect auction.buyers.has(55) and auction.buyer_name(55) == "Name needed"
}

test "the earlier of two equal limits still wins after any detour" {
  var auction = small_auction()
  auction.register(6, Buyer { name: "Bo" })
  for paddle in [7, 6] { auction.leave_bid(1, WrittenBid { paddle, limit: 50 }) }
  detours: List<List<Call>> = [
    [:book_bid(50), :hammer(7), :reopen(1, :whole_lot)],
    [:book_bid(50), :hammer(7), :reopen(1, :sale(1)), :strike_bid, :book_bid(50)],
    [:pass, :resume(1), :book_bid(50)],
    [:room_bid(20), :strike_bid, :book_bid(50)],
  ]
  record_all(edit auction, detours[each(0..4)])
  auction.relist(1, Listing { title: "Large anvil", seller: 1, opening: 15 })
  expect auction.record(:hammer(6)) fails :hammer(:absentee_holds_bid(7))
  expect auction.record(:hammer(7)) == :sold(1, Win { paddle: 7, price: 50, is_absentee: true }, 1)
}

// Sale 1 is the anvil, sale 2 is two crocks, and sale 3 is the last crock.
fn three_sales() -> Auction {
  var auction = small_auction()
  record_all(edit auction, [:room_bid(20), :hammer(7)])
  record_all(edit auction, [:room_bid(20), :hammer(7), :choice([0, 2])])
  record_all(edit auction, [:room_bid(15), :hammer(8)])
  auction
}

test "a sale's number isn't used again, even after it's reopened and read back" {
  var auction = three_sales()
  auction.record(:reopen(2, :sale(3)))
  auction = json.decode<Auction>(json.encode(auction))
  auction.record(:hammer(7))
  expect auction.sales().map(((number, sale)) => "{sale.id}: {number}{sale.letters()}")
    == ["1: 1A", "2: 2A, C", "4: 2B"]
}

test "an auction isn't read if two sales share a number, or the next one would" {
  text = json.encode(three_sales())
  (sound, broken) =
    each((`"last_sale":3`, `"last_sale":2`), (`"sale":3`, `"sale":2`), (`"sale":1`, `"sale":2`))
  expect json.try_decode<Auction>(text) == three_sales()
  expect json.try_decode<Auction>(text.replace(sound, broken)) is none
}

test "an auction reads back, even an empty one" {
  auction = each(Auction(), three_sales())
  expect read_auction(json.encode(auction)) == auction
}

test "a lot isn't removed while its winner is choosing" {
  var auction = small_auction()
  record_all(edit auction, [:go_to(2), :room_bid(20), :hammer(7)])
  expect auction.remove_lot(2) fails :lot(:choice_pending)
}

// Lot 1 is on the block again. It interrupted lot 2, which is part sold and had interrupted lot 9.
fn twice_interrupted() -> Auction {
  var auction = small_auction()
  auction.add_lot(9, Listing { title: "Vise", seller: 1, opening: 5 })
  record_all(edit auction, [:pass, :room_bid(20), :hammer(7), :choice([0]), :pass])
  record_all(edit auction, [:go_to(9), :resume(2), :resume(1)])
  auction
}

test "an interrupted lot is skipped if it's since been closed" {
  var auction = twice_interrupted()
  expect auction.next_lots(1) == [2, 9, 3]
  auction.relist(2, Listing { title: "Crock", seller: 1, opening: 10 })
  auction.record(:pass)
  expect auction.on_block() == 9
}

test "an interrupted lot is skipped if it's since been removed, though a new lot has its number" {
  var auction = twice_interrupted()
  auction.remove_lot(9)
  auction.add_lot(9, Listing { title: "Saw", seller: 1, opening: 5 })
  expect auction.next_lots(1) == [2, 3, 9]
}

test "the interrupted lot comes back if the reopened one is removed" {
  var auction = twice_interrupted()
  record_all(edit auction, [:pass, :pass, :resume(1)])
  auction.remove_lot(1)
  expect auction.on_block() == 9 and auction.next_lots(9) == [3]
}

test "a winner who was interrupted is still choosing when their lot comes back" {
  var auction = small_auction()
  record_all(edit auction, [:go_to(3), :pass, :go_to(2), :room_bid(20), :hammer(7)])
  record_all(edit auction, [:resume(3), :pass, :choice([1])])
  expect auction.lots[2].bought_by(7) == 1
}

// Lots 3 and 1 were sold for $30, and lot 2 leads a group with lot 9.
fn with_groups() -> Auction {
  var auction = small_auction()
  auction.add_lot(9, Listing { title: "Vise", seller: 1, opening: 5 })
  auction.relist(3, Listing { title: "Churn", seller: 1, opening: 20 })
  record_all(edit auction, [:go_to(3), :join(1), :room_bid(30), :hammer(7), :go_to(2), :join(9)])
  auction.register(8, Buyer { name: "Bo" })
  auction
}

test "an auction isn't read if a group's sale isn't whole, or a group has no leader" {
  text = json.encode(with_groups())
  (sound, broken) = each(
    (`"paddle":7,"price":10.00`, `"paddle":7,"price":10.01`),
    (`"paddle":7,"price":10.00`, `"paddle":8,"price":10.00`),
    (`"leader":3`, `"leader":2`),
    (`"leader":2`, `"leader":1`),
    (`"stage":"open","leader"`, `"stage":"passed","leader"`),
  )
  expect read_auction(text) == with_groups()
  expect read_auction(text.replace(sound, broken)) is none
}

// Who has each sale, from the first to the latest.
fn buyers_of_sales(auction: Auction) -> List<Paddle> {
  auction.sales().map(((_, sale)) => sale.win.paddle)
}

test "a move takes one sale from a lot that has several, and can be taken back by another" {
  var auction = three_sales()
  auction.move_sale(2, 8)
  expect buyers_of_sales(auction) == [7, 8, 8] and auction.lots[2].bought_by(8) == 3
  auction.move_sale(2, 7)
  expect auction == three_sales()
}

test "a group's sale moves whole" {
  var auction = with_groups()
  auction.move_sale(1, 8)
  expect auction.lots[1].bought_by(8) == 1 and auction.lots[3].bought_by(8) == 1
  expect read_auction(json.encode(auction)) == auction
}

test "a move needs a sale that stands, and another paddle that's registered" {
  var auction = three_sales()
  expect auction.move_sale(4, 8) fails :move(:no_such_sale)
  expect auction.move_sale(1, 9) fails :people(:no_such_paddle(9))
  expect auction.move_sale(1, 7) fails :move(:already_has_sale(7))
  expect auction == three_sales()
}

// Paddle 7's written bid for one crock has won it at $10, in sale 1. Two are left on the block.
fn with_filled_bid() -> Auction {
  var auction = small_auction()
  for paddle in [8, 9] { auction.register(paddle, Buyer {}) }
  auction.leave_bid(2, WrittenBid { paddle: 7, limit: 50 })
  record_all(edit auction, [:go_to(2), :book_bid(10), :hammer(7), :choice([0])])
  auction
}

test "a written bid on any of a sale's lots has to be withdrawn before its paddle takes the sale" {
  var auction = with_filled_bid()
  record_all(edit auction, [:go_to(3), :join(2), :room_bid(30), :hammer(8)])
  before = copy auction
  expect auction.move_sale(2, 7) fails :move(:new_buyer_has_written_bid(7, 2))
  expect auction == before
  auction.withdraw_bid(2, 7)
  auction.move_sale(2, 7)
  expect buyers_of_sales(auction) == [7, 7]
}

test "a move doesn't give a lot to the later of two equal limits" {
  var auction = small_auction()
  auction.register(6, Buyer { name: "Bo" })
  for paddle in [7, 6] { auction.leave_bid(1, WrittenBid { paddle, limit: 50 }) }
  record_all(edit auction, [:book_bid(50), :hammer(7)])
  expect auction.move_sale(1, 6) fails :move(:new_buyer_has_written_bid(6, 1))
}

test "a written bid's sale only moves once that's withdrawn, and becomes one in the room" {
  var auction = with_filled_bid()
  expect auction.move_sale(1, 8) fails :move(:won_by_written_bid(7, 2))
  expect auction.lots[2].prompt() is none
  auction.withdraw_bid(2, 7)
  auction.move_sale(1, 8)
  auction.record(:reopen(2, :sale(1)))
  expect auction.lots[2].standing() == Bid { amount: 10 }
}

test "a withdrawn bid's sale can't move if another written bid wants an item at that price" {
  limit: Price = each(9.99, 10, 10.01)
  is_filled = each(false, true)
  var auction = with_filled_bid()
  auction.withdraw_bid(2, 7)
  auction.leave_bid(2, WrittenBid { paddle: 9, limit })
  if is_filled {
    record_all(edit auction, [:book_bid(5), :hammer(9), :choice([1])])
  }

  if limit >= 10 and not is_filled {
    expect auction.move_sale(1, 8) fails :move(:wanted_by_written_bid(9, 2))
  } else {
    auction.move_sale(1, 8)
  }
}

test "a sale in the room moves, though a higher written bid has been left since" {
  var auction = small_auction()
  for paddle in [8, 9] { auction.register(paddle, Buyer {}) }
  record_all(edit auction, [:go_to(2), :room_bid(10), :hammer(7), :choice([0])])
  auction.leave_bid(2, WrittenBid { paddle: 9, limit: 50 })
  auction.move_sale(1, 8)
  expect buyers_of_sales(auction) == [8]
}

test "a move doesn't make a written bid want a lot that's in a group" {
  var auction = with_filled_bid()
  auction.record(:join(3))
  expect auction.move_sale(1, 8) fails :move(:won_by_written_bid(7, 2))
  auction.withdraw_bid(2, 7)
  auction.move_sale(1, 8)
  expect buyers_of_sales(auction) == [8] and auction.group_of(2)?.numbers == [2, 3]
}

test "a move doesn't make a written bid want a lot whose winner is still choosing" {
  var auction = with_filled_bid()
  record_all(edit auction, [:room_bid(5), :hammer(9)])
  expect auction.move_sale(1, 8) fails :move(:won_by_written_bid(7, 2))
  auction.record(:choice([1]))
  auction.withdraw_bid(2, 7)
  auction.move_sale(1, 8)
  expect buyers_of_sales(auction) == [8, 9]
}

type SmallNumber = Int where 1 <= it <= 5

type Errand =
  | go_to(SmallNumber)
  | pass
  | resume(SmallNumber)
  | join(SmallNumber)
  | add(SmallNumber)
  | remove(SmallNumber)

test "whatever came before, a removal leaves the block alone, or brings up what was coming" (
  errands: List<Errand>,
) {
  var auction = small_auction(), was_called = false
  for errand in errands {
    block = auction.on_block()
    coming = auction.next_lots(block else 0).first()
    {
      match errand {
        :go_to(number) => _ = auction.record(:go_to(number))
        :pass => _ = auction.record(:pass)
        :resume(number) => _ = auction.record(:resume(number))
        :join(number) => _ = auction.record(:join(number))
        :add(number) => auction.add_lot(number, Listing { title: "Saw", seller: 1, opening: 5 })
        :remove(number) => auction.remove_lot(number)
      }
    } catch _ {
      continue
    }

    if errand is :remove(number) {
      expect auction.on_block() == if number == block { coming } else { block }
    }

    // Once the sale is under way, a new lot waits its turn, even if it has a removed one's number.
    if errand is :add(_) and was_called { expect auction.on_block() == block }
    was_called =
      auction.on_block() is not none and (was_called or errand is not :add(_) | :remove(_))
  }
}

test "until the first call, the sale starts at the lowest lot, even one that's listed again" {
  var auction = small_auction()
  auction.remove_lot(1)
  expect auction.on_block() == 2
  auction.add_lot(1, Listing { title: "Saw", seller: 1, opening: 5 })
  expect auction.on_block() == 1
}
