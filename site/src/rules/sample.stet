// The auction that a first visit shows. It's a few lots in, so there's something to try at once.
import ./auction { Auction, Buyer, Call, LotNumber, Seller, Terms }
import ./book { Paddle, WrittenBid }
import ./lot { Listing }

const sellers = [
  Seller { name: "Estate of Walter Hale", commission: 20 },
  Seller { name: "Marjorie Ives", commission: 25 },
  Seller { name: "Tolland Grange", commission: 12.5 },
]

const buyers: List<(Paddle, Buyer)> = [
  (12, Buyer { name: "Dale Hutchins", phone: "555-0112" }),
  (27, Buyer { name: "Rosa Alvarez", phone: "555-0127" }),
  (33, Buyer { name: "Old Mill Antiques", phone: "555-0133", is_tax_exempt: true }),
  (48, Buyer { name: "Amos Yoder" }),
  (56, Buyer { name: "June Okafor", phone: "555-0156" }),
  (901, Buyer { name: "Edith Crane", phone: "555-0191" }),
  (902, Buyer { name: "Tom Bellweather", phone: "555-0192" }),
  (903, Buyer { name: "Priya Nair", phone: "555-0193" }),
]

const listings = [
  Listing { title: "Box of hand planes and spokeshaves", seller: 1, opening: 10 },
  Listing { title: "Painted milk cans", seller: 2, opening: 10, items: ["Red", "Blue"] },
  Listing { title: "Parlor pump organ, needs bellows", seller: 3, opening: 50 },
  Listing { title: "Blacksmith's anvil, 140 lb", seller: 1, opening: 100 },
  Listing {
    title: "Stoneware crocks",
    seller: 2,
    opening: 20,
    items: ["2 gallon", "3 gallon", "5 gallon", "Cobalt bird", "Churn"],
  },
  Listing { title: "Log cabin quilt, about 1890", seller: 2, opening: 50 },
  Listing { title: "1951 Ford 8N tractor, runs", seller: 1, opening: 1000, reserve: 1800 },
  Listing { title: "Oak folding chairs", seller: 3, opening: 5, items: List.filled(8, Text("")) },
  Listing { title: "Copper rooster weathervane", seller: 1, opening: 100 },
  Listing { title: "Cider press with grinder", seller: 1, opening: 50 },
  Listing { title: "Barn lanterns", seller: 1, opening: 10, items: ["Red globe", "Brass", "Tin"] },
  Listing { title: "Schoolhouse clock", seller: 3, opening: 25 },
]

const written_bids: List<(LotNumber, WrittenBid)> = [
  (4, WrittenBid { paddle: 901, limit: 180 }),
  (5, WrittenBid { paddle: 903, limit: 45, quantity: 2 }),
  (6, WrittenBid { paddle: 902, limit: 200 }),
  (6, WrittenBid { paddle: 901, limit: 200 }),
  (9, WrittenBid { paddle: 903, limit: 300 }),
  (9, WrittenBid { paddle: 902, limit: 450 }),
]

const calls_so_far: List<List<Call>> = [
  [:room_bid(42.5), :hammer(12)],
  [:room_bid(30), :hammer(33), :choice([0, 1])],
  [:pass],
  [:book_bid(100), :room_bid(110), :book_bid(120), :room_bid(130)],
]

pub fn auction_in_progress() -> Auction {
  var auction = Auction()
  fill(edit auction) catch _ { panic("the sample breaks a rule") }
  auction
}

fn fill(edit auction: Auction) {
  auction.set_terms(Terms {
    name: "Hale Farm Auction (sample)",
    premium: 10,
    tax: 6.25,
    commission: 20,
  })

  for seller in sellers { auction.put_seller(seller) }
  for (paddle, buyer) in buyers { auction.register(paddle, buyer) }
  for i, listing in listings { auction.add_lot(i + 1, listing) }
  for (number, written) in written_bids { auction.leave_bid(number, written) }
  for call in calls_so_far.flatten() { auction.record(call) }
}
