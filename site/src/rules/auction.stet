// A whole auction: its terms, its people and its lots. This is the one value that's saved.
import json { Json, RawJson }
import unicode
import ./accounts
import ./book { Bid, Paddle, WrittenBid }
import ./group { Group, Lots, PassedGroup }
import ./lot { Charge, Listing, Lot, OneMoney, Sale, Scope, SellerId, Win, is_moved }
import ./money { Price, Rate, Usd }
import ./refusal { Refusal }

part auction/calls, auction/group_calls, auction/lot_order, auction/moves, auction/sale_numbers
part auction/specs
part auction/claims/block, auction/claims/charges, auction/claims/fair_calls, auction/claims/wins

pub type LotNumber = Int where 1 <= it <= 9999, "A lot's number is from 1 to 9999."

// Tax is charged on the hammer price and the buyer's premium together. `commission` is the rate
// that a new seller starts with.
pub data Terms is Json {
  name: Text = "My auction",
  premium: Rate = 0,
  tax: Rate = 0,
  commission: Rate = 0,
}

// A buyer has no name if their paddle won something before it was registered.
pub data Buyer is Json {
  name: Text = "",
  phone: Text = "",
  is_tax_exempt: Bool = false,
  paid: Usd = 0,
}

pub data Seller is Json { name: Text, commission: Rate }

// Which came last, a sale or a pass. It stays the latest even once it's been taken back. An auction
// that was saved before this was kept has `unknown`, as does a new one.
pub type Latest = unknown | sale | pass(LotNumber) | group_pass(PassedGroup)
pub Latest is Json

pub type Auction {
  pub readonly terms: Terms = Terms {},
  pub readonly buyers: Map<Paddle, Buyer> = Map(),
  pub readonly sellers: Map<SellerId, Seller> = Map(),
  pub readonly lots: Map<LotNumber, Lot> = Map(),
  called: LotNumber? = none,

  // The lots that a reopening took off the block, from the earliest to the latest.
  interrupted: List<LotNumber> = [],
  pub readonly last_sale: Int = 0,
  pub readonly latest: Latest = :unknown,
}
  // Every charge has a buyer to bill and a seller to pay.
  claim every _, lot in @lots { @sellers.has(lot.listing.seller) }
  claim every _, lot in @lots {
    (every charge in lot.charges { @buyers.has(charge.win.paddle) })
      and every written in lot.written { @buyers.has(written.paddle) }
  }

  // A sale is reopened by its number, so no two sales share one, and the next one is still free.
  // allow(slow-guard): This looks at each charge once.
  claim every _, lot in @lots {
    every charge in lot.charges { charge.sale <= @last_sale }
  }
  claim has_distinct_sales(@lots)

  // An interrupted lot comes back once, and a new lot can't inherit a removed one's turn.
  // allow(slow-guard): Only a handful are interrupted at once, each by hand.
  claim every i, number in @interrupted {
    @lots.has(number) and every j in 0..i { @interrupted[j] != number }
  }

  // A group's leader is in that group.
  claim every _, lot in @lots {
    if lot.leader is some(leader) { @lots.get(leader)?.leader == leader }
  }

  // A written bid keeps its place until it's withdrawn, whatever the keypad or the office does.
  claim every method except [leave_bid, withdraw_bid] {
    every number: LotNumber { written_on(@lots, number) == written_on(old @lots, number) }
  }

  // Nothing that's done in the office adds, alters or removes a charge or a winner, except that a
  // move changes whose charge it is.
  claim every pub method except [record, move_sale] {
    every number: LotNumber { charges_on(@lots, number) == charges_on(old @lots, number) }
  }
  claim every pub method except [record] {
    every number: LotNumber { winner_on(@lots, number) == winner_on(old @lots, number) }
  }

  // Nor does it change which sale or pass came last.
  claim every pub method except [record] { @latest == old @latest and @last_sale == old @last_sale }

  // Nor does it take the lot that the clerk has called off the block, unless it removes that lot.
  claim every pub method except [record] {
    if old @called is some(number) and (old @lots).has(number) and @lots.has(number) {
      @on_block() == old @on_block()
    }
  }

  // Nor does it correct, remove or leave a written bid on a lot that's in a group.
  claim every pub method except [record, withdraw_bid, move_sale] {
    every number, before in old @lots { before.leader is none or @lots.get(number) == before }
  }

  // Only a correction can move an item to another seller, or change its reserve.
  claim every method except [relist] {
    every other, before in old @lots {
      if @lots.get(other) is some(after) { after.listing == before.listing }
    }
  }

  // What a buyer has paid is never lost, even if they're corrected, removed or sold to again.
  claim every method except [register, take_payment] {
    every payer: Paddle { paid_by(@buyers, payer) == paid_by(old @buyers, payer) }
  }

  // The fees follow from the terms, each seller's rate and each buyer's exemption, so those only
  // change where they're edited.
  claim every method except [set_terms] { @terms == old @terms }
  claim every method except [put_seller, remove_seller] { identical(@sellers, old @sellers) }
  claim every method except [correct_buyer, take_payment, remove_buyer] {
    every other, known in old @buyers { @buyers.get(other) == known }
  }

  // A lot that was dropped would be missing from the unsold goods.
  claim every method except [remove_lot] {
    every other, _ in old @lots { @lots.has(other) }
  }

pub Auction is Json

// An auction's fields all have defaults, so without this any JSON object would pass for one.
data RequiredParts is Json {
  terms: RawJson,
  buyers: RawJson,
  sellers: RawJson,
  lots: RawJson,
  last_sale: RawJson,
}

// Reading an auction tests its types' claims, so one that breaks a rule is never returned. Nor is
// one that has just part of a group's sale.
pub fn read_auction(text: Str) -> Auction? {
  _ = try json.try_decode<RequiredParts>(text)
  auction = try json.try_decode<Auction>(text)
  if group.has_whole_sales(auction.lots) { auction } else { none }
}

pub fn Auction.new(terms: Terms = Terms {}) -> Auction { Auction { terms } }

pub fn Auction.set_terms(edit self, terms: Terms) { @terms = terms }

pub fn Auction.lot_numbers(self) -> List<LotNumber> { @lots.keys().sorted() }

pub fn Auction.group_of(self, number: LotNumber) -> Group? {
  group.led_by(@lots, try @lots.get(number)?.leader)
}

// What the auctioneer is asking for a lot, or for the group that it leads.
pub fn Auction.asking(self, number: LotNumber) -> Price {
  lot = @lots[number]
  book.asking(lot.standing(), @group_of(number)?.opening else lot.listing.opening)
}

// Every sale that stands, from the first to the latest. A group's is listed once, under its leader.
pub fn Auction.sales(self) -> List<(LotNumber, Sale)> {
  @lots.keys()
    .flat_map(number => @lots[number].sales().map(sale => (number, sale)))
    .filter(((number, sale)) => (sale.leader else number) == number)
    .sorted_by(((_, sale)) => sale.id)
}

pub fn Auction.known_name(self, paddle: Paddle) -> Text? {
  name = try @buyers.get(paddle)?.name
  if name.is_empty() { none } else { name }
}

// This is for showing beside the paddle, since by itself it may not say who's meant.
pub fn Auction.buyer_name(self, paddle: Paddle) -> Text { @known_name(paddle) else "Name needed" }

pub fn Auction.register(edit self, paddle: Paddle, buyer: Buyer) {
  claim every other, known in old @buyers { @buyers.get(other) == known }

  if @buyers.has(paddle) { fail Refusal.people(:paddle_taken(paddle)) }
  @buyers[paddle] = buyer
}

// Corrects a buyer's details, and keeps what they've paid.
pub fn Auction.correct_buyer(edit self, paddle: Paddle, details: Buyer) {
  claim every other, known in old @buyers { other == paddle or @buyers.get(other) == known }

  paid = @buyers.get(paddle)?.paid else fail Refusal.people(:no_such_paddle(paddle))
  @buyers[paddle] = Buyer { ..details, paid }
}

// A refund is a payment below zero.
pub fn Auction.take_payment(edit self, paddle: Paddle, amount: Usd) {
  claim succeeds == (old @buyers).has(paddle)
  claim every payer: Paddle {
    paid_by(@buyers, payer)
      == paid_by(old @buyers, payer) + if succeeds and payer == paddle { amount } else { 0 }
  }

  claim every other, known in old @buyers {
    @buyers.get(other) is some(now) and now == Buyer { ..known, paid: now.paid }
  }

  if not @buyers.has(paddle) { fail Refusal.people(:no_such_paddle(paddle)) }
  @buyers[paddle].paid += amount
}

pub fn Auction.remove_buyer(edit self, paddle: Paddle) {
  claim every other, known in old @buyers { other == paddle or @buyers.get(other) == known }

  has_paid = (@buyers.get(paddle)?.paid else 0) != 0
  if has_paid or @lots.any((_, lot) => lot.involves(paddle)) { fail Refusal.people(:buyer_in_use) }
  @buyers.retain((other, _) => other != paddle)
}

pub fn Auction.seller_name(self, id: SellerId) -> Text { @sellers[id].name }

pub fn Auction.seller_named(self, name: Str) -> SellerId? {
  wanted = unicode.name_key(name)
  for id, seller in @sellers {
    if unicode.name_key(seller.name) == wanted { return id }
  }

  none
}

// Adds a seller, or corrects the one that has this id.
pub fn Auction.put_seller(edit self, seller: Seller, id: SellerId? = none) -> ignorable SellerId {
  claim every other, known in old @sellers { other == id or @sellers.get(other) == known }

  if seller.name.is_blank() { fail Refusal.people(:unnamed_seller) }
  if @seller_named(seller.name) is some(other) and other != id {
    fail Refusal.people(:seller_exists)
  }

  chosen = id else ((@sellers.keys().max() else 0) + 1)
  @sellers[chosen] = seller
  chosen
}

pub fn Auction.remove_seller(edit self, id: SellerId) {
  claim every other, known in old @sellers { other == id or @sellers.get(other) == known }

  if @lots.any((_, lot) => lot.listing.seller == id) { fail Refusal.people(:seller_in_use) }
  @sellers.retain((other, _) => other != id)
}

pub fn Auction.add_lot(edit self, number: LotNumber, listing: Listing) {
  claim every other, lot in old @lots { @lots.get(other) == lot }

  if @lots.has(number) { fail Refusal.catalog(:lot_taken(number)) }
  if not @sellers.has(listing.seller) { fail Refusal.catalog(:no_such_seller) }
  @lots[number] = Lot(listing)
}

fn Auction.check_has_lot(self, number: LotNumber) {
  if not @lots.has(number) { fail Refusal.lot(:no_such_lot(number)) }
}

pub fn Auction.relist(edit self, number: LotNumber, listing: Listing) {
  claim if succeeds { @lots[number].listing == listing }
  claim every other, lot in old @lots { (succeeds and other == number) or @lots.get(other) == lot }

  @check_has_lot(number)
  if not @sellers.has(listing.seller) { fail Refusal.catalog(:no_such_seller) }
  @lots[number].relist(listing)
}

pub fn Auction.remove_lot(edit self, number: LotNumber) {
  claim every other, lot in old @lots { lot.charges.is_empty() or @lots.get(other) == lot }
  claim every other, lot in old @lots { other == number or @lots.get(other) == lot }

  // If it was on the block, the sale goes on to the lot that was coming up.
  claim if succeeds and old @on_block() == number { @on_block() == old @next_lots(number).first() }

  @check_has_lot(number)
  if @lots[number].leader is not none { fail Refusal.lot(:in_group) }
  if @lots[number].stage is :choosing(_) { fail Refusal.lot(:choice_pending) }
  if not (@lots[number].charges.is_empty() and @lots[number].written.is_empty()) {
    fail Refusal.catalog(:lot_in_use)
  }

  was_on_block = @on_block() == number
  coming_up = @next_lots(number).first()
  @lots.retain((other, _) => other != number)
  @interrupted.retain(other => other != number)

  // A catalog that's still being made has no lot called, so that it goes on starting at its top.
  if was_on_block and (@called is not none or @on_block() != coming_up) { @called = coming_up }
}

pub fn Auction.leave_bid(edit self, number: LotNumber, written: WrittenBid) {
  claim if succeeds {
    written_on(@lots, number) == written_on(old @lots, number) + [written]
  }

  claim every other: LotNumber {
    (succeeds and other == number) or written_on(@lots, other) == written_on(old @lots, other)
  }

  @check_has_lot(number)
  if not @buyers.has(written.paddle) { fail Refusal.people(:no_such_paddle(written.paddle)) }
  @lots[number].leave_bid(written)
}

pub fn Auction.withdraw_bid(edit self, number: LotNumber, paddle: Paddle) {
  claim if succeeds {
    written_on(@lots, number)
      == written_on(old @lots, number).filter(written => written.paddle != paddle)
  }

  claim every other: LotNumber {
    (succeeds and other == number) or written_on(@lots, other) == written_on(old @lots, other)
  }

  @check_has_lot(number)
  @lots[number].withdraw_bid(paddle)
}
