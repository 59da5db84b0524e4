// One lot, from its listing to its last sale. Only this module can change a Lot, and everything in
// it has to keep the claims below.
import json { Json }
import ./auction { LotNumber }
import ./book { Bid, Paddle, Prompt, WrittenBid, max_items }
import ./money { Price, Usd }
import ./refusal { Obstacle, Refusal }

part lot/bidding, lot/grouping, lot/moving, lot/selling

pub type SellerId = Int

// What the catalog says. A lot with several items is sold by choice, and its prices are for each.
// An item's text tells it from the others, and may be empty.
pub data Listing is Json {
  title: Text,
  seller: SellerId,
  opening: Price,
  reserve: Price? = none,
  items: List<Text> = [""],
} where 1 <= items.size <= max_items

pub data Win is Json { paddle: Paddle, price: Price, is_absentee: Bool }

// The group that an item was sold in, and the price of all its goods.
pub data OneMoney is Json { leader: LotNumber, price: Price }

// One item on someone's bill. Items that were taken together have the same `sale` number. In a
// group, the win's price is this item's share.
pub data Charge is Json { item: Size, sale: Int, win: Win, group: OneMoney? = none }

// A lot that's `open` takes bids for as long as it has items left.
pub type Stage = open | choosing(Win) | passed
pub Stage is Json

pub type Lot {
  pub readonly listing: Listing,
  pub readonly written: List<WrittenBid> = [],
  pub readonly bids: List<Bid> = [],
  pub readonly charges: List<Charge> = [],
  pub readonly stage: Stage = :open,

  // While the lot is in a group, this is the lot that leads it and holds its bids, which may be
  // this one.
  pub readonly leader: LotNumber? = none,

  // Whether its last pass was a group's.
  pub readonly was_passed_in_group: Bool = false,
}
  // No item is sold twice, and nothing is sold that isn't in the lot.
  // allow(slow-guard): A lot has at most 99 items.
  claim every i, charge in @charges {
    charge.item < @listing.items.size and every j in 0..i { @charges[j].item != charge.item }
  }

  // An absent buyer is never bid above their limit.
  // allow(slow-guard): A round has a few dozen bids, each keyed by hand.
  claim every bid in @bids {
    bid.absentee is none or any written in @written {
      bid.absentee == written.paddle and bid.amount <= written.limit
    }
  }
  claim if @stage is :choosing(win) {
    every written in @written { keeps_to_limit(win, written) }
  }

  // They have just one written bid, and aren't charged more, or for more items, than it says.
  // allow(slow-guard): A lot has a handful of written bids, each keyed by hand.
  claim every i, written in @written {
    (every j in 0..i { @written[j].paddle != written.paddle })
      and (every charge in @charges { keeps_to_limit(charge.win, written) })
      and @charges.count(it => it.win.paddle == written.paddle) <= written.quantity
  }

  // A lot in a group is open and has something left, and no written bid wants any of that.
  // allow(slow-guard): A lot has a handful of written bids, each keyed by hand.
  claim if @leader is not none {
    @stage is :open and @charges.size < @listing.items.size and every written in @written {
      @charges.count(it => it.win.paddle == written.paddle) >= written.quantity
    }
  }

  // The order of the written bids settles equal limits, so nothing else may touch them.
  claim every method except [leave_bid, withdraw_bid] { @written == old @written }

  // A charge only comes from a win, and a win only from the hammer, so no sale escapes its rules.
  claim every method except [award, award_share, move_sale, reopen, remove_sales] {
    @charges == old @charges
  }
  claim every method except [knock_down] { @stage is not :choosing(_) or @stage == old @stage }

  // The seller, the reserve and the items only change by a correction.
  claim every method except [relist] { @listing == old @listing }

pub Lot is Json

spec fn keeps_to_limit(win: Win, written: WrittenBid) -> Bool {
  win.paddle != written.paddle or win.price <= written.limit
}

pub fn Lot.new(listing: Listing) -> Lot { Lot { listing } }

pub fn Lot.is_choice(self) -> Bool { @listing.items.size > 1 }

// Items are lettered A to Z and then AA onward, so that nobody takes one for a count or a paddle.
pub fn letter(item: Size) -> Text {
  last = "{Char(u8('A') + u8(item % 26))}"
  if item < 26 { last } else { letter(item / 26 - 1) + last }
}

// In a larger lot, the keys A and B could mean item AB.
pub fn Lot.has_single_letters(self) -> Bool { @listing.items.size <= 26 }

pub fn Lot.describe(self, item: Size) -> Text {
  name = @listing.items[item]
  title = if name.is_empty() { @listing.title } else { "{@listing.title}: {name}" }
  if @is_choice() { "{title} ({letter(item)})" } else { title }
}

// Describes all that's left, as in "Chairs (D, E)" or "Lanterns: Brass (B), Tin (C)".
pub fn Lot.describe_unsold(self) -> Text {
  if not @is_choice() { return @describe(0) }
  items = @unsold_items()
  if items.all(item => @listing.items[item].is_empty()) {
    return "{@listing.title} ({items.map(letter).join(", ")})"
  }

  names = items.map(item => Text("{@listing.items[item]} ({letter(item)})".trim()))
  "{@listing.title}: {names.join(", ")}"
}

pub fn Lot.hammer_total(self) -> Usd { @charges.sum(charge => charge.win.price) }

pub fn Lot.is_sold(self, item: Int) -> Bool { @charges.any(charge => charge.item == item) }

pub fn Lot.unsold_items(self) -> List<Size> {
  claim every item: Size {
    result.has(item) == (item < @listing.items.size and not @is_sold(item))
  }

  claim result.all_distinct(item => item)

  var items = List<Size>()
  for item in 0..@listing.items.size {
    if not @is_sold(item) { items.push(item) }
  }

  items
}

pub fn Lot.is_sold_out(self) -> Bool { @charges.size >= @listing.items.size }

pub fn Lot.is_closed(self) -> Bool { @stage is :passed or @is_sold_out() }

pub fn Lot.takes_bids(self) -> Bool {
  // The rest of a choice is offered again, down to the last item.
  claim result == (@stage is :open and @charges.size < @listing.items.size)

  @stage is :open and not @is_sold_out()
}

pub fn Lot.bought_by(self, paddle: Paddle) -> Int { @charges.count(it => it.win.paddle == paddle) }

pub fn Lot.has_written_bid(self, paddle: Paddle) -> Bool {
  @written.any(written => written.paddle == paddle)
}

pub fn Lot.involves(self, paddle: Paddle) -> Bool {
  if @stage is :choosing(win) and win.paddle == paddle { return true }
  @has_written_bid(paddle) or @bought_by(paddle) > 0
}

pub fn Lot.still_wants(self, written: WrittenBid) -> Bool {
  claim result == (@charges.count(charge => charge.win.paddle == written.paddle) < written.quantity)

  @bought_by(written.paddle) < written.quantity
}

// Adds a written bid behind those that came before it.
pub fn Lot.leave_bid(edit self, written: WrittenBid) {
  claim if fails { identical(self, old self) } else { @written == old @written + [written] }
  claim if old @takes_bids() and not old @involves(written.paddle) {
    succeeds == (old @leader is none)
  }

  @check_is_alone()
  if @is_sold_out() { fail Refusal.lot(:sold_out) }
  if @stage is :choosing(_) { fail Refusal.lot(:choice_pending) }
  if @has_written_bid(written.paddle) {
    fail Refusal.written_bid(:bid_already_left(written.paddle))
  }

  if @bought_by(written.paddle) > 0 { fail Refusal.written_bid(:already_bought(written.paddle)) }
  @written.push(written)
}

// Takes away a written bid, with the bids that it has made in this round. What it has won stays
// sold.
pub fn Lot.withdraw_bid(edit self, paddle: Paddle) {
  claim if fails { identical(self, old self) }
  claim if succeeds {
    @written == (old @written).filter(written => written.paddle != paddle)
  }

  if @stage is :choosing(_) { fail Refusal.lot(:choice_pending) }
  @written.retain(written => written.paddle != paddle)
  @bids.retain(bid => bid.absentee != paddle)
}
