// "Has another tab changed this?" A change that relies on what a screen showed hands that to
// ledger.change, which refuses it if the auction no longer matches. A new screen adds a case here.
import ./accounts { Line, Repricing }
import ./auction { Auction, Buyer, Latest, LotNumber, Seller, Terms }
import ./book { Paddle }
import ./catalog { Entry }
import ./group { Group }
import ./lot { SellerId }
import ./refusal { Refusal }

pub type Seen =
  // A form saves all its fields, so it would undo a correction that nobody at this form has seen.
  // A lot's entry has its seller's name, so renaming that seller changes it too.
  | lot(Entry)
  | buyer(Paddle, Buyer)
  | seller(SellerId, Seller)
  | terms(Terms)
  // What these terms would do to the paid bills, which a payment can change.
  | repricing(Terms, Repricing)
  // A sale may have been moved, or undone and its number given to another.
  | sale(id: Int, lines: List<Line>)
  // The lot on the block, and the group that it leads.
  | block(LotNumber?, Group?)
  // Another lot can be sold or passed, and leave the same one on the block.
  | latest(Latest, last_sale: Int)

pub fn Seen.is_current(self, auction: Auction) -> Bool {
  match self {
    :lot(entry) => catalog.entry_for(auction, entry.number) == entry
    :buyer(paddle, buyer) => auction.buyers.get(paddle) is some(now)
      and now == Buyer { ..buyer, paid: now.paid }
    :seller(id, seller) => auction.sellers.get(id) == seller
    :terms(terms) => auction.terms == terms
    :repricing(terms, effect) => accounts.repricing(auction, terms) == effect
    :sale(id, lines) => accounts.sold_lines(auction).filter(line => line.charge.sale == id) == lines
    :block(none, _) => auction.on_block() is none
    :block(some(number), goods) =>
      auction.on_block() == number and auction.group_of(number) == goods
    :latest(latest, last_sale) => auction.latest == latest and auction.last_sale == last_sale
  }
}

pub fn Seen.check_is_current(self, auction: Auction) {
  if @is_current(auction) { return }
  match self {
    :lot(entry) if not auction.lots.has(entry.number) =>
      fail Refusal.lot(:no_such_lot(entry.number))
    :buyer(paddle, _) if not auction.buyers.has(paddle) =>
      fail Refusal.people(:no_such_paddle(paddle))
    :lot(_) | :buyer(..) | :seller(..) | :terms(_) => fail Refusal.stale(:form_changed)
    :repricing(..) => fail Refusal.stale(:paid_bills_changed)
    :sale(..) => fail Refusal.stale(:sale_changed)
    :block(..) | :latest(..) => fail Refusal.stale(:moved_on)
  }
}
