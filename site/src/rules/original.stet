// What a form showed when it was opened. A form saves all its fields, so if any has changed since,
// saving would undo a correction that nobody at this form has seen.
import ./auction { Auction, Buyer, Seller, Terms }
import ./book { Paddle }
import ./catalog { Entry }
import ./lot { SellerId }
import ./refusal { Refusal }

// A lot's entry has its seller's name, so renaming that seller changes it too.
pub type Original = lot(Entry) | buyer(Paddle, Buyer) | seller(SellerId, Seller) | terms(Terms)

pub fn Original.check_is_current(self, auction: Auction) {
  is_current = match self {
    :lot(entry) => {
      now = catalog.entry_for(auction, entry.number)
        else fail Refusal.lot(:no_such_lot(entry.number))
      now == entry
    }
    :buyer(paddle, buyer) => {
      now = auction.buyers.get(paddle) else fail Refusal.people(:no_such_paddle(paddle))
      now == Buyer { ..buyer, paid: now.paid }
    }
    :seller(id, seller) => auction.sellers.get(id) == seller
    :terms(terms) => auction.terms == terms
  }

  if not is_current { fail Refusal.stale(:form_changed) }
}
