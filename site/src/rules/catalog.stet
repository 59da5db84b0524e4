// Lots as a person writes them down, with the seller's name in place of an id.
import ./auction { Auction, LotNumber, Seller }
import ./book { Quantity }
import ./lot { Listing }
import ./money { Price }
import ./refusal { Refusal }

pub const usual_opening: Price = 5

// `names` may be shorter than `quantity`, which leaves the later items unnamed.
pub data Entry {
  number: LotNumber,
  title: Text,
  seller: Text,
  opening: Price,
  reserve: Price?,
  quantity: Quantity,
  names: List<Text> = [],
}

pub fn next_number(auction: Auction) -> LotNumber? {
  LotNumber.of((auction.lots.keys().max() else 0) + 1)
}

pub fn entry_for(auction: Auction, number: LotNumber) -> Entry? {
  listing = (try auction.lots.get(number)).listing
  Entry {
    number,
    title: listing.title,
    seller: auction.seller_name(listing.seller),
    opening: listing.opening,
    reserve: listing.reserve,
    quantity: listing.items.size,
    names: listing.items,
  }
}

pub fn add(edit auction: Auction, entry: Entry) {
  listing = listing_for(edit auction, entry)
  auction.add_lot(entry.number, listing)
}

pub fn correct(edit auction: Auction, entry: Entry) {
  listing = listing_for(edit auction, entry)
  auction.relist(entry.number, listing)
}

// A seller who isn't known yet is added, at the usual commission.
fn listing_for(edit auction: Auction, entry: Entry) -> Listing {
  if entry.title.is_blank() or entry.seller.is_blank() { fail Refusal.catalog(:incomplete_lot) }
  if entry.names.size > entry.quantity { fail Refusal.catalog(:too_many_names) }
  seller = auction.seller_named(entry.seller)
    else auction.put_seller(Seller { name: entry.seller, commission: auction.terms.commission })
  items = List.filled_by(entry.quantity, item => Text(entry.names.get(item) else ""))
  Listing { title: entry.title, seller, opening: entry.opening, reserve: entry.reserve, items }
}
