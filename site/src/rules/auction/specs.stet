part of auction

// What the claims about an auction are written in. A lot that isn't there counts as empty, so that
// a claim about every number also covers adding and removing lots.

spec fn written_on(lots: Map<LotNumber, Lot>, number: LotNumber) -> [WrittenBid] {
  lot = lots.get(number) else return []
  lot.written
}
