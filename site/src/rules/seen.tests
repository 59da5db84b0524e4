import ./sample

test "a form's lot or buyer that has gone is named, and a seller who has gone is just a change" {
  auction = sample.auction_in_progress()
  entry = catalog.entry_for(auction, 12) else panic("the sample has lot 12")
  expect Seen.lot(entry).check_is_current(Auction()) fails :lot(:no_such_lot(12))
  expect Seen.buyer(27, auction.buyers[27]).check_is_current(Auction()) fails :people(
    :no_such_paddle(27)
  )
  expect Seen.seller(1, auction.sellers[1]).check_is_current(Auction()) fails :stale(:form_changed)
}

test "an empty block is only current until a lot comes up" {
  expect Seen.block(none, none).is_current(Auction())
  expect Seen.block(none, none).check_is_current(sample.auction_in_progress()) fails :stale(
    :moved_on
  )
}
