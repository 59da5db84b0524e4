part of lot

// One lot's side of moving a sale to the right paddle.

// The new buyer has no written bid on the lot, so the sale is then one in the room.
fn Charge.moved_to(self, paddle: Paddle) -> Charge {
  Charge { ..self, win: Win { paddle, price: @win.price, is_absentee: false } }
}

// Fails if this lot has a part of the sale that can't go to this paddle.
pub fn Lot.check_move(self, number: LotNumber, sale: Int, paddle: Paddle) {
  claim succeeds
    == (@may_move(sale, paddle)
      and every charge in @charges { charge.sale != sale or charge.win.paddle != paddle })

  for charge in @charges {
    if charge.sale != sale { continue }
    owner = charge.win.paddle
    if owner == paddle { fail Refusal.move(:already_has_sale(paddle)) }

    // A move mustn't get round a limit, or round the order of the written bids.
    if @has_written_bid(paddle) {
      fail Refusal.move(:new_buyer_has_written_bid(paddle, number))
    }

    if @has_written_bid(owner) { fail Refusal.move(:won_by_written_bid(owner, number)) }

    // Once the winner's bid is withdrawn, the sale would have gone to any that matches its price.
    if charge.win.is_absentee
        and @unfilled_bids().first_where(written => written.limit >= charge.win.price)
          is some(rival) {
      fail Refusal.move(:wanted_by_written_bid(rival.paddle, number))
    }
  }
}

// Whether the written bids allow it.
pub spec fn Lot.may_move(self, sale: Int, paddle: Paddle) -> Bool {
  every charge in @charges {
    charge.sale != sale or every written in @written {
      written.paddle != paddle
        and written.paddle != charge.win.paddle
        and not (charge.win.is_absentee
          and @still_wants(written)
          and written.limit >= charge.win.price)
    }
  }
}

// Whether this sale's charges are now this paddle's, and all else about the lot is as it was.
pub spec fn is_moved(was: Lot, now: Lot, sale: Int, paddle: Paddle) -> Bool {
  now.listing == was.listing
    and now.written == was.written
    and now.bids == was.bids
    and now.stage == was.stage
    and now.leader == was.leader
    and now.was_passed_in_group == was.was_passed_in_group
    and now.charges.size == was.charges.size
    and every i, before in was.charges {
      after = now.charges[i]
      if before.sale == sale {
        after.item == before.item
          and after.sale == sale
          and after.group == before.group
          and after.win.price == before.win.price
          and after.win.paddle == paddle
          and not after.win.is_absentee
      } else {
        after == before
      }
    }
}

pub fn Lot.move_sale(edit self, sale: Int, paddle: Paddle) {
  proved require @may_move(sale, paddle)
  claim is_moved(old self, self, sale, paddle)

  @charges =
    @charges.map(charge => if charge.sale == sale { charge.moved_to(paddle) } else { charge })
}
