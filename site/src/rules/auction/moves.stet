part of auction

// Puts everything that went at one fall of the hammer on another buyer's bill.
pub fn Auction.move_sale(edit self, sale: Int, paddle: Paddle) {
  claim if fails { identical(self, old self) }

  // The whole sale changes hands, and nothing else changes: no item, price, bid, payment or turn.
  claim identical(self, Auction { ..old self, lots: @lots }) and @lots.keys() == (old @lots).keys()
  claim if succeeds {
    every number, was in old @lots { is_moved(was, @lots[number], sale, paddle) }
  }

  // No seller gains or loses a cent by it.
  claim if succeeds {
    every was in accounts.settle(old self).statements {
      every now in accounts.settle(self).statements {
        now.id != was.id or now.proceeds() == was.proceeds()
      }
    }
  }

  // What the book won only goes to the room at a price that would have won it at the hammer: above
  // the limit of everyone who then wants an item, including the buyer who gives it up.
  claim every number, was in old @lots {
    now = @lots[number]
    every i, charge in was.charges {
      if charge.win.is_absentee and not now.charges[i].win.is_absentee {
        every written in now.written {
          not now.still_wants(written) or written.limit < charge.win.price
        }
      }
    }
  }

  // No written bid gains or loses an item, so a move can't make one due and hold up the hammer.
  claim every number, was in old @lots {
    every written in was.written {
      @lots[number].bought_by(written.paddle) == was.bought_by(written.paddle)
    }
  }

  // A sale that stands can go to any other registered paddle, if the written bids allow it.
  claim succeeds
    == (@buyers.has(paddle)
      and (any _, was in old @lots {
        any charge in was.charges { charge.sale == sale }
      })
      and every _, was in old @lots {
        was.may_move(sale, paddle)
          and every charge in was.charges { charge.sale != sale or charge.win.paddle != paddle }
      })

  if not @lots.any((_, lot) => lot.has_part_in([sale])) { fail Refusal.move(:no_such_sale) }
  if not @buyers.has(paddle) { fail Refusal.people(:no_such_paddle(paddle)) }
  for number, lot in @lots { lot.check_move(number, sale, paddle) }

  move_charges(edit @lots, sale, paddle)
  proof sales_stay_distinct(old @lots, @lots, sale, paddle)
  proof accounts.move_keeps_proceeds(old self, self, sale, paddle)
}

fn move_charges(edit lots: Lots, sale: Int, paddle: Paddle) {
  proved require every _, lot in lots { lot.may_move(sale, paddle) }
  claim lots.keys() == (old lots).keys()
  claim every number, was in old lots { is_moved(was, lots[number], sale, paddle) }

  for _, edit lot in lots { lot.move_sale(sale, paddle) }
}

// Two charges that had one origin still have, since they moved together or not at all.
proof fn sales_stay_distinct(before: Lots, after: Lots, sale: Int, paddle: Paddle) {
  require has_distinct_sales(before) and after.keys() == before.keys()
  require every number, was in before { is_moved(was, after[number], sale, paddle) }
  claim has_distinct_sales(after)
}
