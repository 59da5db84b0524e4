part of auction

// The calls that can reach several lots. group.stet makes each change to the lots themselves.

fn Auction.join(edit self, leader: LotNumber, added: LotNumber) -> Outcome {
  require @lots.has(leader)

  @check_has_lot(added)
  group.join(edit @lots, leader, added)
  :offered(leader)
}

fn Auction.break_up(edit self, leader: LotNumber) -> Outcome {
  require @lots.has(leader)

  if @lots[leader].leader is none { fail Refusal.group(:no_group) }
  if not @lots[leader].bids.is_empty() { fail Refusal.group(:cannot_group(leader, :bid_standing)) }
  group.break_up(edit @lots, leader)
  :broken_up(leader)
}

fn Auction.sell_group(edit self, leader: LotNumber, paddle: Paddle) -> Outcome {
  numbers = group.led_by(@lots, leader).numbers
  win = group.sell(edit @lots, leader, paddle, @last_sale + 1)
  spec origin: Origin = :group(paddle, OneMoney { leader, price: win.price })
  prove every number, lot in @lots {
    every charge in lot.charges {
      if charge.sale <= @last_sale {
        (old @lots)[number].charges.has(charge)
      } else {
        charge.sale == @last_sale + 1 and origin_of(number, charge) == origin
      }
    }
  }

  prove every number, lot in @lots {
    every charge in lot.charges {
      if charge.sale <= @last_sale {
        is_only_sale(old @lots, charge.sale, origin_of(number, charge))
      }
    }
  }

  prove every number, lot in @lots {
    every charge in lot.charges { is_only_sale(@lots, charge.sale, origin_of(number, charge)) }
  }

  @last_sale += 1
  @latest = :sale
  open_account(edit @buyers, paddle)
  :sold_group(numbers, win)
}

fn Auction.pass_group(edit self, leader: LotNumber) -> Outcome {
  passed = group.pass(edit @lots, leader)
  @latest = :group_pass(passed)
  :passed_group(passed.numbers())
}

fn Auction.resume_group(edit self, leader: LotNumber) -> Outcome {
  :group_pass(passed) = copy @latest else fail Refusal.group(:no_group)
  if passed.leader != leader { fail Refusal.group(:no_group) }
  if group.resume(edit @lots, passed) { :offered(leader) } else { :broken_up(leader) }
}

fn Auction.reopen(edit self, number: LotNumber, scope: Scope) -> Outcome {
  require @lots.has(number)

  was_grouped = @lots[number].leader is not none
  removed = group.reopen(edit @lots, number, scope)
  prove every other, lot in @lots {
    every charge in lot.charges { (old @lots)[other].charges.has(charge) }
  }

  had_group = was_grouped or removed.any(charge => charge.group is not none)
  :reopened(number, removed, had_group and @lots[number].leader is none)
}
