// A group is everything that's left of one or more lots, offered for one price. Each of its lots
// names the leader, and the rest is worked out from that.
import json { Json }
import ./auction { LotNumber }
import ./book { Paddle }
import ./lot { Charge, Lot, OneMoney, Scope, Win }
import ./money { Price, Usd, divide }
import ./refusal { Refusal }

part group/specs

pub type Lots = Map<LotNumber, Lot>

// One item in a group. Its weight is its reserve, or its opening if it has none.
pub data Good { number: LotNumber, item: Size, weight: Price }

// The lots and their goods are in the catalog's order, so the leader needn't be first.
pub data Group {
  leader: LotNumber,
  numbers: List<LotNumber>,
  goods: List<Good>,
  opening: Price,
  reserve: Usd?,
}

pub fn led_by(lots: Lots, leader: LotNumber) -> Group {
  claim every number: LotNumber {
    result.numbers.has(number) == (lots.get(number)?.leader == leader)
  }

  claim every good in result.goods {
    lots.get(good.number) is some(lot)
      and lot.leader == leader
      and good.weight == (lot.listing.reserve else lot.listing.opening)
      and (lot.listing.reserve is none or result.reserve is not none)
  }

  claim every number, lot in lots {
    every item in 0..lot.listing.items.size {
      lot.leader != leader
        or lot.is_sold(item)
        or any good in result.goods { good.number == number and good.item == item }
    }
  }

  claim result.reserve is none or result.reserve == result.goods.sum(good => good.weight)

  numbers = lots.keys().filter(number => lots[number].leader == leader).sorted()
  opening =
    numbers.map(number => lots[number].listing.opening).max() else panic("a group has its leader")
  goods = numbers.flat_map(number => goods_in(number, lots[number]))
  prove every number in numbers {
    every good in goods_in(number, lots[number]) { goods.has(good) }
  }

  prove every number, lot in lots { lot.leader != leader or numbers.has(number) }
  prove every number in numbers {
    every item in 0..lots[number].listing.items.size {
      lots[number].is_sold(item)
        or any good in goods { good.number == number and good.item == item }
    }
  }

  has_reserve = numbers.any(number => lots[number].listing.reserve is not none)
  reserve: Usd? = if has_reserve { goods.sum(good => good.weight) } else { none }
  Group { leader, numbers, goods, opening, reserve }
}

fn goods_in(number: LotNumber, lot: Lot) -> List<Good> {
  claim every item in 0..lot.listing.items.size {
    lot.is_sold(item) or any good in result { good.number == number and good.item == item }
  }

  weight = lot.listing.reserve else lot.listing.opening
  lot.unsold_items().map(item => Good { number, item, weight })
}

// Returns each of the goods' share of a price, or refuses a price that's too low.
pub fn Group.shares(self, price: Price) -> List<Usd> {
  claim if succeeds { result.size == @goods.size and result.sum() == price }
  claim if succeeds and @reserve == @goods.sum(good => good.weight) {
    every i, good in @goods { result[i] >= good.weight }
  }

  if @reserve is some(least) and price < least { fail Refusal.hammer(:below_reserve(least)) }
  shares = divide(price, @goods.map(good => good.weight))
  if shares.has(0) { fail Refusal.hammer(:item_for_nothing) }
  shares
}

pub fn Group.would_sell_at(self, price: Price) -> Bool {
  _ = @shares(price) catch _ { return false }
  true
}

// Puts a lot with the leader. The leader's own number makes a group of just that lot.
pub fn join(edit lots: Lots, leader: LotNumber, added: LotNumber) {
  require lots.has(leader) and lots.has(added)
  claim if fails { identical(lots, old lots) }
  claim keeps_catalog(old lots, lots) and keeps_charges(old lots, lots)
  claim every number, was in old lots {
    if succeeds and (number == leader or number == added) {
      lots[number].leader == leader
    } else {
      lots[number] == was
    }
  }

  claim if succeeds { (old lots)[added].leader is none }

  check_join(lots, leader, added)
  lots[leader].join_group(leader)
  lots[added].join_group(leader)
}

pub fn check_join(lots: Lots, leader: LotNumber, added: LotNumber) {
  for number in [leader, added] {
    if lots[number].obstacle() is some(obstacle) {
      fail Refusal.group(:cannot_group(number, obstacle))
    }
  }

  if lots[leader].stage is :passed { fail Refusal.group(:cannot_group(leader, :passed)) }
  if lots[added].leader is not none { fail Refusal.group(:cannot_group(added, :grouped)) }
  if added == leader and lots[leader].unsold_items().size < 2 {
    fail Refusal.group(:cannot_group(leader, :one_item))
  }
}

pub fn break_up(edit lots: Lots, leader: LotNumber) {
  claim keeps_catalog(old lots, lots) and keeps_charges(old lots, lots)
  claim hammer_total(lots) == hammer_total(old lots)
  claim every number, was in old lots {
    if was.leader == leader { is_released(was, lots[number]) } else { lots[number] == was }
  }

  for _, edit lot in lots {
    if lot.leader == leader { lot.leave_group() }
  }
}

// Charges the winner for all the goods, at the bid that stands, and ends the group.
pub fn sell(edit lots: Lots, leader: LotNumber, paddle: Paddle, sale: Int) -> Win {
  require lots.get(leader)?.leader == leader
  claim if fails { identical(lots, old lots) }
  claim keeps_catalog(old lots, lots)
  claim if succeeds {
    result.paddle == paddle
      and (old lots)[leader].bids.last()?.amount == result.price
      and hammer_total(lots) == hammer_total(old lots) + result.price
  }

  claim if succeeds {
    every number, was in old lots {
      if was.leader == leader {
        lots[number].leader is none
          and lots[number].is_sold_out()
          and may_be_sold_to(was, paddle)
          and is_sold_whole(was, lots[number], sale, paddle, OneMoney {
            leader,
            price: result.price,
          })
      } else {
        lots[number] == was
      }
    }
  }

  price = lots[leader].standing()?.amount else fail Refusal.bid(:no_bid)
  group = led_by(lots, leader)
  shares = group.shares(price)
  if group.numbers.any(number => lots[number].has_written_bid(paddle)) {
    fail Refusal.hammer(:winner_has_written_bid(paddle))
  }

  prove every number, lot in lots { lot.leader != leader or group.numbers.has(number) }
  prove every _, lot in lots { lot.leader != leader or may_be_sold_to(lot, paddle) }
  break_up(edit lots, leader)
  spec released = lots
  for i, good in group.goods {
    invariant hammer_total(lots) == hammer_total(released) + shares[..i].sum()
    invariant keeps_catalog(released, lots)
    invariant every done in group.goods[..i] { lots[done.number].is_sold(done.item) }
    invariant every number, was in old lots {
      now = lots[number]
      if was.leader == leader {
        now.leader is none and has_only_shares(was, now, sale, paddle, OneMoney { leader, price })
      } else {
        now == was
      }
    }

    lots[good.number].award_share(Charge {
      item: good.item,
      sale,
      win: Win { paddle, price: shares[i], is_absentee: false },
      group: OneMoney { leader, price },
    })
  }

  prove every number, was in old lots {
    every item in 0..was.listing.items.size { was.leader != leader or lots[number].is_sold(item) }
  }

  prove every number, was in old lots { was.leader != leader or lots[number].is_sold_out() } by {
    sold_out_once_all_sold(lots[number])
  }

  Win { paddle, price, is_absentee: false }
}

// A group that was passed, with how many items each of its lots had left. Those lots can then be
// corrected, so this is how it's known whether they have other items when it returns.
pub data Remnant { number: LotNumber, unsold_count: Size }
pub Remnant is Json { unsold_count as "left" }

pub data PassedGroup is Json { leader: LotNumber, remnants: List<Remnant> }
  where remnants.any(it => it.number == leader)

pub fn PassedGroup.numbers(self) -> List<LotNumber> { @remnants.map(it => it.number) }

pub fn PassedGroup.is_still_passed(self, lots: Lots) -> Bool {
  @remnants.all(it => lots.get(it.number) is some(lot) and lot.is_still_passed())
}

pub fn pass(edit lots: Lots, leader: LotNumber) -> PassedGroup {
  require lots.get(leader)?.leader == leader
  claim keeps_catalog(old lots, lots) and keeps_charges(old lots, lots)
  claim result.leader == leader
  claim every number, was in old lots {
    now = lots[number]
    if was.leader == leader {
      now.stage is :passed and now.leader is none and now.bids.is_empty()
    } else {
      now == was
    }
  }

  remnants = led_by(lots, leader).numbers
    .map(number => Remnant { number, unsold_count: lots[number].unsold_items().size })
  for _, edit lot in lots {
    invariant every number, was in old lots {
      lots.get(number) is some(now)
        and if was.leader == leader and not _rest.has(number) {
          is_passed_with_group(was, now)
        } else {
          now == was
        }
    }

    if lot.leader == leader { lot.pass_with_group() }
  }

  PassedGroup { leader, remnants }
}

// Takes back a group's pass. It returns false if the lots have come back apart.
pub fn resume(edit lots: Lots, passed: PassedGroup) -> Bool {
  claim if fails { identical(lots, old lots) }
  claim keeps_catalog(old lots, lots) and keeps_charges(old lots, lots)
  claim if has_leaders(old lots) { has_leaders(lots) }
  claim if succeeds {
    lots.get(passed.leader) is some(lot) and (lot.leader else passed.leader) == passed.leader
  }

  claim every number, was in old lots { was.stage is :passed or lots[number] == was }

  if not passed.is_still_passed(lots) { fail Refusal.group(:no_group) }
  has_other_goods = passed.remnants.any(it => lots[it.number].unsold_items().size > it.unsold_count)
  is_one_item = passed.remnants.size == 1 and lots[passed.leader].unsold_items().size == 1
  numbers = passed.numbers()
  for number in numbers {
    invariant every other, was in old lots {
      lots[other].leader == was.leader and (numbers.has(other) or lots[other] == was)
    }

    lots[number].resume()
  }

  prove every number in numbers { lots[number].leader is none }
  not has_other_goods and not is_one_item and regroup(edit lots, passed.leader, numbers)
}

// The lots that each group was sold from, in order, under the number of its sale.
pub fn sold_together(lots: Lots) -> Map<Int, List<LotNumber>> {
  var found = Map<Int, List<LotNumber>>()
  for number, lot in lots {
    for charge in lot.charges {
      if charge.group is none { continue }
      edit numbers = found.get_or_insert(charge.sale, [])
      if numbers.last() != number { numbers.push(number) }
    }
  }

  for _, edit numbers in found { numbers.sort() }
  found
}

// Whether each group's charges add up to its price, and include one from its leader.
pub fn has_whole_sales(lots: Lots) -> Bool {
  var shares = Map<Int, Usd>(), led = Set<Int>()
  for number, lot in lots {
    for charge in lot.charges {
      whole = charge.group else continue
      shares.get_or_insert(charge.sale, 0) += charge.win.price
      if whole.leader == number { led.add(charge.sale) }
    }
  }

  lots.all((_, lot) => lot.charges.all(charge => {
    whole = charge.group else return true
    led.has(charge.sale) and shares[charge.sale] == whole.price
  }))
}

// Takes a lot's sales off their bills, and returns their charges. A lot that gets items back no
// longer has the goods that its group was offered with, so any such group is broken up.
pub fn reopen(edit lots: Lots, number: LotNumber, scope: Scope) -> List<Charge> {
  require lots.has(number)
  proved require has_leaders(lots) and has_own_sales(lots, number)
  spec sales = (old lots)[number].sales_in(scope)
  claim fails
    == (sales.is_empty()
      or any _, lot in old lots { lot.has_part_in(sales) and lot.stage is :choosing(_) })
  claim if fails { identical(lots, old lots) }
  claim keeps_catalog(old lots, lots) and has_leaders(lots)
  claim if succeeds {
    every other, was in old lots {
      lots[other].charges == was.charges.filter(charge => not sales.has(charge.sale))
    }
  }

  claim if succeeds and scope is :whole_lot { lots[number].charges.is_empty() }
  claim if succeeds and scope is :sale(sale) {
    lots[number].charges == (old lots)[number].charges.filter(charge => charge.sale != sale)
  }

  claim every other, was in old lots { is_reached(old lots, sales, was) or lots[other] == was }

  prove every charge in lots[number].charges { scope.covers(charge) == sales.has(charge.sale) }
  prove if scope is :whole_lot {
    lots[number].charges.filter(charge => not sales.has(charge.sale)).is_empty()
  }

  shared = lots[number].charges.first_where(it => scope.covers(it) and it.group is not none)
  if shared?.group is some(whole) {
    return reopen_together(edit lots, lots[number].sales_in(scope), whole)
  }

  prove every other, lot in lots { other == number or not lot.has_part_in(sales) }
  prove every other, lot in lots {
    other == number or lot.charges == lot.charges.filter(charge => not sales.has(charge.sale))
  }

  former = copy lots[number].leader
  removed = lots[number].reopen(scope)
  prove lots[number].leader is none
  prove lots[number].charges
    == (old lots)[number].charges.filter(charge => not sales.has(charge.sale))
  if former is some(leader) { break_up(edit lots, leader) }
  removed
}

// Removes these sales from every lot. The group only returns if its goods are then all that's left.
fn reopen_together(edit lots: Lots, sales: [Int], whole: OneMoney) -> List<Charge> {
  proved require has_leaders(lots)
  claim fails == any _, lot in old lots { lot.has_part_in(sales) and lot.stage is :choosing(_) }
  claim if fails { identical(lots, old lots) }
  claim keeps_catalog(old lots, lots) and has_leaders(lots)
  claim if succeeds {
    every other, was in old lots {
      lots[other].charges == was.charges.filter(charge => not sales.has(charge.sale))
    }
  }

  claim every other, was in old lots { is_reached(old lots, sales, was) or lots[other] == was }

  numbers = lots.keys().filter(number => lots[number].has_part_in(sales))
  if numbers.any(number => lots[number].stage is :choosing(_)) { fail Refusal.lot(:choice_pending) }
  removed = numbers.flat_map(number => lots[number].charges.filter(it => sales.has(it.sale)))
  has_other_goods =
    sales.any(sale => sale != sales[0]) or numbers.any(number => not lots[number].is_sold_out())
  remove_sales(edit lots, sales)
  prove every number in numbers {
    lots[number].leader is none and is_reached(old lots, sales, (old lots)[number])
  }

  if not has_other_goods and regroup(edit lots, whole.leader, numbers) {
    lots[whole.leader].bid_from_room(whole.price) catch _ { panic("a new group takes any bid") }
  }

  removed
}

fn remove_sales(edit lots: Lots, sales: [Int]) {
  claim if has_leaders(old lots) { has_leaders(lots) }
  claim keeps_catalog(old lots, lots)
  claim every number, was in old lots {
    now = lots[number]
    now.charges == was.charges.filter(charge => not sales.has(charge.sale))
      and if is_reached(old lots, sales, was) { now.leader is none } else { now == was }
  }

  leaders = lots.filter_map((_, lot) => if lot.has_part_in(sales) { lot.leader } else { none })
  prove every _, lot in lots {
    is_reached(lots, sales, lot)
      == (lot.has_part_in(sales) or (lot.leader is some(leader) and leaders.has(leader)))
  }

  for _, edit lot in lots {
    invariant every number, was in old lots {
      lots.get(number) is some(now)
        and if _rest.has(number) or not is_reached(old lots, sales, was) {
          now == was
        } else {
          now.leader is none
            and now.charges == was.charges.filter(charge => not sales.has(charge.sale))
        }
    }

    if lot.has_part_in(sales) {
      lot.remove_sales(sales)
    } else if lot.leader is some(leader) and leaders.has(leader) {
      lot.leave_group()
    }
  }
}

// Makes a group of lots that are open and apart. It returns false if a written bid now wants one.
fn regroup(edit lots: Lots, leader: LotNumber, numbers: [LotNumber]) -> Bool {
  require numbers.has(leader)
  claim if has_leaders(old lots)
      and (every number in numbers { (old lots).get(number)?.leader is none }) {
    has_leaders(lots)
  }

  claim keeps_catalog(old lots, lots) and keeps_charges(old lots, lots)
  claim every number, was in old lots {
    if result and numbers.has(number) { lots[number].leader == leader } else { lots[number] == was }
  }

  if numbers.any(number => lots[number].obstacle() is not none) { return false }
  for at, number in numbers {
    invariant every other, was in old lots {
      if numbers[..at].has(other) { lots[other].leader == leader } else { lots[other] == was }
    }

    lots[number].join_group(leader)
  }

  true
}
