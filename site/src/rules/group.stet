// A group is everything that's left of one or more lots, offered for one price. Each of its lots
// names the leader, and the rest is worked out from that.
import json { Json }
import ./auction { LotNumber }
import ./book { Paddle }
import ./lot { Charge, Lot, OneMoney, Scope, Win }
import ./money { Price, Usd, divide }
import ./refusal { Refusal }

pub type Lots = Map<LotNumber, Lot>

// One item in a group. Its weight is its reserve, or its opening if it has none.
pub data Good { number: LotNumber, item: Size, weight: Price }

// The lots and their goods are in the catalog's order, so the leader needn't be first.
pub data Group {
  leader: LotNumber,
  numbers: List<LotNumber>,
  goods: List<Good>,
  opening: Price,
  reserve: Usd?,
}

pub fn led_by(lots: Lots, leader: LotNumber) -> Group {
  numbers = lots.keys().filter(number => lots[number].leader == leader).sorted()
  opening =
    numbers.map(number => lots[number].listing.opening).max() else panic("a group has its leader")
  goods = numbers.flat_map(number => goods_in(number, lots[number]))
  has_reserve = numbers.any(number => lots[number].listing.reserve is not none)
  reserve: Usd? = if has_reserve { goods.sum(good => good.weight) } else { none }
  Group { leader, numbers, goods, opening, reserve }
}

fn goods_in(number: LotNumber, lot: Lot) -> List<Good> {
  weight = lot.listing.reserve else lot.listing.opening
  lot.unsold_items().map(item => Good { number, item, weight })
}

// Returns each of the goods' share of a price, or refuses a price that's too low.
pub fn Group.shares(self, price: Price) -> List<Usd> {
  if @reserve is some(least) and price < least { fail Refusal.below_reserve(least) }
  shares = divide(price, @goods.map(good => good.weight))
  if shares.has(0) { fail Refusal.item_for_nothing }
  shares
}

pub fn Group.would_sell_at(self, price: Price) -> Bool {
  _ = @shares(price) catch _ { return false }
  true
}

// Puts a lot with the leader. The leader's own number makes a group of just that lot.
pub fn join(edit lots: Lots, leader: LotNumber, added: LotNumber) {
  require lots.has(leader) and lots.has(added)

  check_join(lots, leader, added)
  lots[leader].join_group(leader)
  lots[added].join_group(leader)
}

pub fn check_join(lots: Lots, leader: LotNumber, added: LotNumber) {
  for number in [leader, added] {
    if lots[number].obstacle() is some(obstacle) { fail Refusal.cannot_group(number, obstacle) }
  }

  if lots[leader].stage is :passed { fail Refusal.cannot_group(leader, :passed) }
  if lots[added].leader is not none { fail Refusal.cannot_group(added, :grouped) }
  if added == leader and lots[leader].unsold_items().size < 2 {
    fail Refusal.cannot_group(leader, :one_item)
  }
}

pub fn break_up(edit lots: Lots, leader: LotNumber) {
  for _, edit lot in lots {
    if lot.leader == leader { lot.leave_group() }
  }
}

// Charges the winner for all the goods, at the bid that stands, and ends the group.
pub fn sell(edit lots: Lots, leader: LotNumber, paddle: Paddle, sale: Int) -> Win {
  require lots.get(leader)?.leader == leader

  price = lots[leader].standing()?.amount else fail Refusal.no_bid
  group = led_by(lots, leader)
  shares = group.shares(price)
  if group.numbers.any(number => lots[number].has_written_bid(paddle)) {
    fail Refusal.buyer_is_absent(paddle)
  }

  break_up(edit lots, leader)
  for i, good in group.goods {
    lots[good.number].award_share(Charge {
      item: good.item,
      sale,
      win: Win { paddle, price: shares[i], is_absentee: false },
      group: OneMoney { leader, price },
    })
  }

  Win { paddle, price, is_absentee: false }
}

// A group that was passed, with how many items each of its lots had left. Those lots can then be
// corrected, so this is how it's known whether they have other items when it returns.
pub data Remnant is Json { number: LotNumber, left: Size }

pub data PassedGroup is Json { leader: LotNumber, remnants: List<Remnant> }
  where remnants.any(it => it.number == leader)

pub fn PassedGroup.numbers(self) -> List<LotNumber> { @remnants.map(it => it.number) }

pub fn PassedGroup.is_still_passed(self, lots: Lots) -> Bool {
  @remnants.all(it => lots.get(it.number) is some(lot) and lot.is_still_passed())
}

pub fn pass(edit lots: Lots, leader: LotNumber) -> PassedGroup {
  require lots.get(leader)?.leader == leader

  remnants = led_by(lots, leader).numbers
    .map(number => Remnant { number, left: lots[number].unsold_items().size })
  for _, edit lot in lots {
    if lot.leader == leader { lot.pass_with_group() }
  }

  PassedGroup { leader, remnants }
}

// Takes back a group's pass. It returns false if the lots have come back apart.
pub fn resume(edit lots: Lots, passed: PassedGroup) -> Bool {
  if not passed.is_still_passed(lots) { fail Refusal.no_group }
  has_other_goods = passed.remnants.any(it => lots[it.number].unsold_items().size > it.left)
  is_one_item = passed.remnants.size == 1 and lots[passed.leader].unsold_items().size == 1
  numbers = passed.numbers()
  for number in numbers { lots[number].resume() }
  not has_other_goods and not is_one_item and regroup(edit lots, passed.leader, numbers)
}

// The lots that each group was sold from, in order, under the number of its sale.
pub fn sold_together(lots: Lots) -> Map<Int, List<LotNumber>> {
  var found = Map<Int, List<LotNumber>>()
  for number, lot in lots {
    for charge in lot.charges {
      if charge.group is none { continue }
      edit numbers = found.get_or_insert(charge.sale, [])
      if numbers.last() != number { numbers.push(number) }
    }
  }

  for _, edit numbers in found { numbers.sort() }
  found
}

// Whether each group's charges add up to its price, and include one from its leader.
pub fn has_whole_sales(lots: Lots) -> Bool {
  var shares = Map<Int, Usd>(), led = Set<Int>()
  for number, lot in lots {
    for charge in lot.charges {
      whole = charge.group else continue
      shares.get_or_insert(charge.sale, 0) += charge.win.price
      if whole.leader == number { led.add(charge.sale) }
    }
  }

  lots.all((_, lot) => lot.charges.all(charge => {
    whole = charge.group else return true
    led.has(charge.sale) and shares[charge.sale] == whole.price
  }))
}

// Takes a lot's sales off their bills, and returns their charges. A lot that gets items back no
// longer has the goods that its group was offered with, so any such group is broken up.
pub fn reopen(edit lots: Lots, number: LotNumber, scope: Scope) -> List<Charge> {
  require lots.has(number)

  covered = lots[number].charges.filter(charge => scope.covers(charge))
  if covered.first_where(charge => charge.group is not none)?.group is some(whole) {
    return reopen_together(edit lots, covered.map(charge => charge.sale), whole)
  }

  former = copy lots[number].leader
  removed = lots[number].reopen(scope)
  if former is some(leader) { break_up(edit lots, leader) }
  removed
}

// Removes these sales from every lot. The group only returns if its goods are then all that's left.
fn reopen_together(edit lots: Lots, sales: [Int], whole: OneMoney) -> List<Charge> {
  numbers = lots.keys().filter(number => lots[number].has_part_in(sales))
  if numbers.any(number => lots[number].stage is :choosing(_)) { fail Refusal.choice_pending }
  removed = numbers.flat_map(number => lots[number].charges.filter(it => sales.has(it.sale)))
  has_other_goods =
    sales.any(sale => sale != sales[0]) or numbers.any(number => not lots[number].is_sold_out())
  take_back(edit lots, sales)
  if not has_other_goods and regroup(edit lots, whole.leader, numbers) {
    lots[whole.leader].bid_from_room(whole.price) catch _ { panic("a new group takes any bid") }
  }

  removed
}

fn take_back(edit lots: Lots, sales: [Int]) {
  leaders = lots.filter_map((_, lot) => if lot.has_part_in(sales) { lot.leader } else { none })
  for _, edit lot in lots {
    if lot.has_part_in(sales) {
      lot.take_back(sales)
    } else if lot.leader is some(leader) and leaders.has(leader) {
      lot.leave_group()
    }
  }
}

// Makes a group of lots that are open and apart. It returns false if a written bid now wants one.
fn regroup(edit lots: Lots, leader: LotNumber, numbers: [LotNumber]) -> Bool {
  require numbers.has(leader)

  if numbers.any(number => lots[number].obstacle() is not none) { return false }
  for number in numbers { lots[number].join_group(leader) }
  true
}
