// Random sales among a few lots, checked against a slow model of the rules on groups. The model
// keeps lists of goods, and shares no code with group.stet.
import ./accounts
import ./auction { Auction, Buyer, Call, Seller, read_auction }
import ./book { WrittenBid }
import ./lot { Listing }

type Number = Int where 1 <= it <= 4
type Few = Int where 1 <= it <= 3

type Step =
  | join(leader: Number, added: Number)
  | sell(Number, price: u8, to_absentee: Bool)
  | bid(Number)
  | start_choice(Number)
  | break_up(Number)
  | pass(Number)
  | take_back_pass
  | reoffer(Number)
  | reopen_lot(Number)
  | reopen_sale(Number, which: u8)
  | move_sale(Number, which: u8, to: Few)
  | leave_bid(Number)
  | withdraw_bid(Number)
  | correct(Number, items: Few, has_reserve: Bool)

const paddles: List<Paddle> = [7, 8, 901]
const prices: List<Price> = [0.02, 0.05, 7, 33.34, 57, 100.01, 9_999_999.99]

data Item { number: LotNumber, item: Size }
data Bundle { leader: LotNumber, goods: List<Item> }
data Sold { id: Int, bundle: Bundle, paddle: Paddle, price: Price, shares: List<Usd> }

fn Bundle.has_lot(self, number: LotNumber) -> Bool { @goods.any(it => it.number == number) }

type Model {
  auction: Auction,
  groups: List<Bundle> = [],
  sold: List<Sold> = [],
  passed: Bundle? = none,
}

fn new_model() -> Model {
  var auction = Auction()
  for paddle in paddles { auction.register(paddle, Buyer {}) }
  for name in ["Hale", "Ives"] { auction.put_seller(Seller { name, commission: 20 }) }
  auction.add_lot(4, Listing { title: "Jugs", seller: 1, opening: 3, items: ["", ""] })
  auction.add_lot(2, Listing { title: "Crocks", seller: 2, opening: 7, items: ["", "", ""] })
  auction.add_lot(3, Listing { title: "Vise", seller: 2, opening: 20, reserve: 11 })
  auction.add_lot(1, Listing { title: "Anvil", seller: 1, opening: 25 })
  Model { auction }
}

fn Model.unsold_in(self, is_wanted: fn(LotNumber) -> Bool) -> List<Item> {
  var goods = List<Item>()
  for number in 1..=4 {
    lot = @auction.lots[number]
    for item in 0..lot.listing.items.size {
      if is_wanted(number) and lot.charges.all(it => it.item != item) {
        goods.push(Item { number, item })
      }
    }
  }

  goods
}

fn Model.is_wanted(self, number: LotNumber) -> Bool {
  lot = @auction.lots[number]
  lot.written.any(
    written => lot.charges.count(it => it.win.paddle == written.paddle) < written.quantity
  )
}

fn Model.group_with(self, number: LotNumber) -> Bundle? {
  @groups.first_where(it => it.has_lot(number))
}

// Returns whether the call was taken. One that's refused has to change nothing.
fn Model.call(edit self, call: Call) -> Bool {
  before = copy @auction
  @auction.record(call) catch _ {
    expect @auction == before
    return false
  }

  if @auction.latest != before.latest or @auction.last_sale != before.last_sale { @passed = none }
  true
}

fn Model.go_to(edit self, number: LotNumber) -> LotNumber {
  block = @group_with(number)?.leader else number
  expect @call(:go_to(number)) and @auction.on_block() == block
  block
}

fn Model.join(edit self, leader: LotNumber, added: LotNumber) {
  goods = @unsold_in(it => it == leader or it == added or @group_with(it)?.leader == leader)
  is_fair = @auction.lots[leader].stage is :open
    and @group_with(added) is none
    and goods.size >= 2
    and [leader, added].all(number => {
      lot = @auction.lots[number]
      lot.bids.is_empty()
        and lot.stage is not :choosing(_)
        and goods.any(it => it.number == number)
        and not @is_wanted(number)
    })

  expect @call(:join(added)) == is_fair
  if is_fair {
    @groups.retain(it => it.leader != leader)
    @groups.push(Bundle { leader, goods })
  }
}

fn Model.sell_group(edit self, bundle: Bundle, paddle: Paddle) {
  price = @auction.lots[bundle.leader].bids.last()?.amount else panic("a bid was just made")
  listings = bundle.goods.map(it => @auction.lots[it.number].listing)
  weights: List<Usd> = listings.map(it => it.reserve else it.opening)
  var shares = weights.map(it => Usd.units(price.units * it.units / weights.sum().units))
  for i in 0..shares.size {
    if shares.sum() < price { shares[i] += 0.01 }
  }

  is_fair = not shares.has(0)
    and (price >= weights.sum() or listings.all(it => it.reserve is none))
    and bundle.goods.all(
      it => @auction.lots[it.number].written.all(written => written.paddle != paddle)
    )
  expect not bundle.goods.any(it => @is_wanted(it.number))
  expect @call(:hammer(paddle)) == is_fair
  if is_fair {
    for i, listing in listings { expect shares[i] >= (listing.reserve else 0.01) }
    @groups.retain(it => it != bundle)
    @sold.push(Sold { id: @auction.last_sale, bundle, paddle, price, shares })
  }
}

// The winner of a choice takes one item, so that lots are often part sold.
fn Model.sell_alone(edit self, number: LotNumber, paddle: Paddle) {
  if @auction.lots[number].prompt() is some(due) { _ = @call(:book_bid(due.amount)) }
  _ = @call(:hammer(@auction.lots[number].standing()?.absentee else paddle))
  if @auction.lots[number].stage is :choosing(_) {
    _ = @call(:choice(@auction.lots[number].unsold_items()[..1]))
  }
}

fn Model.bring_back(edit self, bundle: Bundle, bid: Price?) {
  goods = @unsold_in(it => bundle.has_lot(it))
  is_whole = goods.size >= 2 and goods.all(it => bundle.goods.has(it) and not @is_wanted(it.number))
  if is_whole { @groups.push(Bundle { ..bundle, goods }) }
  for good in goods {
    lot = @auction.lots[good.number]
    expect lot.stage is :open
    expect lot.standing()?.amount
      == if is_whole and good.number == bundle.leader { bid } else { none }
  }
}

fn Model.reopen(edit self, number: LotNumber, scope: Scope) {
  before = copy @auction
  ids = before.lots[number].charges
    .map(it => it.sale)
    .filter(id => scope is :whole_lot or scope == :sale(id))
  returning = @sold.filter(it => ids.has(it.id))
  reached =
    before.lots.keys().filter(it => it == number or returning.any(s => s.bundle.has_lot(it)))
  is_fair = not ids.is_empty() and reached.all(it => before.lots[it].stage is not :choosing(_))
  expect @call(:reopen(number, scope)) == is_fair
  if not is_fair { return }

  for other, lot in before.lots {
    expect @auction.lots[other].charges == lot.charges.filter(it => not ids.has(it.sale))
    is_parted = @group_with(other) is some(bundle) and reached.any(it => bundle.has_lot(it))
    if not reached.has(other) {
      expect if is_parted {
        @auction.lots[other].bids.is_empty()
      } else {
        @auction.lots[other] == lot
      }
    }
  }

  @groups.retain(bundle => not reached.any(it => bundle.has_lot(it)))
  @sold.retain(it => not ids.has(it.id))
  for sale in returning { @bring_back(sale.bundle, sale.price) }
  expect @auction.on_block() == (@group_with(number)?.leader else number)
}

fn Model.move_sale(edit self, charge: Charge, paddle: Paddle) {
  before = copy @auction
  owner = charge.win.paddle
  is_fair = paddle != owner and before.lots.all((_, lot) => {
    lot.charges.all(it => it.sale != charge.sale) or lot.written.all(written => {
      wants_one = lot.charges.count(it => it.win.paddle == written.paddle) < written.quantity
      is_in_way = written.paddle == owner or (wants_one and written.limit >= charge.win.price)
      written.paddle != paddle and not (charge.win.is_absentee and is_in_way)
    })
  })

  @auction.move_sale(charge.sale, paddle) catch _ {
    expect not is_fair and @auction == before
    return
  }

  expect is_fair
  for edit sale in @sold {
    if sale.id == charge.sale { sale.paddle = paddle }
  }
}

fn Model.pass(edit self, block: LotNumber) {
  is_taken = @call(:pass)
  bundle = @group_with(block) else return
  expect is_taken and bundle.goods.all(it => @auction.lots[it.number].stage is :passed)
  @groups.retain(it => it != bundle)
  @passed = bundle
}

fn Model.take_back_pass(edit self) {
  bundle = copy @passed else return
  is_there = bundle.goods.all(good => {
    @auction.lots[good.number].stage is :passed
      and not @unsold_in(it => it == good.number).is_empty()
  })

  expect @call(:resume_group(bundle.leader)) == is_there
  if is_there {
    @bring_back(bundle, none)
    expect @auction.on_block() == bundle.leader
  }
}

fn Model.take_step(edit self, step: Step) {
  match step {
    :join(leader, added) => {
      block = @go_to(leader)
      @join(block, added)
    }
    :sell(number, price, to_absentee) => {
      block = @go_to(number)
      _ = @call(:room_bid(prices[price % prices.size]))
      paddle: Paddle = if to_absentee { 901 } else { 7 }
      match @group_with(block) {
        some(bundle) => @sell_group(bundle, paddle)
        none => @sell_alone(block, paddle)
      }
    }
    :bid(number) => {
      _ = @go_to(number)
      _ = @call(:room_bid(5))
    }
    :start_choice(number) => if @group_with(number) is none {
      for call in [Call.go_to(number), :room_bid(20), :hammer(7)] { _ = @call(call) }
    }
    :break_up(number) => {
      block = @go_to(number)
      _ = @call(:strike_bid)
      is_fair = @group_with(block) is not none and @auction.lots[block].bids.is_empty()
      expect @call(:break_up) == is_fair and @auction.on_block() == block
      if is_fair { @groups.retain(it => it.leader != block) }
    }
    :pass(number) => {
      block = @go_to(number)
      @pass(block)
    }
    :take_back_pass => @take_back_pass()
    :reoffer(number) => _ = @call(:resume(number))
    :reopen_lot(number) => @reopen(number, :whole_lot)
    :reopen_sale(number, which) => {
      sales = @auction.lots[number].charges.map(it => it.sale)
      if not sales.is_empty() { @reopen(number, :sale(sales[which % sales.size])) }
    }
    :move_sale(number, which, to) => {
      charges = copy @auction.lots[number].charges
      if not charges.is_empty() { @move_sale(charges[which % charges.size], paddles[to - 1]) }
    }
    :leave_bid(number) => {
      @auction.leave_bid(number, WrittenBid { paddle: 901, limit: 40 }) catch _ { return }
      expect @group_with(number) is none
    }
    :withdraw_bid(number) => @auction.withdraw_bid(number, 901) catch _ {}
    :correct(number, items, has_reserve) => {
      reserve: Price? = if has_reserve { 11 } else { none }
      listing = Listing {
        ..@auction.lots[number].listing,
        items: List.filled(items, Text("")),
        reserve,
      }

      @auction.relist(number, listing) catch _ { return }
      expect @group_with(number) is none
    }
  }
}

fn Model.check(self) {
  for number, _ in @auction.lots {
    found = @auction.group_of(number).map(whole => Bundle {
      leader: whole.leader,
      goods: whole.goods.map(it => Item { number: it.number, item: it.item }),
    })

    expect found == @group_with(number)
  }

  bills = accounts.settle(@auction).bills
  for sale in @sold {
    lines = bills
      .filter(bill => bill.paddle == sale.paddle)
      .flat_map(bill => bill.lines.filter(line => line.charge.sale == sale.id))
    expect lines.map(it => Item { number: it.number, item: it.charge.item }) == sale.bundle.goods
    expect lines.map(it => it.price()) == sale.shares and sale.shares.sum() == sale.price
  }

  expect bills.sum(bill => bill.lines.count(line => line.charge.group is not none))
    == @sold.sum(sale => sale.shares.size)
}

test "groups are made, sold, moved, passed and taken back as the slow model says" (
  steps: List<Step>,
) {
  var model = new_model()

  // Few short runs would get this far by themselves.
  start: List<Step> = each(
    [],
    [:sell(2, 2, false), :join(4, 2), :sell(2, 5, false)],
    [:leave_bid(2), :sell(2, 2, true), :join(2, 1), :join(2, 3), :pass(2)],
    [:leave_bid(2), :sell(2, 2, true), :join(4, 2)],
  )
  for step in start + steps {
    model.take_step(step)
    model.check()
  }

  expect read_auction(json.encode(model.auction)) == model.auction
}
