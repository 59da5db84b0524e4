// Random sessions at the keypad, checked against a plain tally of what the clerk was told.
import json
import ./accounts { Line }
import ./auction { Auction, Call, LotNumber, Outcome }
import ./book { Paddle }
import ./keypad { Action, Keypad }
import ./lot { Charge, Win }
import ./money { Usd }
import ./sample
import ./unsold

// These are paddles, lots, counts and prices that mean something in the sample.
const numbers = ["", "", "", "1", "2", "5", "6", "12", "45", "77", "180", "200", "901", "903"]

// The sample's buyers.
const paddles: List<Paddle> = [12, 27, 33, 48, 56, 901, 902, 903]

// Few random presses would sell, group, pass or reopen a lot, so those have steps of their own.
// So does the cashier's move.
type Step =
  | press(number: u8, action: Action)
  | sell(number: u8)
  | pass
  | take_back
  | reopen(number: u8)
  | go_on
  | join(leader: u8, added: u8)
  | withdraw_prompted
  | withdraw_winner(line: u8)
  | move(line: u8, buyer: u8)

// The latest sale or pass that was read back, and its lots. A pass has no charges.
data Latest {
  number: LotNumber,
  lots: List<LotNumber>,
  charges: List<Charge> = [],
  is_taken_back: Bool = false,
}

type Session {
  auction: Auction,
  keypad: Keypad = Keypad(),
  tally: Map<Paddle, Usd> = Map(),
  latest: Latest = Latest { number: 3, lots: [3] },
  interrupted: List<LotNumber> = [],
}

fn Session.press(edit self, digits: Str, action: Action) {
  if not digits.is_empty() { @keypad.add_digit(digits) }
  before = copy @auction
  call = (@keypad.press(action, @auction) catch _ { none }) else return
  outcome = @auction.record(call) catch _ {
    expect @auction == before
    return
  }

  @note(outcome)
  @note_latest(before, outcome)
  @check_block(before, outcome, digits, action)

  // The claim that the hammer isn't refused leaves out a buyer who has all that they asked for.
  for _, lot in @auction.lots {
    holder = lot.standing()?.absentee else continue
    expect lot.unfilled_bids().any(written => written.paddle == holder)
  }
}

fn Session.note(edit self, outcome: Outcome) {
  if outcome is :sold(_, win, count) { @tally.get_or_insert(win.paddle, 0) += win.price * count }
  if outcome is :sold_group(_, win) { @tally.get_or_insert(win.paddle, 0) += win.price }
  if outcome is :reopened(_, charges, _) {
    for charge in charges { @tally[charge.win.paddle] -= charge.win.price }
  }
}

fn Session.note_latest(edit self, before: Auction, outcome: Outcome) {
  if outcome is :passed(number) { @latest = Latest { number, lots: [number] } }
  if outcome is :sold(number, _, count) {
    charges = @auction.lots[number].charges.reversed()[..count]
    @latest = Latest { number, lots: [number], charges }
  }

  if outcome is :sold_group(lots, _) | :passed_group(lots) and before.on_block() is some(number) {
    charges = lots.flat_map(it => @auction.lots[it].charges[before.lots[it].charges.size..].list())
    @latest = Latest { number, lots, charges }
  }

  stands = if @latest.charges.first() is some(it) {
    @auction.lots[@latest.lots[0]].charges.has(it)
  } else {
    @latest.lots.all(it => @auction.lots[it].is_closed())
  }

  if not stands { @latest.is_taken_back = true }
}

// A group counts as one lot, in its leader's place.
fn place_of(auction: Auction, number: LotNumber) -> LotNumber {
  auction.lots[number].leader else number
}

fn Session.open_besides(self, number: LotNumber) -> List<LotNumber> {
  @auction.lot_numbers().filter(
    it => it != number and not @auction.lots[it].is_closed() and place_of(@auction, it) == it
  )
}

// The lot that's due after this one, if that's left or finished with.
fn Session.due_after(self, number: LotNumber) -> LotNumber? {
  open = @open_besides(number)
  @interrupted.last_where(it => open.has(it))
    else open.first_where(it => it > number)
    else open.first()
}

// Follows the interruptions, and checks which lot is on the block and which is coming up.
fn Session.check_block(edit self, before: Auction, outcome: Outcome, digits: Str, action: Action) {
  was_on = before.on_block()
  is_on = @auction.on_block()
  if action is :go_to and not digits.is_empty() { @interrupted = [] }
  if outcome is :reopened(named, ..) | :offered(named) | :broken_up(named) {
    expect is_on == place_of(@auction, named)
    if was_on is some(outgoing) and outgoing != is_on {
      // A reopening can reach the lot on the block through a group.
      is_reached = action is :reopen and before.lots.any((number, lot) => {
        place_of(before, number) == outgoing and lot.charges != @auction.lots[number].charges
      })

      is_returning = action is :reopen and digits.is_empty() and @latest.lots.has(outgoing)
      if not is_reached and not is_returning {
        expect @auction.lots[outgoing] == before.lots[outgoing]
      }

      if action is :reopen and @open_besides(named).has(outgoing) { @interrupted.push(outgoing) }
      if action is :go_to and digits.is_empty() { expect named == @due_after(outgoing) }
    }
  } else if was_on is some(outgoing) {
    expect is_on
      == if @auction.lots[outgoing].is_closed() { @due_after(outgoing) } else { outgoing }
  }

  block = is_on else return
  @interrupted.retain(it => it != block)
  coming = @auction.next_lots(block)
  expect coming.first() == @due_after(block)
  expect coming.sorted() == @open_besides(block)
  due_back = @interrupted.reversed().filter(it => coming.has(it))
  expect coming[..due_back.size] == due_back
}

// Presses R alone, which has to take back the latest sale or pass and nothing else.
fn Session.take_back(edit self) {
  before = copy @auction
  latest = copy @latest
  var needs_number = latest.is_taken_back
  if before.on_block() is some(block) {
    lot = before.lots[block]
    if lot.stage is :choosing(_) { return }
    if lot.standing() is not none or (lot.is_closed() and not latest.lots.has(block)) {
      needs_number = true
    }
  }

  @keypad = Keypad()
  @press("", :reopen)

  // No sale is reopened while another winner is choosing from its lot.
  if needs_number or latest.lots.any(it => before.lots[it].stage is :choosing(_)) {
    expect @auction == before
    return
  }

  expect @auction.on_block() == latest.number and @auction.lots[latest.number].takes_bids()
  for number, lot in before.lots {
    expect @auction.lots[number].charges == lot.charges.filter(it => not latest.charges.has(it))
  }

  if latest.charges.is_empty() {
    expect @auction.lots[latest.number].standing() is none
    expect accounts.settle(@auction) == accounts.settle(before)
  }
}

// What the keypad shows, and what R alone would do.
fn keypad_view(auction: Auction) -> (LotNumber?, List<LotNumber>, List<Int>, Call?) {
  block = auction.on_block()
  taking_back: Call? = Keypad().meaning(:reopen, auction) catch _ { none }
  (block, auction.next_lots(block else 0), auction.sales().map(((_, sale)) => sale.id), taking_back)
}

// Moves the sale that a line is from. Nothing else may change, apart from the two bills.
fn Session.move(edit self, line: Line, paddle: Paddle) {
  before = copy @auction
  lines = accounts.sold_lines(before).filter(it => it.charge.sale == line.charge.sale)
  is_fair = paddle != line.paddle() and lines.all(it => {
    lot = before.lots[it.number]
    is_in_way = lot.has_written_bid(line.paddle())
      or lot.unfilled_bids().any(written => written.limit >= it.price())
    not lot.has_written_bid(paddle) and not (it.charge.win.is_absentee and is_in_way)
  })

  @auction.move_sale(line.charge.sale, paddle) catch _ {
    expect not is_fair and @auction == before
    return
  }

  expect is_fair and keypad_view(@auction) == keypad_view(before)
  expect @auction.lots.all((number, lot) => lot.bids == before.lots[number].bids)
  expect @auction.lots.all((number, lot) => lot.prompt() == before.lots[number].prompt())
  expect accounts.settle(@auction).statements.map(it => it.proceeds())
    == accounts.settle(before).statements.map(it => it.proceeds())
  for moved in lines {
    @tally[line.paddle()] -= moved.price()
    @tally.get_or_insert(paddle, 0) += moved.price()
    if @latest.charges.find(moved.charge) is some(at) {
      @latest.charges[at].win = Win { paddle, price: moved.price(), is_absentee: false }
    }
  }
}

fn Session.take_step(edit self, step: Step) {
  match step {
    :press(number, action) => @press(numbers[number % numbers.size], action)
    :sell(number) => {
      @press(numbers[number % numbers.size], :bid)
      @press("", :book)
      for digits in ["", "27", "2"] { @press(digits, :sold) }
    }
    :pass => @press("", :pass)
    :take_back => @take_back()
    :reopen(number) => @press("{number % 12 + 1}", :reopen)
    :go_on => @press("", :go_to)
    :join(leader, added) => {
      if leader % 2 == 0 { @press("{leader / 2 % 12 + 1}", :go_to) }
      @press("{added % 12 + 1}", :join)
    }
    :withdraw_prompted => {
      number = @auction.on_block() else return
      due = @auction.lots[number].prompt() else return
      @auction.withdraw_bid(number, due.written.paddle)
    }
    :withdraw_winner(line) => {
      lines = accounts.sold_lines(@auction).filter(it => it.charge.win.is_absentee)
      if lines.is_empty() { return }
      won = lines[line % lines.size]
      @auction.withdraw_bid(won.number, won.paddle()) catch :lot(:choice_pending) {}
    }
    :move(line, buyer) => {
      lines = accounts.sold_lines(@auction)
      if not lines.is_empty() {
        @move(lines[line % lines.size], paddles[buyer % paddles.size])
      }
    }
  }
}

test "after any keys, the bills are what was read back to the clerk" (steps: List<Step>) {
  var session = Session { auction: sample.auction_in_progress() }
  session.tally[12] = 42.5
  session.tally[33] = 60

  // Few short runs would withdraw a bid that has won. These sell lots 4, 5 and 6 to the book.
  start: List<Step> = each([], [:sell(0), :sell(0), :go_on, :sell(0), :withdraw_winner(3)])
  for step in start + steps { session.take_step(step) }

  bills = accounts.settle(session.auction).bills
  for bill in bills {
    expect bill.hammer == (session.tally.get(bill.paddle) else 0)
  }

  expect bills.sum(bill => bill.lines.size) + unsold.goods(session.auction).size == 26
  expect json.try_decode<Auction>(json.encode(session.auction)) == session.auction
}
