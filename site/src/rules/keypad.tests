import json
import ./auction { Buyer, Seller, read_auction }
import ./book { WrittenBid }
import ./lot { Listing }
import ./money { Usd, step_above }

// Lot 2 is a choice of four, on which paddle 901 has left $30 each for two.
fn small_auction() -> Auction {
  var auction = Auction()
  seller = auction.put_seller(Seller { name: "Hale", commission: 20 })
  for paddle in [7, 8, 901] { auction.register(paddle, Buyer { name: "Buyer {paddle}" }) }
  auction.add_lot(1, Listing { title: "Anvil", seller, opening: 10 })
  auction.add_lot(2, Listing { title: "Crocks", seller, opening: 10, items: ["", "", "", ""] })
  auction.add_lot(3, Listing { title: "Churn", seller, opening: 10 })
  auction.leave_bid(2, WrittenBid { paddle: 901, limit: 30, quantity: 2 })
  auction
}

table action_for(sign: Char) -> Action? {
  '+'  => :bid
  '*'  => :book
  '='  => :sold
  '-'  => :pass
  '/'  => :go_to
  'R'  => :reopen
  else => none
}

// Keys a script, in which "=" is Enter and a small letter picks an item, and lists what's charged.
fn charged_after(script: Str) -> Text {
  var auction = small_auction(), keypad = Keypad()
  for sign in script.chars {
    if sign is '0'..='9' | '.' { keypad.add_digit("{sign}") }
    if sign is 'a'..='d' { keypad.toggle(Int(sign) - Int('a')) }
    if action_for(sign) is some(action) and keypad.press(action, auction) is some(call) {
      auction.record(call)
    }
  }

  auction.sales()
    .map(((number, sale)) => "{number}{sale.letters()} to {sale.win.paddle} at {sale.win.price}")
    .join("; ")
}

test "a sale is a price and a paddle, and a bare bid key takes the next step" {
  expect charged_after("42.5+ 7=") == "1A to 7 at 42.50"
  expect charged_after("20+++ 7=") == "1A to 7 at 30.00"
  expect charged_after("20+ =") fails :key(:paddle_needed)
  expect charged_after("0+") fails :key(:not_a_price)
}

test "a choice is made by letters, by a count, or by taking all" {
  expect charged_after("2/ 40+ 7= dbaa=") == "2B, D to 7 at 40.00"
  expect charged_after("2/ 40+ 7= b= 35+ 8= 2=") == "2B to 7 at 40.00; 2A, C to 8 at 35.00"
  expect charged_after("2/ 40+ 7= *") == "2A, B, C, D to 7 at 40.00"
}

test "a slip in a choice takes nothing" {
  expect charged_after("2/ 40+ 7==") fails :choice(:nothing_chosen)
  expect charged_after("2/ 40+ 7= 8=") fails :choice(:too_many(4))
  expect charged_after("2/ 40+ 7= 2*") fails :key(:stray_number)
  expect charged_after("2/ 40+ 7= - 8= 1=") == "2A to 8 at 40.00"
}

test "an absent winner needs no paddle, and gets as many as they asked for" {
  expect charged_after("2/ *==") == "2A, B to 901 at 10.00"
  expect charged_after("2/ *= cd=") == "2C, D to 901 at 10.00"
  expect charged_after("2/ *= bcd=") fails :choice(:too_many(2))
}

test "a likely slip needs a second press, and any other key drops it" {
  expect charged_after("20+ 77=") == ""
  expect charged_after("20+ 77==") == "1A to 77 at 20.00"
  expect charged_after("20+ 77= 7=") == "1A to 7 at 20.00"
  expect charged_after("20+ 2530+ 7=") == "1A to 7 at 20.00"
  expect charged_after("2530++ 7=") == "1A to 7 at 2530.00"
  expect charged_after("20+ - 7=") == "1A to 7 at 20.00"
  expect charged_after("20-") fails :key(:stray_number)
}

test "the reopen key takes back one sale, however often it's pressed" {
  expect charged_after("20+ 7= R 8=") == "1A to 8 at 20.00"
  expect charged_after("20+ 7= 3/ 15+ 8= R") == "1A to 7 at 20.00"
  expect charged_after("20+ 7= 3/ 15+ 8= RR") fails :key(:lot_needed)
  expect charged_after("R") fails :lot(:nothing_sold)
}

test "the reopen key needs a number once the clerk has gone back to an earlier lot" {
  expect charged_after("20+ 7= 3/ 15+ 8= 1/ R") fails :key(:lot_needed)
  expect charged_after("20+ 7= 3/ 15+ 8= 3/ R") == "1A to 7 at 20.00"
}

test "reopening a whole lot asks first if it has had several sales" {
  sales = "2/ 40+ 7= a= 35+ 8= b="
  expect charged_after("{sales} 2R") == "2A to 7 at 40.00; 2B to 8 at 35.00"
  expect charged_after("{sales} 2RR") == ""
}

test "the reopen key takes back a pass, though nothing is sold or the last sale was reopened" {
  expect charged_after("- R 20+ 7=") == "1A to 7 at 20.00"
  expect charged_after("20+ 7= R -- R 15+ 8=") == "1A to 8 at 15.00"
  expect charged_after("- 3/ 15+ 8= R") == ""
}

test "after a pass, the reopen key needs a number if there's a bid or another closed lot" {
  expect charged_after("20+ 7= 3/ - 40+ R") fails :key(:lot_needed)
  expect charged_after("20+ 7= 3/ - 1/ R") fails :key(:lot_needed)
  expect charged_after("20+ 7= 3/ - 3/ R 15+ 8=") == "1A to 7 at 20.00; 3A to 8 at 15.00"
}

test "the reopen key needs a number once the latest pass isn't there to take back" {
  var auction = small_auction()
  calls: List<Call> = [:go_to(2), :room_bid(40), :hammer(7), :choice([0]), :pass]
  for call in calls { auction.record(call) }
  expect Keypad().meaning(:reopen, auction) == :resume(2)
  match each("offered again", "cut to what's sold", "removed", "listed anew") {
    "offered again" => auction.record(:resume(2))
    "cut to what's sold" => auction.relist(2, Listing { title: "Crock", seller: 1, opening: 10 })
    fate => {
      auction.record(:pass)
      auction.remove_lot(3)
      if fate == "listed anew" {
        auction.add_lot(3, Listing { title: "Vise", seller: 1, opening: 5 })
      }
    }
  }

  expect Keypad().meaning(:reopen, auction) fails :key(:lot_needed)
}

// The page wrote this before it kept whether a sale or a pass came last. Lot 1 was sold, and then
// lot 2 was passed.
const save_before_latest_was_kept: Str = embed "save_before_latest_was_kept.json"

test "a save that doesn't say what came last opens, and R needs a number until a sale or pass" {
  var auction = read_auction(save_before_latest_was_kept) else panic("it wasn't read")
  expect auction.on_block() == 3 and auction.lots[1].hammer_total() == 20
  expect Keypad().meaning(:reopen, auction) fails :key(:lot_needed)
  for call in [Call.room_bid(15), :hammer(7)] { auction.record(call) }
  expect Keypad().meaning(:reopen, auction) == :reopen(3, :sale(2))
}

// The page wrote this before it had groups. Paddle 901 has two crocks, and lot 3 was passed last.
const save_before_groups: Str = embed "save_before_groups.json"

test "a save from before groups opens, and its lots can be grouped" {
  var auction = read_auction(save_before_groups) else panic("it wasn't read")
  expect auction.sales().size == 2 and Keypad().meaning(:reopen, auction) == :resume(3)
  auction.record(:join(3))
  expect auction.group_of(3)?.numbers == [2, 3]
}

// The page wrote this just after lots 2 and 3 were passed as a group.
const save_with_passed_group: Str = embed "save_with_passed_group.json"

test "a save with a passed group is written back as it was read, and R restores the group" {
  var auction = read_auction(save_with_passed_group) else panic("it wasn't read")
  expect json.encode(auction) == save_with_passed_group.trim()
  auction.record(Keypad().meaning(:reopen, auction))
  expect auction.group_of(3)?.numbers == [2, 3]
}

// Whether the bid key asks about this number, on a lot that opens at $10.
fn asks_about(digits: Str, standing: Price?) -> Bool {
  var auction = small_auction(), keypad = Keypad()
  if standing is some(amount) { auction.record(:room_bid(amount)) }
  keypad.add_digit(digits)
  keypad.press(:bid, auction) is none
}

test "whatever bid stands, the next two are never taken as one" {
  for dollars in 1..=950 {
    standing: Price = Usd(dollars)
    next = step_above(standing)
    expect asks_about("{next.units / 100}{step_above(next).units / 100}", standing)
  }
}

test "a bid needs a second press from ten times what's asked, and a first bid only from $1,000" {
  standing: Price = each(0.25, 8, 42.5, 95, 1500)
  least = step_above(standing) * 10
  expect asks_about("{least}", standing) and not asks_about("{least - 0.01}", standing)
  expect asks_about("1000", none) and not asks_about("999.99", none)
}

test "the reopen key leaves a sale while a later winner of its lot is still choosing" {
  expect charged_after("2/ 40+ 7= a= 35+ 8= / R") fails :lot(:choice_pending)
}
