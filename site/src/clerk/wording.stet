// What the keypad says: on its keys, when it asks, and when it reads a call back.
import ../rules/auction { Auction, Call, LotNumber, Outcome }
import ../rules/keypad { Doubt }
import ../rules/lot { Charge, Win }
import ../rules/money { spoken }

const shortest_range = 5

// Writes "lot 8", "lots 3, 10 and 11" or "lots 3 and 20–45", from numbers that are in order.
pub fn lots_named(numbers: [LotNumber]) -> Text {
  if numbers is [only] { return "lot {only}" }
  var parts = List<Text>(), start = 0
  for i, number in numbers {
    if numbers.get(i + 1) == Int(number) + 1 { continue }
    run = numbers[start..i + 1]
    start = i + 1
    if run.size < shortest_range {
      parts.append(run.map(it => "{it}"))
    } else {
      parts.push("{run[0]}–{number}")
    }
  }

  last = parts.pop() else panic("a group has a lot")
  if parts.is_empty() { "lots {last}" } else { "lots {parts.join(", ")} and {last}" }
}

expect lots_named([1, 2, 3, 4, 6]) == "lots 1, 2, 3, 4 and 6"
expect lots_named([3, 5, 6, 7, 8, 9, 12]) == "lots 3, 5–9 and 12"
expect lots_named([9995, 9996, 9997, 9998, 9999]) == "lots 9995–9999"

// The same, to begin a sentence.
pub fn lots_heading(numbers: [LotNumber]) -> Text { "L" + lots_named(numbers)[1..] }

// The few words under a key's name that say what it would do now.
pub fn caption(call: Call) -> Text {
  match call {
    :room_bid(amount) | :book_bid(amount) => spoken(amount)
    :hammer(paddle) => "to {paddle}"
    :choice(items) => items.size.with_noun("item", "items")
    :go_to(number) | :go_on(number) | :resume(number) | :reopen(number, _) => "lot {number}"
    :join(added) => "lot {added}"
    :resume_group(leader) => "passed {leader}"
    :pass | :strike_bid | :break_up => ""
  }
}

// What Undo and Redo call it.
pub fn name(call: Call) -> Text {
  match call {
    :room_bid(amount) | :book_bid(amount) => "the {spoken(amount)} bid"
    :strike_bid => "striking out a bid"
    :hammer(paddle) => "the sale to paddle {paddle}"
    :choice(_) => "the choice of {caption(call)}"
    :pass => "the pass"
    :resume(number) => "offering lot {number} again"
    :go_to(number) | :go_on(number) => "the move to lot {number}"
    :reopen(number, _) => "reopening lot {number}"
    :join(added) => "putting lot {added} in a group"
    :break_up => "breaking up the group"
    :resume_group(_) => "offering the group again"
  }
}

pub fn question(doubt: Doubt) -> Text {
  match doubt {
    :unknown_paddle(paddle) =>
      "Paddle {paddle} isn't registered. Press Sold again to sell to it anyway."
    :big_jump(amount) => "{spoken(amount)} is a big jump. Press Bid again if it's right."
    :live_bid => "Someone would buy this. Press Pass again to leave it unsold."
    :several_sales(number) =>
      "Lot {number} had several sales. Press Reopen again to take them all off."
  }
}

pub fn read_back(outcome: Outcome, auction: Auction) -> Text {
  match outcome {
    :bid_taken(bid) => match bid.absentee {
      some(paddle) => "{spoken(bid.amount)} bid for absent paddle {paddle}."
      none => "{spoken(bid.amount)} bid in the room."
    }
    :bid_struck => "The last bid is struck out."
    :choosing(win) => "{winner(win, auction)} has the choice at {spoken(win.price)} each."
    :sold(number, win, 1) => "Lot {number} sold to {winner(win, auction)} for {spoken(win.price)}."
    :sold(number, win, count) => {
      prices = "{spoken(win.price)} each, {spoken(win.price * count)} in all"
      "{count} from lot {number} sold to {winner(win, auction)} at {prices}."
    }
    :sold_group(numbers, win) =>
      "Sold to {winner(win, auction)} at {spoken(win.price)} for one money: {lots_named(numbers)}."
    :passed(number) => "Lot {number} passed."
    :passed_group(numbers) => "{lots_heading(numbers)} passed."
    :offered(number) => match auction.group_of(number) {
      some(group) => "On the block for one money: {lots_named(group.numbers)}."
      none => "Lot {number} is on the block."
    }
    :reopened(number, charges, has_parted) => {
      parting = if has_parted { " The group is broken up." } else { "" }
      lots = lots_heading(auction.group_of(number)?.numbers else [number])
      "{lots} reopened. {taken_off(charges)}{parting}"
    }
    :broken_up(leader) => "The group is broken up. Lot {leader} is on the block."
  }
}

fn winner(win: Win, auction: Auction) -> Text { "{win.paddle} ({auction.buyer_name(win.paddle)})" }

fn taken_off(charges: [Charge]) -> Text {
  charges
    .group_by(charge => charge.win.paddle)
    .map(
      (
        paddle,
        own,
      ) => "{spoken(own.sum(charge => charge.win.price))} is off paddle {paddle}'s bill."
    )
    .join(" ")
}
