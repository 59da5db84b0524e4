fn limits(amounts: [Price]) -> List<WrittenBid> {
  List.filled_by(amounts.size, i => WrittenBid { paddle: 901 + i, limit: amounts[i] })
}

// Describes the prompt on a lot that opens at $10.
fn call(book: [WrittenBid], standing: Bid?, reserve: Price? = none) -> Text {
  due = prompt(book, standing, 10, reserve) else return "silent"
  "{due.written.paddle} bids {due.amount}"
}

test "an empty book is silent" { expect call([], none) == "silent" }

test "a lone written bid opens low, and stays one step ahead of the room" {
  book = limits([100])
  expect call(book, none) == "901 bids 10.00"
  expect call(book, Bid { amount: 10, absentee: 901 }) == "silent"
  expect call(book, Bid { amount: 40 }) == "901 bids 45.00"
}

test "a limit between two steps is bid in full, and never passed" {
  book = limits([42])
  expect call(book, Bid { amount: 40 }) == "901 bids 42.00"
  expect call(book, Bid { amount: 42 }) == "901 bids 42.00"
  expect call(book, Bid { amount: 42.01 }) == "silent"
}

test "a limit below the opening bid is offered as it is" {
  expect call(limits([7]), none) == "901 bids 7.00"
}

test "the highest limit bids one step over the next highest" {
  expect call(limits([60, 100, 80]), none) == "902 bids 85.00"
  expect call(limits([80, 82]), none) == "902 bids 82.00"
}

test "equal limits go to the earlier instruction, at that limit" {
  expect call(limits([50, 80, 80]), none) == "902 bids 80.00"
  expect call(limits([50, 80, 80]), Bid { amount: 80, absentee: 902 }) == "silent"
}

test "a rival that comes in during the bidding makes the highest limit raise" {
  expect call(limits([100, 60]), Bid { amount: 20, absentee: 901 }) == "901 bids 65.00"
}

test "a written bid jumps to the reserve only if it can meet it" {
  expect call(limits([100]), none, reserve: 75) == "901 bids 75.00"
  expect call(limits([70]), none, reserve: 75) == "901 bids 10.00"
}
