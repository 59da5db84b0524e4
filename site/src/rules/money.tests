test "a share is rounded to the nearest cent, and half a cent goes up" {
  expect share(100, 8.875) == 8.88
  expect share(0.05, 10) == 0.01
  expect share(0.04, 10) == 0
  expect share(max_price, 100) == max_price
}

test "a price is divided by weight, and the odd cents go to the first parts, not the nearest" {
  expect divide(40, [50, 25]) == [26.67, 13.33]
  expect divide(40, [25, 50]) == [13.34, 26.66]
  expect divide(110, [50, 50, 10, 10, 10]) == [42.31, 42.31, 8.46, 8.46, 8.46]
  expect divide(0.02, [5, 5, 5]) == [0.01, 0.01, 0]
}

test "the highest price is divided exactly among the highest weights" {
  expect divide(max_price, [max_price, max_price - 0.01, 0.01]) == [5_000_000, 4_999_999.99, 0]
}

test "bids rise by larger steps as they grow, and land on round numbers" {
  bids: List<Price> = [0.5, 19, 20, 42, 95, 100, 240, 250, 1000, 2500, 10_000]
  expect bids.map(bid => spoken(step_above(bid))).join(" ")
    == "$1 $20 $25 $45 $100 $110 $250 $275 $1,050 $2,600 $10,250"
}

test "amounts and rates are written plainly" {
  expect exact(1250) == "$1,250.00" and exact(-0.05) == "−$0.05"
  expect spoken(100) == "$100" and spoken(2.5) == "$2.50"
  expect percent(0) == "0%" and percent(100) == "100%" and percent(6.25) == "6.25%"
}

test "a price is read as people write it" {
  expect read_price("45") == 45 and read_price("45.") == 45 and read_price(".5") == 0.5
  expect read_price(" $1,250.75 ") == 1250.75
}

test "blank text, zero, a sign, a stray comma and too many digits aren't prices" {
  expect read_price(each("", ".", "0", "-5", "1e3", "2,50", "1.005", "1.2.3", "10000000")) is none
}

test "a price reads back as it was written" (price: Price) {
  expect read_price(exact(price)) == price and read_price(spoken(price)) == price
}

test "a comma is only read where a bill would print one" (dollars: u16) {
  digits = each("", "0") + "{dollars}"
  at = each(0..=digits.size)
  typed = "{digits[..at]},{digits[at..]}"
  expect (read_price(typed) is not none) == (typed == Int(dollars).with_commas())
}
