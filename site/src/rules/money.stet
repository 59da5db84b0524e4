// Amounts of money, percentages of them, and the steps by which bids rise.

pub type Usd = Decimal(2)
pub type Percent = Decimal(3)

// What one item can be bid or sold for. The keypad has room for seven digits of dollars.
pub type Price = Usd where 0 < it <= max_price, "Enter an amount from $0.01 to $9,999,999.99."
pub type Rate = Percent where 0 <= it <= 100, "Enter a percentage from 0 to 100."

pub const max_price: Usd = 9_999_999.99

// Returns a percentage of an amount, to the nearest cent. Half a cent rounds up.
pub fn share(amount: Usd, rate: Rate) -> Usd {
  claim if amount >= 0 { 0 <= result <= amount }
  claim if amount >= 0 {
    -50_000 < result.units * 100_000 - amount.units * rate.units <= 50_000
  }

  Usd.units((amount.units * rate.units + 50_000) / 100_000)
}

// Divides a price in proportion to the weights. Each part is rounded down to the cent, and the odd
// cents go one each to the first parts.
pub fn divide(price: Price, weights: [Price]) -> List<Usd> {
  require not weights.is_empty()
  claim result.size == weights.size and result.sum() == price
  claim every i, part in result {
    odd_cents = price.units - weights.sum(it => price.units * it.units / weights.sum().units)
    part.units
      == price.units * weights[i].units / weights.sum().units + if i < odd_cents { 1 } else { 0 }
  }

  // A price that covers all the weights leaves no part short of its own.
  claim if price >= weights.sum() {
    every i, part in result { part >= weights[i] }
  }

  whole = weights.sum().units
  rounded = weights.map(weight => price.units * weight.units / whole)
  odd = price.units - rounded.sum()

  // Rounding loses less than a cent from each part, so none is due a second odd cent.
  prove 0 <= odd <= weights.size
  var parts = List<Usd>()
  for i, cents in rounded {
    invariant parts.size == i and parts.sum().units == rounded[..i].sum() + min(i, odd)

    parts.push(Usd.units(if i < odd { cents + 1 } else { cents }))
  }

  parts
}

table step(whole_dollars: Int) -> Usd {
  0..=19      => 1
  20..=99     => 5
  100..=249   => 10
  250..=999   => 25
  1000..=2499 => 50
  2500..=9999 => 100
  else        => 250
}

// Returns the bid that an auctioneer would ask for next. An odd amount goes up to a round one, so
// $42 is followed by $45.
pub fn step_above(bid: Price) -> Price {
  claim result > bid or result == bid == max_price

  size = step(bid.units / 100)
  min(bid - bid % size + size, max_price)
}

// Writes an amount as a bill does, such as "$1,250.00".
pub fn exact(amount: Usd) -> Text {
  cents = amount.units.abs()
  sign = if amount < 0 { "−" } else { "" }
  "{sign}${(cents / 100).with_commas()}.{(cents % 100).zero_pad(2)}"
}

// Writes an amount as it's called, such as "$1,250" or "$2.50".
pub fn spoken(amount: Usd) -> Text {
  text = exact(amount)
  text.strip_suffix(".00") else text
}

pub fn percent(rate: Rate) -> Text {
  var digits = "{rate}"
  while digits.ends_with("0") { digits.truncate(digits.size - 1) }
  "{digits.strip_suffix(".") else digits}%"
}

// Reads a price as someone would write it, such as "45", "2.5" or "$1,250.00".
pub fn read_price(text: Str) -> Price? {
  number = text.trim().strip_prefix("$") else text.trim()
  if not number.bytes.all(byte => byte is '0'..='9' | '.' | ',') { return none }

  // A comma has to mark thousands, so that "2,50" isn't taken for $250.
  (dollars, cents) = number.cut('.')
  digits = dollars.replace(",", "")
  if dollars.has(',') and (try digits.to_int()).with_commas() != dollars { return none }
  Price.of(try Usd.read("{digits}.{cents else ""}"))
}
