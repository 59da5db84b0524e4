import test_tabs { css, open_tab }
import ./helpers { auction_of, key_in, open_auction, open_bill, reply, text_of }
import ./rules/auction { Auction, Buyer, Terms }
import ./rules/money { Usd }

with test_tabs

test "a first visit shows the sample in the middle of a lot, with a written bid due" {
  tab = open_tab("/")
  expect tab.texts(css("h1")) == ["Blacksmith's anvil, 140 lb"]
  expect tab.texts(css(".standing")) == ["The room has it at $130 asking $140"]
  expect tab.texts(css(".ladder li")) == ["for 901 $100", "room $110", "for 901 $120", "room $130"]
  expect tab.texts(css(".prompt strong")) == ["Bid $140 for paddle 901"]
  expect tab.texts(css(".written")) == ["901 Edith Crane to $180 in"]
}

test "README.md's first sale runs as it's shown" {
  tab = open_tab("/")
  for (keys, words) in [
    ("*", "$140 bid for absent paddle 901."),
    ("175+", "$175 bid in the room."),
    ("*", "$180 bid for absent paddle 901."),
    ("+", "$190 bid in the room."),
    ("27;", "Lot 4 sold to 27 (Rosa Alvarez) for $190."),
    ("60+", "$60 bid in the room."),
    ("27;", "27 (Rosa Alvarez) has the choice at $60 each."),
    ("AD;", "2 from lot 5 sold to 27 (Rosa Alvarez) at $60 each, $120 in all."),
  ] {
    key_in(tab, keys)
    expect reply(tab) == words
  }

  open_bill(tab, "Rosa Alvarez")
  expect text_of(tab, "tfoot td") == "$310.00 | $31.00 | $21.31 | $362.31"
}

test "an unknown address leads back to the keypad" {
  tab = open_tab("/nowhere")
  tab.click("Back to the keypad")
  expect tab.is_visible("Blacksmith's anvil, 140 lb")
}

test "random clicking and typing breaks nothing" {
  set_time_limit(120s)
  open_tab("/").run_random_steps(60)
}

// That's over eight hours at two lots a minute. Every lot but the last is sold, for its number.
fn long_day() -> Auction {
  lots = List.filled_by(1000, i => "{i + 1}, Box of sundries, Seller {i % 40}")
  var auction = auction_of(lots.join("\n"))
  for paddle in 1..=300 { auction.register(paddle, Buyer { name: "Buyer {paddle}" }) }
  for number in 1..1000 {
    auction.record(:room_bid(Usd(number)))
    auction.record(:hammer(number % 300 + 1))
  }

  auction
}

test "the thousandth lot is sold like the first" {
  set_time_limit(120s)
  tab = open_auction(long_day())
  key_in(tab, "500+ 7;")
  expect tab.is_visible("That was the last lot")
  tab.click("Totals")
  expect text_of(tab, ".billed strong") == "$500,000.00"
}

test "the largest sale that can be keyed is billed to the cent" {
  tab = open_auction(auction_of("1, Gold bars, Midas, , , 99", terms: Terms {
    premium: 99.999,
    tax: 99.999,
  }))

  key_in(tab, "9999999.99++ 7;; *")
  tab.visit("/buyers/7")
  expect text_of(tab, ".total td") == "$3,959,960,396.14"
}

test "the highest price for a group of the dearest goods is shared to the cent" {
  lots = List.filled_by(6, i => "{i + 1}, Gold bars, Midas, 9999999.99, , 99")
  tab = open_auction(auction_of(lots.join("\n")))
  key_in(tab, "wwwww + 7;;")
  tab.visit("/buyers/7")
  expect text_of(tab, ".total td") == "$9,999,999.99"
  expect text_of(tab, "tbody tr:first-child td:not(.move)")
    == "1 | Gold bars (A) share of $9,999,999.99 for lots 1–6, one money | $16,835.02"
  expect text_of(tab, "tbody tr:last-child .amount") == "$16,835.01"
}

test "on a phone every screen fits, and the keys stay put from lot to lot" {
  set_time_limit(120s)
  tab = open_tab("/")
  tab.resize(360, 740)
  sold_key = tab.bounding_box("Sold")
  for keys in ["5/", "60+ 12;", "6/"] {
    key_in(tab, keys)
    expect tab.bounding_box("Sold") == sold_key
  }

  for address in [
    "/", "/lots", "/absent", "/buyers", "/buyers/12", "/sellers", "/totals", "/board",
  ] {
    tab.visit(address)
    expect not tab.overflows_horizontally(css("html"))
  }
}

test "on a phone, the R key has room to say that it takes back a pass" {
  tab = open_auction(auction_of("1000, Hay, Ned"))
  tab.resize(360, 740)
  key_in(tab, "-")
  caption = css(".key small", text: "passed 1000")
  expect tab.bounding_box(caption).width <= tab.bounding_box("Reopen").width
}

test "on a phone, the With key is clear of the links at the foot" {
  tab = open_tab("/")
  tab.resize(360, 740)
  expect not tab.bounding_box("With").overlaps(tab.bounding_box(css("nav")))
}
