// Moving a sale to the right paddle, from the bill to the board.
import test_tabs { BrowserTab, css, open_tab }
import ../helpers {
  key_in, open_bill, reply, rows, saved_text, set_saved_text, text_of, withdraw_bid,
}

with test_tabs

const planes = "Move lot 1, Box of hand planes and spokeshaves"

fn move(tab: BrowserTab, button: Str, paddle: Str) {
  tab.click(button)
  confirm(tab, paddle)
}

fn confirm(tab: BrowserTab, paddle: Str) {
  tab.type("The right paddle", paddle)
  tab.click("Move the sale")
}

// A bill's or a statement's total, and then what's left to pay or refund if anything was paid.
fn totals(tab: BrowserTab, address: Str) -> Text {
  tab.visit(address)
  text_of(tab, ".total td")
}

test "the planes go to the buyer who's named, and the sale goes on as it was" {
  tab = open_tab("/buyers/12")
  tab.click(planes)
  expect text_of(tab, "dialog li") == "Lot 1, Box of hand planes and spokeshaves $42.50"
  tab.type("The right paddle", "27")
  expect text_of(tab, "output") == "Rosa Alvarez" and text_of(tab, ".total td") == "$49.67"
  tab.click("Move the sale")
  expect tab.is_visible("Moved to paddle 27, Rosa Alvarez.") and tab.count(css("dialog")) == 0
  if each(false, true) { tab.reload() }
  expect rows(tab) == ["Nothing bought."]
  open_bill(tab, "Rosa Alvarez")
  expect text_of(tab, ".total td") == "$49.67"
  tab.click("Keypad")
  expect text_of(tab, ".tag") == "Lot 4" and text_of(tab, ".standing strong") == "$130"
  expect tab.texts(css(".latest li")) == [
    "2 Painted milk cans (A, B) 33 Old Mill Antiques 2 × $30",
    "1 Box of hand planes and spokeshaves 27 Rosa Alvarez $42.50",
  ]
  expect totals(tab, "/sellers/1") == "$34.00"
}

test "either milk can takes the other with it, the tax is worked out afresh, and one Undo is enough" {
  tab = open_tab("/buyers/33")
  tab.click("Move lot 2, Painted milk cans: {each("Red (A)", "Blue (B)")}")
  expect text_of(tab, "dialog li, .together")
    == "Lot 2, Painted milk cans: Red (A) $30.00 | Lot 2, Painted milk cans: Blue (B) $30.00 | "
      + "These went together $60.00"
  confirm(tab, "48")
  open_bill(tab, "Amos Yoder")
  expect text_of(tab, "tfoot td") == "$60.00 | $6.00 | $4.13 | $70.13"
  tab.click("Totals")
  expect tab.has_text(css("main"), "$7.05") and text_of(tab, ".billed strong") == "$119.80"
  tab.click("Undo")
  expect tab.is_visible("Undid moving a sale to paddle 48.") and tab.is_disabled("Undo")
  expect totals(tab, "/buyers/33") == "$66.00" and totals(tab, "/buyers/48") == "$0.00"
}

test "money stays with whoever paid it" {
  tab = open_tab("/buyers/12")
  tab.click("Take $49.67")
  move(tab, planes, "33")
  expect rows(tab, within: "tfoot")[3..]
    == ["Total | $0.00", "Paid | $49.67", "Refund due | $49.67"]
  expect totals(tab, "/buyers/33") == "$112.75"
}

test "another sale from the same lot stays where it is" {
  tab = open_tab("/")
  key_in(tab, "8/ 6+ 12; 3; 5+ 12; 2;")
  open_bill(tab, "Dale Hutchins")
  move(tab, "Move lot 8, Oak folding chairs (E)", "56")
  expect text_of(tab, "tbody td:nth-child(2)")
    == "Box of hand planes and spokeshaves | Oak folding chairs (A) | Oak folding chairs (B) | "
      + "Oak folding chairs (C)"
  expect text_of(tab, ".total td") == "$70.71" and totals(tab, "/buyers/56") == "$11.69"
  expect rows(tab) == ["8 | Oak folding chairs (D) | $5.00", "8 | Oak folding chairs (E) | $5.00"]
}

test "a group's sale moves whole, and R takes it off the new bill" {
  tab = open_tab("/")
  board = open_tab("/board")
  key_in(tab, "10/ 12w 40+ 27;")
  open_bill(tab, "Rosa Alvarez")
  move(tab, "Move lot 12, Schoolhouse clock", "48")
  expect text_of(board, "footer") == "Last sale: lots 10 and 12 to paddle 48 at $40"
  open_bill(tab, "Amos Yoder")
  expect rows(tab) == [
    "10 | Cider press with grinder share of $40.00 for lots 10 and 12, one money | $26.67",
    "12 | Schoolhouse clock share of $40.00 for lots 10 and 12, one money | $13.33",
  ]
  expect text_of(tab, ".total td") == "$46.75"
  tab.click("Keypad")
  key_in(tab, "r")
  expect reply(tab) == "Lots 10 and 12 reopened. $40 is off paddle 48's bill."
  expect text_of(tab, ".particulars") == "Lots 10 and 12"
  expect text_of(tab, ".standing strong") == "$40" and totals(tab, "/buyers/48") == "$0.00"
}

test "R still takes back the pass that came before a move" {
  tab = open_tab("/")
  key_in(tab, "10/ -")
  open_bill(tab, "Dale Hutchins")
  move(tab, planes, "56")
  tab.click("Keypad")
  expect text_of(tab, ".tag") == "Lot 11"
  key_in(tab, "r")
  expect reply(tab) == "Lot 10 is on the block." and totals(tab, "/buyers/56") == "$49.67"
}

test "a move that's refused says why, and neither that nor closing the form changes anything" {
  tab = open_tab("/buyers/12")
  tab.click(planes)
  for (paddle, name, problem) in [
    ("77", "Not registered", "Paddle 77 isn't registered."),
    ("12", "Dale Hutchins", "Paddle 12 already has this sale."),
    ("", "", "Type the right paddle first."),
  ] {
    confirm(tab, paddle)
    expect text_of(tab, "output") == name and text_of(tab, ".alert") == problem
  }

  tab.type("The right paddle", "27")
  expect text_of(tab, ".alert") == ""
  if each(true, false) { tab.click("Close") } else { tab.press("escape") }
  expect tab.count(css("dialog")) == 0 and text_of(tab, ".total td") == "$49.67"
  expect tab.is_disabled("Undo") and saved_text(tab) is none
}

test "only one buyer's bill has the button, and not on paper" {
  tab = open_tab("/buyers/12")
  expect tab.is_visible(planes) and text_of(tab, "tbody button") == "Move"
  tab.set_printing(true)
  expect not tab.is_visible(planes)
  expect text_of(tab, "tbody td") == "1 | Box of hand planes and spokeshaves | $42.50"
  tab.set_printing(false)
  for address in ["/buyers/bills", "/sellers/1"] {
    tab.visit(address)
    expect tab.is_visible("Box of hand planes and spokeshaves") and not tab.is_visible(planes)
  }
}

const anvil = "Move lot 4, Blacksmith's anvil, 140 lb"

test "an absent buyer isn't moved a sale above their limit" {
  tab = open_tab("/")
  key_in(tab, "200+ 27;")
  open_bill(tab, "Rosa Alvarez")
  move(tab, anvil, "901")
  expect text_of(tab, ".alert")
    == "Paddle 901 left a written bid on lot 4. If they bid here, withdraw it first."
  expect totals(tab, "/buyers/901") == "$0.00"
}

test "a written bid's sale is one in the room once it's moved" {
  tab = open_tab("/")
  key_in(tab, "*;")
  withdraw_bid(tab, 4, paddle: 901)
  open_bill(tab, "Edith Crane")
  expect rows(tab) == ["4 | Blacksmith's anvil, 140 lb · written bid | $140.00"]
  move(tab, anvil, "27")
  open_bill(tab, "Rosa Alvarez")
  expect rows(tab) == ["4 | Blacksmith's anvil, 140 lb | $140.00"]
  tab.click("Keypad")
  key_in(tab, "r")
  expect text_of(tab, ".standing") == "The room has it at $140 asking $150"
}

test "a sale that an earlier version moved away from a written bid still opens" {
  tab = open_tab("/")
  key_in(tab, "*;")
  moved = (saved_text(tab) else "").replace(
    `"paddle":901,"price":140.00,"is_absentee":true`,
    `"paddle":27,"price":140.00,"is_absentee":false`,
  )
  set_saved_text(tab, moved)
  tab.visit("/absent")
  expect rows(tab)[0].ends_with("901 Edith Crane | $180.00 | 1 | Sold to another")
  tab.click("Keypad")
  key_in(tab, "r")
  expect text_of(tab, ".prompt strong") == "Bid $150 for paddle 901"
}

test "the form names the written bid that won, though its lot is in a group or a choice" {
  tab = open_tab("/")
  key_in(tab, "5/ *; *" + each("5w", "10+ 12;"))
  open_bill(tab, "Priya Nair")
  move(tab, "Move lot 5, Stoneware crocks: 2 gallon (A)", "27")
  expect text_of(tab, ".alert")
    == "Paddle 903's written bid won this. To move it, withdraw that bid on lot 5 first."
}

test "a written bid's sale isn't moved until that bid is withdrawn, though a lower one stands" {
  weathervane = "Move lot 9, Copper rooster weathervane"
  tab = open_tab("/")
  key_in(tab, "9/ *;")
  open_bill(tab, "Tom Bellweather")
  move(tab, weathervane, "27")
  expect totals(tab, "/buyers/902") == "$379.84"
  move(tab, weathervane, "27")
  expect text_of(tab, ".alert")
    == "Paddle 902's written bid won this. To move it, withdraw that bid on lot 9 first."
  tab.click("Close")
  withdraw_bid(tab, 9, paddle: 902)
  open_bill(tab, "Tom Bellweather")
  move(tab, weathervane, "27")
  open_bill(tab, "Rosa Alvarez")
  expect rows(tab) == ["9 | Copper rooster weathervane | $325.00"]
  expect text_of(tab, ".total td") == "$379.84"
}

test "a withdrawn bid's sale isn't moved while another written bid would have paid as much" {
  quilt = "Move lot 6, Log cabin quilt, about 1890"
  tab = open_tab("/")
  key_in(tab, "6/ *;")
  withdraw_bid(tab, 6, paddle: 902)
  open_bill(tab, "Tom Bellweather")
  move(tab, quilt, "27")
  expect text_of(tab, ".alert")
    == "Paddle 901's written bid on lot 6 would pay this price. To move it, withdraw that bid first."
  tab.click("Close")
  withdraw_bid(tab, 6, paddle: 901)
  open_bill(tab, "Tom Bellweather")
  move(tab, quilt, "27")
  expect totals(tab, "/buyers/27") == "$233.75"
}

test "a move doesn't hold up the hammer, and the room's sale from the same lot still moves" {
  clerk = open_tab("/")
  key_in(clerk, "5/ *;; 20+")
  cashier = open_tab("/buyers/903")
  move(cashier, "Move lot 5, Stoneware crocks: 2 gallon (A)", "27")
  expect text_of(clerk, ".prompt") == "No written bid is due."
  expect text_of(cashier, ".alert").starts_with("Paddle 903's written bid won this.")
  key_in(clerk, "12; 1;")
  expect reply(clerk) == "Lot 5 sold to 12 (Dale Hutchins) for $20."
  cashier.visit("/buyers/12")
  move(cashier, "Move lot 5, Stoneware crocks: 5 gallon (C)", "48")
  expect totals(cashier, "/buyers/48") == "$23.38"
}

test "the clerk and the cashier work at once, and neither loses anything" {
  clerk = open_tab("/")
  cashier = open_tab("/buyers/12")
  cashier.click(planes)
  key_in(clerk, "200+ 12; 8/ 6+ 4")
  confirm(cashier, "27")
  key_in(clerk, "8; 2;")
  expect text_of(clerk, ".latest li small")
    == "48 Amos Yoder | 12 Dale Hutchins | 33 Old Mill Antiques | 27 Rosa Alvarez"
  expect rows(cashier) == ["4 | Blacksmith's anvil, 140 lb | $200.00"]
}

test "a sale isn't moved if another tab has reopened it, moved it, or reused its number" {
  other = open_tab("/")
  key_in(other, "200+ 12;")
  tab = open_tab("/buyers/12")
  tab.click(anvil)
  match each(0..3) {
    0 => key_in(other, "r")
    1 => {
      open_bill(other, "Dale Hutchins")
      move(other, anvil, "48")
    }
    else => {
      other.press("ctrl+z")
      key_in(other, "10/ 50+ 12;")
    }
  }

  before = saved_text(tab)
  confirm(tab, "27")
  expect text_of(tab, ".alert") == "Another tab has changed this sale, so nothing was done."
  expect saved_text(tab) == before
}

test "a sale isn't moved if another tab has moved it, and this one hasn't heard yet" {
  tab = open_tab("/buyers/12")
  move(tab, planes, "48")
  moved = saved_text(tab)
  tab.click("Undo")
  tab.click(planes)
  set_saved_text(tab, moved, is_heard: false)
  confirm(tab, "27")
  expect text_of(tab, ".alert") == "Another tab has changed this sale, so nothing was done."
  expect totals(tab, "/buyers/48") == "$49.67"
}
