// Several things for one money, from the keys to the paper.
import test_tabs { BrowserTab, css, open_tab }
import ../helpers {
  click_through, key_in, leave_bid, reply, rows, saved_text, set_saved_text, text_of, withdraw_bid,
}

with test_tabs

test "the W key says beforehand which lot it adds, on the keyboard and on the screen" {
  (keys, caption, read_back) = each(
    ("10/", "lot 11", "lots 10 and 11"),
    ("10/ 3", "lot 3", "lots 3 and 10"),
    ("10/ w", "lot 12", "lots 10, 11 and 12"),
    ("8/ 8", "the rest of lot 8", "lot 8"),
  )
  tab = open_tab("/")
  key_in(tab, keys)
  expect text_of(tab, ".key[data-does=join] small") == caption
  if each(true, false) { tab.click("With") } else { key_in(tab, "W") }
  expect reply(tab) == "On the block for one money: {read_back}."
}

test "a W that's refused says why, and changes nothing" {
  (keys, why) = each(
    ("10/ 6", "Lot 6 has a written bid that still wants an item."),
    ("10/ 1", "Lot 1 has nothing left."),
    ("10/ 10", "Lot 10 has just one item left, so it needs another lot to go with it."),
    ("10/ 60+ 12", "Lot 10 has a bid standing."),
    ("10/ 12w 12", "Lot 12 is already in a group."),
    ("10/ 12w 11/ 10", "Lot 10 is already in a group."),
    ("10/ 4", "Lot 4 has a bid standing."),
    ("9/", "Lot 9 has a written bid that still wants an item."),
    ("1/ 10", "Lot 1 has nothing left."),
    ("3/ 10", "Lot 3 was passed, so it can't lead a group. Offer it again first."),
    ("8/ 6+ 12;", "Lot 8 has a winner who's still choosing."),
    ("8/ 6+ 12; 10/ 8", "Lot 8 has a winner who's still choosing."),
    ("10/ 13", "There's no lot 13."),
  )
  tab = open_tab("/")
  key_in(tab, keys)
  before = saved_text(tab)
  expect text_of(tab, ".key[data-does=join] small") == ""
  key_in(tab, "w")
  expect reply(tab) == why and saved_text(tab) == before
}

test "a group asks its highest opening, and Del strikes its bid before it breaks it up" {
  tab = open_tab("/")
  key_in(tab, "12/ 3w +")
  expect reply(tab) == "$50 bid in the room."
  tab.press("delete")
  expect reply(tab) == "The last bid is struck out."
  tab.click("Break up group")
  expect reply(tab) == "The group is broken up. Lot 12 is on the block."
  key_in(tab, "3/")
  expect text_of(tab, ".standing") == "No bid yet. Asking $50"
}

test "a group's lots can't be corrected, removed or given a written bid" {
  tab = open_tab("/")
  key_in(tab, "10/ 12w")
  before = saved_text(tab)
  number = each(10, 12)
  match each("Save", "Remove", "Leave a bid") {
    "Leave a bid" => leave_bid(tab, number, paddle: 901, limit: 60)
    button => click_through(tab, "Lots > Edit lot {number} > {button}")
  }

  expect tab.is_visible("That lot is in a group. Break the group up first.")
  expect saved_text(tab) == before
}

test "reopening an earlier sale from one of its lots breaks a group up, and drops its bid" {
  tab = open_tab("/")
  key_in(tab, "8/ 6+ 12; 3; 10/ 8w 70+ 8r")
  expect reply(tab) == "Lot 8 reopened. $18 is off paddle 12's bill. The group is broken up."
  expect text_of(tab, ".standing") == "The room has it at $6 asking $7 each"
  key_in(tab, "--")
  expect text_of(tab, ".tag") == "Lot 10" and text_of(tab, ".standing") == "No bid yet. Asking $50"
}

test "the block shows what's left of each of a group's lots" {
  tab = open_tab("/")
  key_in(tab, "8/ 6+ 12; 3; 11/ 20+ 27; b; 10/ w 8w")
  expect text_of(tab, "h1") == "8 items for one money"
  expect text_of(tab, ".particulars") == "Lots 8, 10 and 11"
  expect text_of(tab, ".standing") == "No bid yet. Asking $50 for all"
  expect tab.texts(css(".goods li")) == [
    "8 Oak folding chairs (D, E, F, G, H)",
    "10 Cider press with grinder",
    "11 Barn lanterns: Red globe (A), Tin (C)",
  ]
}

test "a group is interrupted as one lot, and going to any of its lots brings it up" {
  tab = open_tab("/")
  key_in(tab, "10/ 12w 30+ 1r")
  expect text_of(tab, ".coming .lot-number") == "10 | 11 | 4 | 5"
  expect text_of(tab, ".coming h2 small") == "8 lots to go"
  expect tab.texts(css(".coming li"))[0]
    == "10 Cider press with grinder + Schoolhouse clock Lots 10 and 12, for one money"
  for keys in ["45+ 56;", "11/ 12/"] {
    key_in(tab, keys)
    expect text_of(tab, ".tag") == "Lot 10" and text_of(tab, ".particulars") == "Lots 10 and 12"
    expect text_of(tab, ".standing") == "The room has it at $30 asking $35 for all"
  }
}

test "a group's first bid is measured against its highest opening" {
  tab = open_tab("/")
  key_in(tab, "12/ 7w 10000+")
  expect reply(tab) == "$10,000 is a big jump. Press Bid again if it's right."
  key_in(tab, "9999+")
  expect reply(tab) == "$9,999 bid in the room."
}

// The lines of a bill or a statement, each as its lot and its price.
fn charged(tab: BrowserTab, address: Str) -> Text {
  tab.visit(address)
  rows(tab).map(row => "{row.cut(' ').0} {row.cut_last(' ').1 else ""}").join(", ")
}

test "a group's price is shared between its sellers, and each line says of what" {
  tab = open_tab("/")
  key_in(tab, "10/ 12w")
  expect text_of(tab, ".standing strong") == "$50"
  key_in(tab, "40+ 27;")
  expect reply(tab) == "Sold to 27 (Rosa Alvarez) at $40 for one money: lots 10 and 12."
  expect text_of(tab, ".tag") == "Lot 11" and tab.count(css(".latest li")) == 3
  expect tab.texts(css(".latest li"))[0]
    == "10 Lots 10 and 12 for one money: Cider press with grinder + Schoolhouse clock "
      + "27 Rosa Alvarez $40"
  press = "10 | Cider press with grinder share of $40.00 for lots 10 and 12, one money | $26.67"
  clock = "12 | Schoolhouse clock share of $40.00 for lots 10 and 12, one money | $13.33"
  tab.visit("/buyers/27")
  expect rows(tab) == [press, clock] and text_of(tab, ".total td") == "$46.75"
  tab.visit("/sellers/1")
  expect rows(tab)[1..] == [press] and text_of(tab, ".total td") == "$55.34"
  tab.visit("/sellers/3")
  expect rows(tab) == [clock] and text_of(tab, ".total td") == "$11.66"
  tab.visit("/board")
  expect text_of(tab, "footer") == "Last sale: lots 10 and 12 to paddle 27 at $40"
}

test "the odd cents go by lot number, and a passed lot that's sold leaves the unsold goods" {
  tab = open_tab("/")
  key_in(tab, "10/ w 3w 100+ 56;")
  expect text_of(tab, ".tag") == "Lot 12"
  expect charged(tab, "/buyers/56") == "3 $38.47, 10 $38.46, 11 $7.69, 11 $7.69, 11 $7.69"
  tab.visit("/sellers/3")
  expect not text_of(tab, ".returns").contains("organ")
}

test "a reserve on one item makes a reserve of all the weights" {
  tab = open_tab("/")
  key_in(tab, "7/ 12w 1800+ 27;")
  expect reply(tab) == "Not sold. The reserve is $1,825."
  key_in(tab, "1900+ 27;")
  expect charged(tab, "/buyers/27") == "7 $1,873.98, 12 $26.02"
}

test "a price has to leave every item a cent, which may be an odd one" {
  tab = open_tab("/")
  key_in(tab, "8/ 8w .07+ 27;")
  expect reply(tab) == "Not sold. That price would leave an item with nothing."
  key_in(tab, "12/ 10w .02+ 27;")
  expect reply(tab) == "Not sold. That price would leave an item with nothing."
  tab.press("delete")
  tab.press("delete")
  key_in(tab, "11/ 20+ 12; 2; 11/ 12w .02+ 27;")
  expect charged(tab, "/buyers/27") == "11 $0.01, 12 $0.01"
}

test "a paddle whose written bid is filled has to withdraw it to buy the rest" {
  tab = open_tab("/")
  key_in(tab, "5/ *; * " + each("5w", "10/ 5w") + " 30+ 903;")
  expect reply(tab).starts_with("Not sold. Paddle 903 left a written bid.")
  withdraw_bid(tab, 5, paddle: 903)
  tab.click("Keypad")
  key_in(tab, "903;")
  expect reply(tab).starts_with("Sold to 903 (Priya Nair) at $30 for one money")
}

test "the rest of a choice is sold with no choosing" {
  tab = open_tab("/")
  key_in(tab, "5/ *; * 5w 30+ 903; 27;")
  expect text_of(tab, ".latest h2 small") == "$172.50 so far" and text_of(tab, ".tag") == "Lot 6"
  expect tab.texts(css(".latest li"))[0]
    == "5 Lot 5 for one money: Stoneware crocks 27 Rosa Alvarez $30"
  expect charged(tab, "/buyers/27") == "5 $10.00, 5 $10.00, 5 $10.00"
}

test "after a reload, reopening any of its lots brings the whole group back with its bid" {
  set_time_limit(120s)
  tab = open_tab("/")
  key_in(tab, "10/ w 3w 100+ 56;")
  tab.reload()
  match each("11r", "3r", "r", "11/ r", "button") {
    "button" => tab.click("Reopen lot 10")
    keys => key_in(tab, keys)
  }

  expect reply(tab) == "Lots 3, 10 and 11 reopened. $100 is off paddle 56's bill."
  expect text_of(tab, ".tag") == "Lot 10" and text_of(tab, "h1") == "5 items for one money"
  expect text_of(tab, ".standing") == "The room has it at $100 asking $110 for all"
  key_in(tab, "110+ 48;")
  expect text_of(tab, ".latest h2 small") == "$212.50 so far"
  expect charged(tab, "/buyers/48") == "3 $42.31, 10 $42.31, 11 $8.46, 11 $8.46, 11 $8.46"
  tab.visit("/buyers/56")
  expect rows(tab) == ["Nothing bought."]
}

test "reopening a group's sale leaves the other sales of its lot" {
  tab = open_tab("/")
  key_in(tab, "8/ 6+ 12; 3; 8w 12+ 48;")
  expect charged(tab, "/buyers/48") == "8 $2.40, 8 $2.40, 8 $2.40, 8 $2.40, 8 $2.40"
  tab.visit("/")
  key_in(tab, "r")
  expect text_of(tab, ".goods li") == "8 Oak folding chairs (D, E, F, G, H)"
  expect text_of(tab, ".standing") == "The room has it at $12 asking $13 for all"
  expect charged(tab, "/buyers/12") == "1 $42.50, 8 $6.00, 8 $6.00, 8 $6.00"
}

test "reopening a whole lot takes its own sale and its group's, and offers it by choice with no bid" {
  tab = open_tab("/")
  key_in(tab, "8/ 6+ 12; 3; 8w 12+ 48; 8r")
  expect reply(tab) == "Lot 8 had several sales. Press Reopen again to take them all off."
  key_in(tab, "r")
  expect reply(tab)
    == "Lot 8 reopened. $18 is off paddle 12's bill. $12 is off paddle 48's bill. "
      + "The group is broken up."
  expect text_of(tab, ".particulars") == "Tolland Grange · Choice, 8 of 8 left"
  expect text_of(tab, ".standing") == "No bid yet. Asking $5 each"
}

test "a group returns apart if one of its lots has other items by now, even in another group" {
  tab = open_tab("/")
  key_in(tab, "8/ 6+ 12; 3; 10/ 8w 75+ 48; 8/")
  tab.click("Reopen lot 8 (A, B, C)")
  if each(true, false) {
    tab.press("delete")
    key_in(tab, "12/ 8w 30+")
  }

  key_in(tab, "10r")
  expect reply(tab) == "Lot 10 reopened. $75 is off paddle 48's bill. The group is broken up."
  for (keys, asking) in [("", "$50"), ("8/", "$5 each"), ("12/", "$25")] {
    key_in(tab, keys)
    expect text_of(tab, ".standing") == "No bid yet. Asking {asking}"
  }
}

test "a group's sale isn't reopened while a winner is choosing from one of its lots" {
  tab = open_tab("/")
  key_in(tab, "8/ 6+ 12; 3; 10/ 8w 75+ 48; 8/")
  tab.click("Reopen lot 8 (A, B, C)")
  key_in(tab, "12; 11/")
  before = saved_text(tab)
  key_in(tab, "10r")
  expect reply(tab) == "The winner of that lot is still choosing." and saved_text(tab) == before
}

test "a written bid that gets its wants back is prompted again, and no group stands in its way" {
  tab = open_tab("/")
  (keys, position) = each(("5r", "leading"), ("30+ 27; 5rr", "wants 2"))
  key_in(tab, "5/ *; * 5w " + keys)
  expect text_of(tab, ".particulars") == "Marjorie Ives · Choice, 5 of 5 left"
  expect text_of(tab, ".written b") == position
}

test "a group is passed whole, R restores it, and Del then leaves its leader alone" {
  tab = open_tab("/")
  key_in(tab, "10/ 12w -")
  expect reply(tab) == "Lots 10 and 12 passed." and text_of(tab, ".tag") == "Lot 11"
  expect text_of(tab, ".coming .lot-number") == "4 | 5 | 6 | 7"
  tab.reload()
  expect text_of(tab, ".key[data-does=reopen] small") == "passed 10"
  key_in(tab, "r")
  expect reply(tab) == "On the block for one money: lots 10 and 12."
  expect text_of(tab, ".standing") == "No bid yet. Asking $50 for all"
  tab.press("delete")
  expect text_of(tab, "h1") == "Cider press with grinder"
  expect text_of(tab, ".coming .lot-number") == "11 | 12 | 4 | 5"
}

test "passing a group needs a second press if its bid would buy it" {
  (bid, expected) = each(
    ("1824", "Lots 7 and 12 passed."),
    ("1825", "Someone would buy this. Press Pass again to leave it unsold."),
  )
  tab = open_tab("/")
  key_in(tab, each("7/ 12w", "12/ 7w") + "{bid}+ -")
  expect reply(tab) == expected
}

test "a lot's number takes back only its own pass, and R alone then needs a number" {
  tab = open_tab("/")
  key_in(tab, "8/ 6+ 12; 3; 10/ 8w - 8r")
  expect reply(tab) == "Lot 8 is on the block."
  expect text_of(tab, ".particulars") == "Tolland Grange · Choice, 5 of 8 left"
  key_in(tab, "r")
  expect reply(tab) == "Type the lot's number first."
  key_in(tab, "10/")
  expect text_of(tab, ".standing") == "Not sold Passed"
}

test "a passed group returns apart if it has since had a written bid or more items" {
  tab = open_tab("/")
  key_in(tab, "10/ 12w -")
  if each(true, false) {
    leave_bid(tab, 12, paddle: 901, limit: 60)
  } else {
    click_through(tab, "Lots > Edit lot 12")
    tab.type("Items to choose from", "2")
    tab.click("Save")
  }

  tab.click("Keypad")
  key_in(tab, "r")
  expect reply(tab) == "The group is broken up. Lot 10 is on the block."
  expect text_of(tab, ".coming .lot-number") == "11 | 12 | 4 | 5"
}

test "Undo and Redo step through a group's making, pass, sale and reopening" {
  tab = open_tab("/")
  key_in(tab, "10/")
  var versions: List<Text?> = [saved_text(tab)]
  for keys in ["12w", "-", "r", "40+", "27;", "12r"] {
    key_in(tab, keys)
    versions.push(saved_text(tab))
  }

  for version in reverse versions[..6] {
    tab.press("ctrl+z")
    expect saved_text(tab) == version
  }

  for version in versions[1..] {
    tab.press("ctrl+shift+z")
    expect saved_text(tab) == version
  }
}

test "a key isn't applied to other goods, if another tab has changed the group unheard" {
  (seen, unheard) = each(("10/", "12w"), ("10/ 12w", "11w"), ("10/ 12w", "11w 40+"))
  tab = open_tab("/")
  key_in(tab, seen)
  before = saved_text(tab)
  key_in(tab, unheard)
  changed = saved_text(tab)
  set_saved_text(tab, before)
  set_saved_text(tab, changed, is_heard: false)
  key_in(tab, each("60+", "27;", "-"))
  expect reply(tab) == "Another tab has moved the sale on, so nothing was done."
  expect saved_text(tab) == changed
}

test "a question about one lot isn't answered for a group that another tab has made of it" {
  first = open_tab("/")
  second = open_tab("/")
  key_in(first, "10/ 5000+")
  expect reply(first) == "$5,000 is a big jump. Press Bid again if it's right."
  key_in(second, "12w")
  key_in(first, "+")
  expect text_of(second, ".standing") == "The room has it at $50 asking $55 for all"
}

test "the help gives the W key" {
  tab = open_tab("/")
  tab.click("How to key a sale")
  expect tab.texts(css("dd")).filter(keys => keys.contains("W")) == ["W", "3 W", "8 W"]
}
