import test_tabs { css, open_tab }
import ../helpers { key_in, reply, saved_text, set_saved_text, text_of, withdraw_bid }

with test_tabs

test "the book is prompted up to its limit, and then the room wins" {
  tab = open_tab("/")
  key_in(tab, "*")
  expect text_of(tab, ".standing") == "Absent paddle 901 has it at $140 asking $150"
  expect text_of(tab, ".written b") == "leading"
  key_in(tab, "175+")
  expect text_of(tab, ".prompt") == "Bid $180 for paddle 901 That's their limit."
  key_in(tab, "*+")
  expect text_of(tab, ".prompt") == "No written bid is due." and text_of(tab, ".written b") == "out"
  key_in(tab, "27;")
  expect reply(tab) == "Lot 4 sold to 27 (Rosa Alvarez) for $190."
  expect text_of(tab, "h1") == "Stoneware crocks"
}

test "an absent buyer can't be passed over, overbid or charged for the room's bid" {
  tab = open_tab("/")
  key_in(tab, "180+ 27;")
  expect reply(tab) == "Not sold. Bid $180 for absent paddle 901 first."
  expect text_of(tab, ".prompt span") == "They left this bid before the room made it."
  key_in(tab, "190*")
  expect reply(tab) == "Paddle 901 can't go above $180."
  key_in(tab, "190+ 901;")
  expect reply(tab).starts_with("Not sold. Paddle 901 left a written bid.")
}

test "equal limits go to the earlier instruction, though its paddle is the higher" {
  tab = open_tab("/")
  key_in(tab, "6/")
  expect text_of(tab, ".prompt")
    == "Bid $200 for paddle 902 The limits are equal, and theirs came in first."
  key_in(tab, "*")
  expect text_of(tab, ".written b") == "leading | out"
  key_in(tab, ";")
  expect reply(tab) == "Lot 6 sold to 902 (Tom Bellweather) for $200."
}

test "the earlier instruction wins again once its lot is reopened" {
  tab = open_tab("/")
  key_in(tab, "6/ *; 6r")
  expect reply(tab) == "Lot 6 reopened. $200 is off paddle 902's bill."
  key_in(tab, "*;")
  expect reply(tab) == "Lot 6 sold to 902 (Tom Bellweather) for $200."
}

test "the higher of two limits pays one step over the lower" {
  tab = open_tab("/")
  key_in(tab, "9/")
  expect text_of(tab, ".prompt") == "Bid $325 for paddle 902 That tops the next written bid."
}

test "each key says what it would do with the typed number" {
  tab = open_tab("/")
  expect tab.texts(css(".key small")) == ["", "lot 5", "$140", "", "$140", "", ""]
  key_in(tab, "200+ 129")
  tab.press("backspace")
  expect tab.texts(css(".key small")) == ["", "lot 12", "", "", "", "to 12", ""]
  expect text_of(tab, ".entry small") == "Dale Hutchins"
  tab.press("escape")
  expect tab.texts(css(".key small")) == ["", "lot 5", "", "", "$210", "", ""]
}

test "a lot that misses its reserve is passed, and can be offered again" {
  tab = open_tab("/")
  key_in(tab, "7/ 1500+ 12;")
  expect reply(tab) == "Not sold. The reserve is $1,800."
  key_in(tab, "- 7/")
  expect text_of(tab, ".standing") == "Not sold Passed"
  tab.click("Reoffer")
  key_in(tab, "1800+ 12;")
  expect reply(tab) == "Lot 7 sold to 12 (Dale Hutchins) for $1,800."
}

test "a reload in the middle of a lot loses no bid" {
  tab = open_tab("/")
  key_in(tab, "* 155+")
  tab.reload()
  expect text_of(tab, ".standing") == "The room has it at $155 asking $160"
}

test "two tabs that are both about to sell a lot only sell it once" {
  first = open_tab("/")
  second = open_tab("/")
  key_in(first, "200+ 77;")
  expect reply(first) == "Paddle 77 isn't registered. Press Sold again to sell to it anyway."
  key_in(second, "12; 50+")
  key_in(first, ";")
  expect reply(first) == "Type the winner's paddle first."
  expect text_of(first, ".standing") == "The room has it at $50 asking $55 each"
}

test "the prompt's own button makes its bid" {
  tab = open_tab("/")
  tab.click("Make this bid")
  key_in(tab, ";")
  expect reply(tab) == "Lot 4 sold to 901 (Edith Crane) for $140."
}

test "a key isn't applied to another lot, if the sale has moved on unheard" {
  tab = open_tab("/")
  key_in(tab, "12/ 30+")
  moved_on = saved_text(tab)
  key_in(tab, "10/ 70+ 27")
  set_saved_text(tab, moved_on, is_heard: false)
  key_in(tab, ";")
  expect reply(tab) == "Another tab has moved the sale on, so nothing was done."
  expect text_of(tab, ".tag") == "Lot 12"
}

test "Delete with a number half typed clears it, and strikes no bid" {
  tab = open_tab("/")
  key_in(tab, "15")
  tab.press("delete")
  expect text_of(tab, "output") == "" and text_of(tab, ".standing strong") == "$130"
}

test "two quick taps on a key both count" {
  tab = open_tab("/")
  tab.click("2")
  tab.double_click("0")
  tab.double_click("Bid")
  expect text_of(tab, ".standing strong") == "$210"
}

test "R reopens the last sale, though the next lot is already part sold" {
  tab = open_tab("/")
  key_in(tab, "5/ 60+ 33; 2; 4/ 200+ 27; r")
  expect reply(tab) == "Lot 4 reopened. $200 is off paddle 27's bill."
}

test "a double R takes one sale, though its written bid has been withdrawn" {
  tab = open_tab("/")
  key_in(tab, "*;")
  withdraw_bid(tab, 4, paddle: 901)
  tab.click("Keypad")
  key_in(tab, "rr")
  expect text_of(tab, ".latest h2 small") == "$102.50 so far"
}

test "R takes back a pass, and leaves the sale before it on its bill" {
  tab = open_tab("/")
  key_in(tab, "200+ 27; 10/ - r")
  expect reply(tab) == "Lot 10 is on the block."
  expect text_of(tab, ".standing") == "No bid yet. Asking $50"
  expect text_of(tab, ".latest li").starts_with("4 Blacksmith's anvil, 140 lb 27 Rosa Alvarez $200")
  expect text_of(tab, ".latest h2 small") == "$302.50 so far"
  saved = saved_text(tab)
  key_in(tab, "r")
  expect reply(tab) == "Type the lot's number first." and saved_text(tab) == saved
  key_in(tab, "60+ 12;")
  expect reply(tab) == "Lot 10 sold to 12 (Dale Hutchins) for $60."
  expect text_of(tab, ".tag") == "Lot 11"
}

test "what was sold from a choice stays sold when its pass is taken back, after a reload" {
  tab = open_tab("/")
  key_in(tab, "8/ 6+ 12; 3; -")
  tab.reload()
  key_in(tab, "r")
  expect text_of(tab, ".tag") == "Lot 8"
    and text_of(tab, ".standing") == "No bid yet. Asking $5 each"
  expect text_of(tab, ".item:not(.gone)") == "D | E | F | G | H"
  expect text_of(tab, ".item.gone") == "A 12 at $6 | B 12 at $6 | C 12 at $6"
  expect text_of(tab, ".latest h2 small") == "$120.50 so far"
}

test "the R key says beforehand whether it takes back a sale or a pass" {
  tab = open_tab("/")
  for (keys, caption) in [("200+ 27;", "lot 4"), ("10/ -", "passed 10"), ("r", "")] {
    key_in(tab, keys)
    expect text_of(tab, ".key[data-does=reopen] small") == caption
  }
}

test "R follows Undo and Redo" {
  tab = open_tab("/")
  key_in(tab, "200+ 27; 10/ -")
  tab.press("ctrl+z")
  expect text_of(tab, ".key[data-does=reopen] small") == "lot 4"
  tab.press("ctrl+shift+z")
  key_in(tab, "r")
  tab.press("ctrl+z")
  key_in(tab, "r")
  expect reply(tab) == "Lot 10 is on the block."
}

test "R takes no sale that another tab has followed unheard, with the same lot on the block" {
  tab = open_tab("/")
  key_in(tab, "200+ 27; 8/")
  seen = saved_text(tab)
  key_in(tab, each("6+ 12; 1;", "10/ - 8/"))
  followed = saved_text(tab)
  set_saved_text(tab, seen)
  set_saved_text(tab, followed, is_heard: false)
  key_in(tab, "r")
  expect reply(tab) == "Another tab has moved the sale on, so nothing was done."
  expect saved_text(tab) == followed
}

test "two small bids that run together need a second press" {
  amount = each(910, 90)
  tab = open_tab("/")
  key_in(tab, "8/ 8+ {amount}+")
  expect reply(tab) == "${amount} is a big jump. Press Bid again if it's right."
  expect text_of(tab, ".standing strong") == "$8"
  key_in(tab, "+")
  expect text_of(tab, ".standing strong") == "${amount}"
}

test "a jump of less than ten times is taken at once, and so is a small first bid" {
  (keys, standing) = each(("8/ 8+ 89+", "$89"), ("8/ 60+", "$60"))
  tab = open_tab("/")
  key_in(tab, keys)
  expect text_of(tab, ".standing strong") == standing
}
