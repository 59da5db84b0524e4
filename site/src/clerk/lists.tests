import test_tabs { css, open_tab }
import ../helpers { key_in, reply, text_of }

with test_tabs

test "the latest sales come first, and the lots to come leave out those that are done" {
  tab = open_tab("/")
  key_in(tab, "7/ 2000+ 48; 4/")
  expect text_of(tab, ".lists h2 small") == "$2,102.50 so far | 7 lots to go"
  expect tab.texts(css(".latest li")) == [
    "7 1951 Ford 8N tractor, runs 48 Amos Yoder $2,000",
    "2 Painted milk cans (A, B) 33 Old Mill Antiques 2 × $30",
    "1 Box of hand planes and spokeshaves 12 Dale Hutchins $42.50",
  ]
  expect tab.texts(css(".coming li")) == [
    "5 Stoneware crocks Choice of 5 1 absent",
    "6 Log cabin quilt, about 1890 2 absent",
    "8 Oak folding chairs Choice of 8",
    "9 Copper rooster weathervane 2 absent",
  ]
}

test "a reopened sale loses its charge, and the interrupted lot keeps its bids" {
  tab = open_tab("/")
  tab.click("Reopen lot 1")
  expect reply(tab) == "Lot 1 reopened. $42.50 is off paddle 12's bill."
  expect text_of(tab, ".latest h2 small") == "$60 so far"
  key_in(tab, "+ 27;")
  expect reply(tab) == "Lot 1 sold to 27 (Rosa Alvarez) for $45."
  expect text_of(tab, ".latest h2 small") == "$105 so far"
  expect text_of(tab, ".standing") == "The room has it at $130 asking $140"
}

test "a double click reopens one sale, and not the one that slides under the pointer" {
  tab = open_tab("/")
  tab.resize(1280, 900)
  key_in(tab, "11/")
  clicked = tab.bounding_box("Reopen lot 2 (A, B)")
  tab.double_click("Reopen lot 2 (A, B)")
  expect tab.bounding_box("Reopen lot 1").overlaps(clicked)
  expect text_of(tab, ".latest h2 small") == "$42.50 so far"
}

test "an old sale in a choice lot can be reopened by itself" {
  tab = open_tab("/")
  key_in(tab, "8/ 9+ 12; 1; 8+ 27; 1; 7+ 33; 1; 6+ 48; 1; 5+ 56; * 8/")
  tab.click("Reopen lot 8 (A)")
  expect reply(tab) == "Lot 8 reopened. $9 is off paddle 12's bill."
  expect text_of(tab, ".particulars") == "Tolland Grange · Choice, 1 of 8 left"
}

test "once a reopened lot is resold, the interrupted lot comes back as it was left" {
  tab = open_tab("/")
  key_in(tab, "200+ 27; 10/ 60+ 12; 15+ 4r")
  expect text_of(tab, ".coming .lot-number") == "11 | 12 | 5 | 6"
  key_in(tab, "210+ 48;")
  expect text_of(tab, ".tag") == "Lot 11"
  expect text_of(tab, ".standing") == "The room has it at $15 asking $16 each"
  expect text_of(tab, ".latest h2 small") == "$372.50 so far"
}

test "of several interrupted lots the latest comes back first, even after a reload" {
  tab = open_tab("/")
  key_in(tab, "200+ 27; 10/ 4r 1r 45+ 56;")
  expect text_of(tab, ".tag") == "Lot 4" and text_of(tab, ".standing strong") == "$200"
  tab.reload()
  key_in(tab, "48;")
  expect text_of(tab, ".tag") == "Lot 10" and text_of(tab, ".latest h2 small") == "$305 so far"
}

test "going to a lot by its number or its button forgets the interruptions" {
  tab = open_tab("/")
  key_in(tab, "200+ 27; 10/ 4r 7/ -")
  expect text_of(tab, ".tag") == "Lot 8"
  key_in(tab, "11/ 1r 2r")
  tab.click("Go to lot 1")
  key_in(tab, "12;")
  expect text_of(tab, ".tag") == "Lot 2"
}

test "the Go to key alone follows Coming up, and forgets no interruption" {
  tab = open_tab("/")
  key_in(tab, "200+ 27; 10/")
  tab.click("Reopen lot 4")
  key_in(tab, "3r")
  expect text_of(tab, ".coming .lot-number") == "4 | 10 | 11 | 12"
  for next in ["Lot 4", "Lot 10", "Lot 11"] {
    key_in(tab, "/")
    expect text_of(tab, ".tag") == next
  }
}

test "Undo brings back an interruption that was finished with or forgotten" {
  tab = open_tab("/")
  key_in(tab, "200+ 27; 10/ 4r" + each("48;", "7/"))
  tab.press("ctrl+z")
  key_in(tab, "--")
  expect reply(tab) == "Lot 4 passed." and text_of(tab, ".tag") == "Lot 10"
}
