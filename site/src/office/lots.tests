import test_tabs { BrowserTab, css, open_tab }
import ../helpers { click_through, fill, key_in, reply, rows, text_of }

with test_tabs

test "the catalog shows how each lot has done" {
  tab = open_tab("/")
  key_in(tab, "5/ 60+ 33; 2;")
  tab.click("Lots")
  expect rows(tab)[..5] == [
    "1 | Box of hand planes and spokeshaves | Estate of Walter Hale | 1 | Sold | 12 | $42.50",
    "2 | Painted milk cans | Marjorie Ives | 2 | Sold | 33 | $60.00",
    "3 | Parlor pump organ, needs bellows | Tolland Grange | 1 | Passed",
    "4 | Blacksmith's anvil, 140 lb | Estate of Walter Hale | 1 | To come",
    "5 | Stoneware crocks | Marjorie Ives | 5 | Part sold | 33 | $120.00",
  ]
}

test "lots are added one after another, and a reserve doesn't carry over" {
  tab = open_tab("/lots")
  tab.click("Add lots")
  fill(tab, [
    ("Description", "Saws"),
    ("Seller", "Ned"),
    ("Reserve", "8"),
    ("Items to choose from", "3"),
    ("The items' names", "Buck\nCrosscut"),
  ])
  tab.click("Add")
  tab.type("Description", "Ladder")
  click_through(tab, "Add > Close")
  expect rows(tab)[12..] == ["13 | Saws | Ned | 3 | To come", "14 | Ladder | Ned | 1 | To come"]
  tab.click("Go to lot 13")
  expect text_of(tab, ".item") == "A Buck | B Crosscut | C"
  expect text_of(tab, ".particulars") == "Ned · Choice, 3 of 3 left · Reserve $8"
  key_in(tab, "/")
  expect text_of(tab, ".particulars") == "Ned"
}

test "a lot that's refused leaves no new seller behind" {
  tab = open_tab("/lots")
  tab.click("Add lots")
  fill(tab, [("Description", "Saw"), ("Seller", "Ned"), ("Lot number", "4")])
  tab.click("Add")
  expect text_of(tab, ".alert") == "There's already a lot 4."
  expect tab.is_visible("This will be a new seller, at 20% commission.")
}

test "a lot can be corrected, and removed only if it's unsold" {
  tab = open_tab("/lots")
  click_through(tab, "Edit lot 2 > Remove")
  expect text_of(tab, ".alert") == "A lot with a sale or a written bid can't be removed."
  fill(tab, [("Seller", "tolland grange"), ("Description", "Cans")])
  click_through(tab, "Save > Edit lot 3 > Remove")
  expect rows(tab)[1] == "2 | Cans | Tolland Grange | 2 | Sold | 33 | $60.00"
  expect rows(tab)[2].starts_with("4 |")
}

test "a pasted catalog is added whole or not at all" {
  tab = open_tab("/lots")
  tab.click("Paste a catalog")
  tab.type("Rows from a spreadsheet", "20, Plow, Ned\n4, Saw, Ned")
  tab.click("Add")
  expect text_of(tab, ".alert") == "Row 2: There's already a lot 4. No lots were added."
  tab.type("Rows from a spreadsheet", "20, Plow, Ned\n1021, Saws, Ned, 2, , 3")
  tab.click("Add")
  expect rows(tab)[12..] == ["20 | Plow | Ned | 1 | To come", "1021 | Saws | Ned | 3 | To come"]
}

test "a correction keeps the lot's reserve and opening bid" {
  tab = open_tab("/lots")
  click_through(tab, "Edit lot 7 > Save > Go to lot 7")
  expect text_of(tab, ".particulars") == "Estate of Walter Hale · Reserve $1,800"
  expect text_of(tab, ".standing strong") == "$1,000"
}

test "a choice is only cut to fewer items once its names are cut too" {
  tab = open_tab("/lots")
  tab.click("Edit lot 11")
  tab.type("Items to choose from", "2")
  tab.click("Save")
  expect text_of(tab, ".alert") == "There are more names than items."
  tab.type("The items' names", "Red globe\nBrass")
  click_through(tab, "Save > Totals")
  expect tab.texts(css(".stats dd"))[0] == "3 of 25"
}

// Removes a lot in the clerk's own tab or in another, and leaves hers at the keypad.
fn remove_lot(clerk: BrowserTab, number: Int, is_elsewhere: Bool) {
  tab = if is_elsewhere { open_tab("/") } else { clerk }
  click_through(tab, "Lots > Edit lot {number} > Remove > Keypad")
}

test "removing the lot on the block brings up the one that was coming up" {
  tab = open_tab("/")
  key_in(tab, "10/")
  remove_lot(tab, 10, each(false, true))
  expect text_of(tab, ".tag") == "Lot 11" and reply(tab) == "Lot 11 is on the block."
  expect tab.texts(css(".coming .lot-number")) == ["12", "4", "5", "6"]
  key_in(tab, "200+ 27; *")
  expect reply(tab) == "3 from lot 11 sold to 27 (Rosa Alvarez) at $200 each, $600 in all."
}

test "removing the lot on the block brings up the interrupted lot, if there is one" {
  tab = open_tab("/")
  key_in(tab, "10/ 3r")
  remove_lot(tab, 3, each(false, true))
  expect text_of(tab, ".tag") == "Lot 10" and reply(tab) == "Lot 10 is on the block."
}

test "whatever the keypad last said of a lot on the block, it stops once that lot is removed" {
  set_time_limit(120s)
  (keys, breaks_up, number, news) = each(
    ("10/ 60+", false, 10, "Lot 11 is on the block."),
    ("10/ 12w", true, 10, "Lot 11 is on the block."),
    ("10/ 12w", true, 12, "Lot 10 is on the block."),
    ("11/ 12w 10/", false, 10, "On the block for one money: lots 11 and 12."),
    ("1r", false, 1, "Lot 4 is on the block."),
    ("10/ 60+", false, 12, "$60 bid in the room."),
    ("10/ 60+ 27;", false, 11, "Lot 10 sold to 27 (Rosa Alvarez) for $60."),
  )
  tab = open_tab("/")
  key_in(tab, keys)
  if breaks_up { open_tab("/").press("delete") }
  remove_lot(tab, number, true)
  expect reply(tab) == news
}

test "the keypad names no lot once the last one that's open is removed" {
  tab = open_tab("/")
  key_in(tab, "-- -- -- - - -- - -")
  click_through(tab, "Lots > Go to lot 12")
  remove_lot(tab, 12, false)
  expect tab.is_visible("That was the last lot") and reply(tab) == "There's no lot on the block."
}
