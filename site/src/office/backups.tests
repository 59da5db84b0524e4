import test_tabs { css, open_tab }
import ../helpers {
  key_in, open_backup, reply, save_backup, set_saved_text, start_auction, text_of,
}

with test_tabs

test "a new auction starts empty, and a backup brings the last one back" {
  set_time_limit(120s)
  tab = open_tab("/")
  key_in(tab, "200+ 27;")
  backup = save_backup(tab)
  start_auction(tab, "Spring sale")
  expect tab.is_visible("There are no lots yet. Add the first one.")
  for (screen, words) in [
    ("Absentees", "Nobody has left a bid."),
    ("Buyers", "Nobody has a paddle yet."),
    ("Sellers", "There are no sellers yet."),
    ("Totals", "There's nothing unsold."),
    ("Keypad", "Nothing to sell yet"),
  ] {
    tab.click(screen)
    expect tab.is_visible(words)
  }

  key_in(tab, "5+")
  expect reply(tab) == "There's no lot on the block."
  open_backup(tab, backup)
  tab.click("Replace")
  expect text_of(tab, ".latest h2 small") == "$302.50 so far"
}

test "a backup keeps a group, a group's sale and a group's pass" {
  tab = open_tab("/")
  key_in(tab, "10/ 12w 40+ 27; 7/ 3w - 11/ 8w 20+")
  other = open_tab("/", browser: "tablet")
  open_backup(other, save_backup(tab))
  other.click("Replace")
  expect text_of(other, ".particulars") == "Lots 8 and 11"
  expect text_of(other, ".standing strong") == "$20"
  key_in(other, "5/ r")
  expect reply(other) == "On the block for one money: lots 3 and 7."
  key_in(other, "12r")
  expect reply(other) == "Lots 10 and 12 reopened. $40 is off paddle 27's bill."
}

test "a backup that sells an item twice, or bids over a limit, isn't opened" {
  (sound, broken) = each((`"item":1`, `"item":0`), (`"limit":180`, `"limit":110`))
  tab = open_tab("/")
  open_backup(tab, save_backup(tab).replace(sound, broken))
  expect tab.has_text(css(".toast"), "That file isn't a sound backup")
}

test "a backup that would give the next sale an earlier one's number isn't opened" {
  tab = open_tab("/")
  open_backup(tab, save_backup(tab).replace(`"last_sale":2`, `"last_sale":1`))
  expect tab.has_text(css(".toast"), "That file isn't a sound backup")
}

test "the keypad works straight after a backup is saved" {
  tab = open_tab("/")
  key_in(tab, "*")
  _ = save_backup(tab)
  key_in(tab, ";")
  expect reply(tab) == "Lot 4 sold to 901 (Edith Crane) for $140."
}

test "some other program's JSON file isn't taken for an empty auction" {
  tab = open_tab("/")
  open_backup(tab, `{"theme":"dark"}`)
  expect text_of(tab, ".toast").contains("That file isn't a sound backup")
}

test "an auction that lacks any of its parts isn't read, from a file or from the browser" {
  set_time_limit(120s)
  missing = each("terms", "buyers", "sellers", "lots", "last_sale")
  tab = open_tab("/")
  partial = save_backup(tab).replace("\"{missing}\":", `"other":`)
  open_backup(tab, partial)
  expect text_of(tab, ".toast").contains("That file isn't a sound backup")
  set_saved_text(tab, partial)
  expect text_of(tab, ".trouble").starts_with("The saved auction couldn't be read")
}

test "a backup keeps the latest pass and the interrupted lots" {
  tab = open_tab("/")
  key_in(tab, "200+ 27; 10/ 3r 4r --")
  other = open_tab("/", browser: "tablet")
  open_backup(other, save_backup(tab))
  other.click("Replace")
  key_in(other, "r")
  expect reply(other) == "Lot 4 is on the block."
  key_in(other, "200+ 48; -")
  expect text_of(other, ".tag") == "Lot 10"
}

test "a backup keeps a sale that was moved" {
  tab = open_tab("/buyers/12")
  tab.click("Move lot 1, Box of hand planes and spokeshaves")
  tab.type("The right paddle", "27")
  tab.press("enter")
  other = open_tab("/", browser: "tablet")
  open_backup(other, save_backup(tab))
  other.click("Replace")
  expect text_of(other, ".latest li small") == "33 Old Mill Antiques | 27 Rosa Alvarez"
}
