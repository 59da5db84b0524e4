import test_tabs { BrowserTab, css, open_tab }
import ../helpers {
  auction_of, click_through, key_in, open_auction, open_bill, reply, saved_text, text_of,
}

with test_tabs

test "a choice lot goes round after round until every item is taken" {
  tab = open_tab("/")
  key_in(tab, "5/ 60+ 33; d")
  tab.click("A 2 gallon")
  expect text_of(tab, ".choice strong") == "2 for Old Mill Antiques, $120 in all"
  key_in(tab, ";")
  expect reply(tab) == "2 from lot 5 sold to 33 (Old Mill Antiques) at $60 each, $120 in all."
  expect text_of(tab, ".particulars") == "Marjorie Ives · Choice, 3 of 5 left"
  expect text_of(tab, ".item.gone") == "A 2 gallon 33 at $60 | D Cobalt bird 33 at $60"

  // The absent buyer was outbid in that round, and is back in for this one.
  expect text_of(tab, ".written") == "903 Priya Nair to $45 wants 2"
  key_in(tab, "30+ *;")
  expect text_of(tab, ".item[aria-pressed=true]") == "B 3 gallon | C 5 gallon"
  key_in(tab, ";")
  expect reply(tab) == "2 from lot 5 sold to 903 (Priya Nair) at $35 each, $70 in all."
  expect text_of(tab, ".written b") == "filled"

  key_in(tab, "15+ 48;")
  expect reply(tab) == "Lot 5 sold to 48 (Amos Yoder) for $15." and text_of(tab, ".tag") == "Lot 6"
}

test "an item that's gone can't be picked again, and a second Enter takes nothing" {
  tab = open_tab("/")
  key_in(tab, "11/ 20+ 12; a; 15+ 27; az;")
  expect reply(tab) == "Pick the items, or type how many."
  key_in(tab, "3;")
  expect reply(tab) == "This buyer can take 2 at most."
  tab.click("Take all")
  expect reply(tab) == "2 from lot 11 sold to 27 (Rosa Alvarez) at $15 each, $30 in all."
}

test "a choice waits through a reload or another lot, and can go back to bidding" {
  tab = open_tab("/")
  key_in(tab, "11/ 20+ 12; 12/ 11/")
  tab.reload()
  expect text_of(tab, ".choice strong") == "How many for Dale Hutchins?"
  tab.click("Back")
  expect text_of(tab, ".standing") == "The room has it at $20 asking $25 each"
}

test "counts go by what's left, once part of a choice is sold" {
  tab = open_tab("/")
  key_in(tab, "5/ *; 1;")
  expect text_of(tab, ".written b") == "wants 1"
  key_in(tab, "2/")
  expect text_of(tab, ".standing") == "Sold for $60"
  expect tab.texts(css(".coming li"))[1] == "5 Stoneware crocks Choice of 4 1 absent"
}

test "R still reopens while a winner is choosing" {
  tab = open_tab("/")
  key_in(tab, "5/ 60+ 33; r 65+")
  expect reply(tab) == "$65 bid in the room."
  key_in(tab, "27; 2r")
  expect reply(tab) == "Lot 2 reopened. $60 is off paddle 33's bill."
}

// Paddle 7 has just won the choice of this many bales.
fn choosing_bales(count: Int) -> BrowserTab {
  tab = open_auction(auction_of("1, Hay, Ned, , , {count}"))
  key_in(tab, "9+ 7;;")
  tab
}

test "keying item AB doesn't sell items A and B" {
  tab = choosing_bales(40)
  key_in(tab, "ab;")
  expect text_of(tab, ".item.gone b") is "" | "AB"
}

test "in a lot of any size, an item's letters pick just that item, or are refused aloud" {
  count = each(2, 18, 26, 27, 28, 53, 99)
  name = letter(each(0, count - 1))
  tab = choosing_bales(count)
  key_in(tab, name.lower_ascii())
  is_refused = tab.attribute(css(".reply"), "data-tone") == "refused"
  expect text_of(tab, ".item[aria-pressed=true]") == if is_refused { "" } else { name }
  expect count > 26 or not is_refused
}

test "a choice of thirty refuses a letter, and takes a count" {
  tab = open_tab("/lots")
  tab.click("Paste a catalog")
  tab.type("Rows from a spreadsheet", "20,Hay,Marjorie Ives,5,,30")
  click_through(tab, "Add > Keypad")
  key_in(tab, "20/ 6+ 27;")
  expect text_of(tab, ".choice span")
    == "Click the items, or type a count up to 30. Then press Enter."
  key_in(tab, "A")
  expect reply(tab) == "This lot is too large to pick from by letter."
  key_in(tab, "28;")
  expect text_of(tab, ".item:not(.gone)") == "AC | AD"
  open_bill(tab, "Rosa Alvarez")
  expect text_of(tab, ".total td") == "$196.35"
}

test "during a choice, W picks item W and makes no group" {
  tab = choosing_bales(23)
  key_in(tab, "w;")
  expect text_of(tab, ".item.gone b") == "W"
}

test "Enter sells an item that was picked with Tab and Space" {
  tab = choosing_bales(40)
  tab.press_in("AB", "space")
  tab.press("enter")
  expect text_of(tab, ".item.gone b") == "AB"
}

test "a comma between letters keeps both picks" {
  tab = choosing_bales(5)
  key_in(tab, "a,d;")
  expect text_of(tab, ".item.gone b") == "A | D"
}

test "a space between letters sells just those items" {
  tab = open_tab("/")
  key_in(tab, "8/ 6+ 12; a_d_f;")
  expect reply(tab) == "3 from lot 8 sold to 12 (Dale Hutchins) at $6 each, $18 in all."
  expect text_of(tab, ".tag") == "Lot 8" and text_of(tab, ".item.gone b") == "A | D | F"
  key_in(tab, "9/")
  expect text_of(tab, ".standing") == "No bid yet. Asking $100"
  tab.visit("/buyers/12")
  expect text_of(tab, ".total td") == "$70.71"
}

test "Space takes everything if nothing is picked, and * does whatever is" {
  tab = open_tab("/")
  key_in(tab, "8/ 6+ 12;" + each("_", "aa_", "a*"))
  tab.visit("/buyers/12")
  expect text_of(tab, ".total td") == "$105.77"
}

test "however an item was picked, and wherever the focus is, Space leaves the choice as it was" {
  set_time_limit(120s)
  tab = open_tab("/")
  key_in(tab, "5/" + each("60+ 12;", "*;"))
  match each("letter", "click", "tab") {
    "letter" => key_in(tab, "d")
    "click" => tab.click("D Cobalt bird")
    else => {
      tab.press("tab")
      tab.press_in("D Cobalt bird", "space")
      tab.focus(each("Reopen", "Take all"))
    }
  }

  before = (tab.screen(), saved_text(tab))
  key_in(tab, "__")
  expect (tab.screen(), saved_text(tab)) == before
  key_in(tab, "b_;")
  expect text_of(tab, ".item.gone b") == "B | D"
}

test "Space goes on picking and unpicking the items that Tab reaches" {
  tab = choosing_bales(5)
  tab.press_in("A", "space")
  for keys in ["_", "__", "_"] {
    tab.press("tab")
    key_in(tab, keys)
  }

  key_in(tab, ";")
  expect text_of(tab, ".item.gone b") == "A | B | D"
}

test "a winner with no name is asked for by their paddle" {
  tab = open_tab("/")
  key_in(tab, "8/ 60+ 77;;")
  expect text_of(tab, ".choice strong") == "How many for paddle 77?"
  key_in(tab, "2")
  expect text_of(tab, ".choice strong") == "2 for paddle 77, $120 in all"
}

test "at every step of a choice, whatever speaks of a winner with no name gives their paddle" {
  tab = open_tab("/")
  key_in(tab, "8/ 60+ 77;")

  // Paddle 77 isn't registered for the first round, and is registered with no name for the second.
  for keys in [";", "2", ";", "50+ 77;", "d", ";"] {
    key_in(tab, keys)
    for words in tab.texts(css(".choice strong, .reply, .latest li")) {
      expect words.contains("77") or not words.contains("Name needed")
    }
  }
}
