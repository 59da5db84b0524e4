// The keys that pick items are tested in items.tests.
import test_tabs { css, open_tab }
import ../helpers { click_through, key_in, reply, saved_text, text_of }

with test_tabs

test "Enter still means Sold after a key on the screen is clicked" {
  tab = open_tab("/")
  click_through(tab, "2 > 0 > 0 > Bid > 4 > 8")
  tab.press("enter")
  expect reply(tab) == "Lot 4 sold to 48 (Amos Yoder) for $200."
}

test "Enter presses a button that was reached by the keyboard" {
  tab = open_tab("/")
  tab.press_in("Strike last bid", "enter")
  expect text_of(tab, ".standing strong") == "$120"
}

test "Enter follows a link that Tab has reached after a click" {
  tab = open_tab("/")
  tab.click("Keypad")
  tab.press("tab")
  tab.press("enter")
  expect tab.address() == "/lots"
}

test "a key that's held down counts once" {
  tab = open_tab("/")
  tab.key_down("+")
  tab.key_repeat("+")
  tab.key_up("+")
  expect text_of(tab, ".standing strong") == "$140"
}

test "the help keeps keys to itself, and its spare keys work once it's closed" {
  tab = open_tab("/")
  tab.click("How to key a sale")
  key_in(tab, "+")
  tab.click("Close")
  tab.press("space")
  key_in(tab, "=")
  expect tab.texts(css(".ladder li"))[2..] == ["room $130", "for 901 $140", "room $150"]
}

test "keys that are pressed in the menu don't reach the keypad" {
  tab = open_tab("/")
  tab.click("More")
  key_in(tab, "+")
  tab.press("delete")
  tab.press("escape")
  expect text_of(tab, ".standing strong") == "$130" and tab.is_disabled("Undo")
  key_in(tab, "200+ 27;")
  expect reply(tab) == "Lot 4 sold to 27 (Rosa Alvarez) for $200."
}

test "after a visit to another screen, the number is clear and Enter means Sold" {
  tab = open_tab("/")
  key_in(tab, "* 15")
  tab.click("Buyers")
  key_in(tab, "+")
  tab.click("Keypad")
  key_in(tab, ";")
  expect reply(tab) == "Lot 4 sold to 901 (Edith Crane) for $140."
}

test "at every stage, a key on the keyboard does what the same key on the screen does" {
  set_time_limit(120s)
  script = each("200+", "5/ 60+ 33;", "3/") + each("", "2")
  (key, does) =
    each(("r", "reopen"), ("/", "go_to"), ("*", "book"), ("-", "pass"), ("+", "bid"), (";", "sold"))
  typed = open_tab("/")
  key_in(typed, script + key)
  clicked = open_tab("/", browser: "tablet")
  key_in(clicked, script)
  clicked.click(css(".key[data-does={does}]"))
  expect reply(typed) == reply(clicked)
  expect saved_text(typed) == saved_text(clicked)
}

test "after any errand with the mouse, Enter means Sold" {
  set_time_limit(120s)
  errand = each(
    "Keypad",
    "Hale Farm Auction (sample)",
    "Undo > Redo",
    "How to key a sale > Close",
    "More > {css(".floating-backdrop")}",
    "More > Show a board to the room",
    "More > Terms of sale… > Save",
    "More > Backups… > Close",
    "More > Start a new auction… > Close",
    "More > Open the sample… > Cancel",
  )
  tab = open_tab("/")
  key_in(tab, "*")
  click_through(tab, errand)
  key_in(tab, ";")
  expect reply(tab) == "Lot 4 sold to 901 (Edith Crane) for $140."
}

test "2,50 on the main keyboard isn't taken for $250" {
  tab = open_tab("/")
  key_in(tab, "8/ 2,50+")
  expect reply(tab) == "That isn't a price. Type it again."
}

test "wherever a comma is typed, it's only accepted if it marks thousands" {
  digits = each("0500", "1250", "125000")
  at = each(0..=digits.size)
  typed = "{digits[..at]},{digits[at..]}"
  tab = open_tab("/")
  key_in(tab, "7/ {typed}+")
  expect (reply(tab) == "That isn't a price. Type it again.") == (typed is not "1,250" | "125,000")
}
