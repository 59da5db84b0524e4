import test_tabs { open_tab }
import ./helpers { key_in, text_of }

with test_tabs

test "the board follows the clerk" {
  clerk = open_tab("/")
  board = open_tab("/board")
  expect text_of(board, ".stage > *")
    == "Lot 4 | Blacksmith's anvil, 140 lb | $130 | Who'll give $140?"
  key_in(clerk, "5/ 60+ 33; 2;")
  expect text_of(board, ".stage p")
    == "Lot 5 | $20 | Each, for your choice of 3. Who'll start us off?"
  expect text_of(board, "footer") == "Last sale: lot 5 to paddle 33 at $60 each"
}

test "the board keeps limits and reserves from the room" {
  clerk = open_tab("/")
  board = open_tab("/board")
  expect clerk.screen().contains("$180") and not board.screen().contains("180")
  key_in(clerk, "7/")
  expect clerk.screen().contains("$1,800") and not board.screen().contains("800")
}

test "the board shows all of a group's goods for one money, and not its reserve" {
  clerk = open_tab("/")
  board = open_tab("/board")
  key_in(clerk, "12/ 7w")
  expect text_of(board, ".stage > *")
    == "Lots 7 and 12 | 1951 Ford 8N tractor, runs + Schoolhouse clock | $1,000 | "
      + "All for one money. Who'll start us off?"
  expect clerk.screen().contains("Reserve $1,825") and not board.screen().contains("1,8")
  key_in(clerk, "+")
  expect text_of(board, ".terms") == "All for one money. Who'll give $1,050?"
}

test "the board shows a choice, a sold lot, a passed lot and the end of the sale" {
  clerk = open_tab("/")
  board = open_tab("/board")
  key_in(clerk, "8/ 6+ 12;")
  expect text_of(board, ".price, .terms") == "$6 | Paddle 12 has the choice"
  key_in(clerk, "1/")
  expect text_of(board, ".price") == "Sold"
  key_in(clerk, "3/")
  expect text_of(board, ".price") == "Passed"
  key_in(clerk, "8/ * 4/ -- -- -- - -- - - -")
  expect text_of(board, "h1") == "Thank you for coming"
  expect text_of(board, "footer") == "Last sale: lot 8 to paddle 12 at $6 each"
}
