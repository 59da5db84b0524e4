import test_tabs { open_tab }
import ../helpers { fill, key_in, leave_bid, open_bill, rows, text_of }

with test_tabs

test "each written bid shows its place and what came of it" {
  tab = open_tab("/")
  key_in(tab, "200+ 12; *;; - *; 9/ --")
  tab.click("Absentees")
  expect rows(tab) == [
    "4 | Blacksmith's anvil, 140 lb | #1 | 901 Edith Crane | $180.00 | 1 | Outbid",
    "5 | Stoneware crocks | #1 | 903 Priya Nair | $45.00 | 2 | Won 2 at $20",
    "6 | Log cabin quilt, about 1890 | #1 | 902 Tom Bellweather | $200.00 | 1 | Won 1 at $200",
    "6 | Log cabin quilt, about 1890 | #2 | 901 Edith Crane | $200.00 | 1 | Outbid",
    "9 | Copper rooster weathervane | #1 | 903 Priya Nair | $300.00 | 1 | Lot passed",
    "9 | Copper rooster weathervane | #2 | 902 Tom Bellweather | $450.00 | 1 | Lot passed",
  ]
}

test "a bid that's left at the office reaches the clerk, and doesn't wipe what she's typing" {
  clerk = open_tab("/")
  office = open_tab("/absent")
  key_in(clerk, "19")
  office.click("Leave a bid")
  fill(office, [
    ("Lot number", "4"), ("Highest bid", "250"), ("Paddle", "904"), ("New buyer's name", "Gus"),
  ])
  office.click("Save")
  expect text_of(clerk, ".prompt strong") == "Bid $190 for paddle 904"
  expect text_of(clerk, ".written") == "901 Edith Crane to $180 in | 904 Gus to $250 in"
  expect text_of(clerk, "output") == "19"
  office.click("Withdraw 904 from lot 4")
  expect text_of(clerk, ".prompt strong") == "Bid $140 for paddle 901"
}

test "a bid on a missing lot, a sold lot or the same lot twice is refused" {
  tab = open_tab("/absent")
  tab.click("Leave a bid")
  for (lot, problem) in [
    ("40", "There's no lot 40."),
    ("1", "That lot is sold. Reopen it first."),
    ("4", "Paddle 901 already has a written bid on that lot."),
  ] {
    fill(tab, [("Lot number", lot), ("Highest bid", "50"), ("Paddle", "901")])
    tab.click("Save")
    expect text_of(tab, ".alert") == problem
  }
}

test "a bid on a choice lot says how many it's for" {
  tab = open_tab("/absent")
  tab.click("Leave a bid")
  fill(tab, [
    ("Lot number", "8"), ("Highest bid", "7.5"), ("Paddle", "12"), ("How many, at most", "6"),
  ])
  tab.click("Save")
  expect rows(tab)[4] == "8 | Oak folding chairs | #1 | 12 Dale Hutchins | $7.50 | 6 | Waiting"
}

test "a written bid that can meet the reserve is prompted to, and buys the lot there" {
  tab = open_tab("/")
  leave_bid(tab, 7, paddle: 901, limit: 2000)
  tab.click("Keypad")
  key_in(tab, "7/")
  expect text_of(tab, ".prompt > *") == "Bid $1,800 for paddle 901 | That meets the reserve."
  key_in(tab, "*;")
  open_bill(tab, "Edith Crane")
  expect rows(tab) == ["7 | 1951 Ford 8N tractor, runs · written bid | $1,800.00"]
  expect text_of(tab, ".total td") == "$2,103.75"
}

test "someone who has bought from a lot can't leave a written bid on it" {
  tab = open_tab("/")
  key_in(tab, "8/ 6+ 12; 3;")
  leave_bid(tab, 8, paddle: 12, limit: 10)
  expect text_of(tab, ".alert") == "Paddle 12 has already bought from that lot."
}
