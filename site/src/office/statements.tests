import test_tabs { css, open_tab }
import ../helpers { click_through, key_in, rows, text_of }

with test_tabs

test "each seller is due the hammer total, less their own commission" {
  tab = open_tab("/")
  key_in(tab, "8/ 7.25+ 48; 7;")
  tab.click("Sellers")
  expect rows(tab) == [
    "Estate of Walter Hale | 1 | 7 | $42.50 | $8.50 | $34.00",
    "Marjorie Ives | 2 | 6 | $60.00 | $15.00 | $45.00",
    "Tolland Grange | 7 | 3 | $50.75 | $6.34 | $44.41",
  ]
  tab.click("Tolland Grange")
  expect tab.is_visible("7 of 10 items sold")
    and rows(tab)[6] == "8 | Oak folding chairs (G) | $7.25"
  expect rows(tab, within: "tfoot")
    == ["Hammer total | $50.75", "Commission, 12.5% | −$6.34", "Due to seller | $44.41"]
  expect tab.texts(css(".returns li")) == [
    "Lot 3, Parlor pump organ, needs bellows",
    "Lot 8, Oak folding chairs (H)",
    "Lot 12, Schoolhouse clock",
  ]
}

test "a corrected commission applies to what's already sold" {
  tab = open_tab("/sellers/2")
  tab.click("Edit")
  tab.type("Commission, %", "10")
  tab.click("Save")
  tab.visit("/sellers/statements")
  expect text_of(tab, ".total td") == "$34.00 | $54.00 | $0.00"
}

test "a new seller needs a name of their own" {
  tab = open_tab("/sellers")
  tab.click("Add a seller")
  for (name, problem) in [
    (" ", "Give the seller a name."),
    ("MARJORIE IVES", "There's already a seller with that name."),
    ("Ned", ""),
  ] {
    tab.type("Name", name)
    tab.click("Save")
    expect text_of(tab, ".alert") == problem
  }

  expect rows(tab)[2] == "Ned | 0 | 0 | $0.00 | $0.00 | $0.00"
}

test "only a seller with no lots can be removed, and their address then says that they're gone" {
  tab = open_tab("/sellers")
  click_through(tab, "Tolland Grange > Edit > Remove")
  expect text_of(tab, ".alert") == "A seller who has lots can't be removed."
  click_through(tab, "Close > All sellers > Add a seller")
  tab.type("Name", "Ned")
  click_through(tab, "Save > Ned > Edit > Remove")
  expect tab.address() == "/sellers" and rows(tab).size == 3
  tab.visit("/sellers/4")
  expect tab.is_visible("There's no such seller.")
}
