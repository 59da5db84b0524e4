import test_tabs { open_tab }
import ../helpers { click_through, fill, key_in, open_bill, rows, text_of }

with test_tabs

test "a bill lists each item, and adds the premium and then the tax" {
  tab = open_tab("/")
  key_in(tab, "11/ 17.5+ 12; ac;")
  open_bill(tab, "Dale Hutchins")
  expect rows(tab) == [
    "1 | Box of hand planes and spokeshaves | $42.50",
    "11 | Barn lanterns: Red globe (A) | $17.50",
    "11 | Barn lanterns: Tin (C) | $17.50",
  ]
  expect rows(tab, within: "tfoot") == [
    "Hammer total | $77.50",
    "Buyer's premium, 10% | $7.75",
    "Sales tax, 6.25% | $5.33",
    "Total | $90.58",
  ]
}

test "a sale that's reopened after it was paid for becomes a refund" {
  tab = open_tab("/buyers/33")
  tab.click("Take $66.00")
  expect tab.is_disabled("Nothing to pay")
  tab.click("Keypad")
  key_in(tab, "2r 33; 1; 20+ 12;")
  tab.click("Buyers")
  expect rows(tab)[..3] == [
    "12 | Dale Hutchins | To pay | 2 | $73.05 | $73.05",
    "27 | Rosa Alvarez | No bill | 0 | $0.00 | $0.00",
    "33 | Old Mill Antiques | Refund due | 1 | $33.00 | −$33.00",
  ]
  tab.click("Old Mill Antiques")
  expect rows(tab, within: "tfoot")[2..]
    == ["Sales tax, exempt | $0.00", "Total | $33.00", "Paid | $66.00", "Refund due | $33.00"]
  click_through(tab, "Refund $33.00 > All buyers")
  expect rows(tab)[2] == "33 | Old Mill Antiques | Paid | 1 | $33.00 | $0.00"
}

test "a paddle that won before it was registered can be named afterward" {
  tab = open_tab("/")
  key_in(tab, "200+ 7;;")
  open_bill(tab, "Name needed")
  tab.click("Edit")
  tab.type("Name", "Gus")
  tab.click("Save")
  tab.visit("/buyers/bills")
  expect text_of(tab, ".paper h2") == "Gus | Dale Hutchins | Old Mill Antiques"
}

test "a buyer is registered under a free paddle, and can be removed again" {
  tab = open_tab("/buyers")
  tab.click("Register a buyer")
  fill(tab, [("Name", "Gus"), ("Paddle number", "12")])
  tab.click("Save")
  expect text_of(tab, ".alert") == "Someone already has paddle 12."
  tab.type("Paddle number", "1300")
  tab.click("Save")
  expect rows(tab)[8] == "1300 | Gus | No bill | 0 | $0.00 | $0.00"
  click_through(tab, "Gus > Edit > Remove")
  expect rows(tab).size == 8
}

test "a buyer who shows an exemption at the desk loses the tax" {
  tab = open_tab("/buyers/12")
  click_through(tab, "Edit > Pays no sales tax > Save")
  expect text_of(tab, "tfoot td") == "$42.50 | $4.25 | $0.00 | $46.75"
}

test "the address of a bill says so if nobody has that paddle" {
  expect open_tab("/buyers/77").is_visible("Nobody has paddle 77.")
}
