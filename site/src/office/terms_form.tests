import test_tabs { BrowserTab, css, open_tab }
import ../helpers { fill, text_of }

with test_tabs

fn save_rates(tab: BrowserTab, premium: Str, tax: Str) {
  for label in ["More", "Terms of sale…"] { tab.click(label) }
  fill(tab, [("Buyer's premium, %", premium), ("Sales tax, %", tax)])
  tab.click("Save")
}

test "a new rate only alters a paid bill once that's confirmed" {
  tab = open_tab("/buyers/33")
  tab.click("Take $66.00")
  save_rates(tab, "10", "7")
  expect tab.count(css("dialog")) == 0
  saved = tab.stored(:unsent, "auction")

  save_rates(tab, "15", "7")
  expect text_of(tab, "tfoot td") == "$60.00 | $6.00 | $0.00 | $66.00 | $66.00 | $0.00"
  expect tab.is_visible("1 paid bill goes up by $3.00.")
  tab.click("Cancel")
  expect tab.stored(:unsent, "auction") == saved

  for label in ["Save", "Change the rates"] { tab.click(label) }
  expect text_of(tab, "tfoot td") == "$60.00 | $9.00 | $0.00 | $69.00 | $66.00 | $3.00"
  expect tab.count(css("dialog")) == 0
}
