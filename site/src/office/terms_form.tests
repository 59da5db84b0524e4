import test_tabs { BrowserTab, css, open_tab }
import ../helpers { click_through, fill, key_in, reply, saved_text, text_of }

with test_tabs

fn save_rates(tab: BrowserTab, premium: Str, tax: Str) {
  click_through(tab, "More > Terms of sale…")
  fill(tab, [("Buyer's premium, %", premium), ("Sales tax, %", tax)])
  tab.click("Save")
}

test "new terms change the bills" {
  tab = open_tab("/buyers/12")
  save_rates(tab, "20", "8.875")
  expect text_of(tab, "tfoot td") == "$42.50 | $8.50 | $4.53 | $55.53"
}

test "a new rate only alters a paid bill once that's confirmed" {
  tab = open_tab("/buyers/33")
  tab.click("Take $66.00")
  save_rates(tab, "10", "7")
  expect tab.count(css("dialog")) == 0
  saved = saved_text(tab)

  save_rates(tab, "15", "7")
  expect text_of(tab, "tfoot td") == "$60.00 | $6.00 | $0.00 | $66.00 | $66.00 | $0.00"
  expect tab.is_visible("1 paid bill goes up by $3.00.")
  tab.click("Cancel")
  expect saved_text(tab) == saved

  click_through(tab, "Save > Change the rates")
  expect text_of(tab, "tfoot td") == "$60.00 | $9.00 | $0.00 | $69.00 | $66.00 | $3.00"
  expect tab.count(css("dialog")) == 0
}

// Paddle 33 is exempt and has paid $66.00, 12 has paid $49.67, and 27 has a bill but hasn't paid.
test "whichever way the rates move, the paid bills that would change are counted first" {
  set_time_limit(120s)
  (premium, tax, warning) = each(
    ("10", "7", "1 paid bill goes up by $0.35."),
    ("10", "0", "1 paid bill goes down by $2.92."),
    ("15", "6.25", "2 paid bills change, and in all go up by $5.27."),
    ("5", "6.25", "2 paid bills change, and in all go down by $5.25."),
    ("15", "0", "2 paid bills change, and in all go up by $2.21."),
    ("5", "18.015", "2 paid bills change, for a net change of $0.00."),
    ("10", "6.26", "1 paid bill goes up by $0.01."),
    ("10", "6.255", ""),
  )
  tab = open_tab("/")
  key_in(tab, "200+ 27;")
  for (address, label) in [("/buyers/33", "Take $66.00"), ("/buyers/12", "Take $49.67")] {
    tab.visit(address)
    tab.click(label)
  }

  saved = saved_text(tab)
  save_rates(tab, premium, tax)
  expect (saved_text(tab) == saved) == (warning != "")
  expect if warning == "" { tab.count(css("dialog")) == 0 } else { tab.is_visible(warning) }
}

test "a confirmation doesn't cover a bill that's paid while the question is open" {
  tab = open_tab("/buyers/33")
  tab.click("Take $66.00")
  save_rates(tab, "15", "6.25")
  open_tab("/buyers/12").click("Take $49.67")
  tab.click("Change the rates")
  expect text_of(tab, "dialog .alert").starts_with("Another tab has changed the paid bills")
  expect text_of(tab, ".total td") == "$66.00 | $0.00"
  tab.click("Save")
  expect tab.is_visible("2 paid bills change, and in all go up by $5.27.")
}

test "Enter means Sold again, whether the new rate is confirmed or declined" {
  tab = open_tab("/buyers/33")
  click_through(tab, "Take $66.00 > Keypad")
  key_in(tab, "*")
  save_rates(tab, "15", "6.25")
  click_through(tab, each("Change the rates", "Cancel > Close"))
  key_in(tab, ";")
  expect reply(tab) == "Lot 4 sold to 901 (Edith Crane) for $140."
}
