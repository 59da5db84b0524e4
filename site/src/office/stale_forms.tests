// Forms that are left open while another tab goes on working.
import test_tabs { BrowserTab, css, open_tab }
import ../helpers { click_through, key_in, reply, rows, saved_text, set_saved_text, text_of }

with test_tabs

const refusal =
  "This has changed since the form was opened, so nothing was saved. Close it and open it again."

table Form | address: Str | clicks: Str {
  lot      | "/lots"      | "Edit lot 10"
  choice   | "/lots"      | "Edit lot 11"
  buyer    | "/buyers/12" | "Edit"
  seller   | "/sellers/1" | "Edit"
  terms    | "/buyers/12" | "More > Terms of sale…"
}

fn open_form(form: Form, browser: Str = "tab") -> BrowserTab {
  tab = open_tab(form.address, browser: browser)
  click_through(tab, form.clicks)
  tab
}

fn save(tab: BrowserTab, field: Str, text: Str) {
  if tab.attribute(field, "type") == "checkbox" { tab.click(field) } else { tab.type(field, text) }
  tab.click("Save")
}

test "a reserve that another tab has given a lot outlasts a form that was already open" {
  tab = open_form(:lot)
  save(open_form(:lot), "Reserve", "300")
  save(tab, "Description", "Apple press")
  expect text_of(tab, "dialog .alert") == refusal
  click_through(tab, "Close > Keypad")
  key_in(tab, "10/ 60+ 27;")
  expect reply(tab) == "Not sold. The reserve is $300."
  expect text_of(tab, "h1") == "Cider press with grinder"

  click_through(tab, "Lots > Edit lot 10")
  expect tab.value("Reserve") == "300.00"
  save(tab, "Description", "Apple press")
  tab.click("Keypad")
  expect text_of(tab, "h1, .particulars") == "Apple press | Estate of Walter Hale · Reserve $300"
}

test "another tab's exemption, commission or tax outlasts a form that was already open" {
  (form, theirs, text, ours, total) = each(
    (Form.buyer, "Pays no sales tax", "", "Phone", "$46.75"),
    (Form.seller, "Commission, %", "10", "Name", "$38.25"),
    (Form.terms, "Sales tax, %", "7", "The auction's name", "$50.02"),
  )
  tab = open_form(form)
  save(open_form(form), theirs, text)
  save(tab, ours, "555-0199")
  expect text_of(tab, ".total td") == total and text_of(tab, "dialog .alert") == refusal
}

test "a payment meanwhile doesn't stop a buyer's form, and is kept" {
  tab = open_form(:buyer)
  open_tab("/buyers/12").click("Take $49.67")
  save(tab, "Phone", "555-0199")
  expect tab.is_visible("Paddle 12 · 555-0199") and tab.is_visible("Nothing to pay")
}

fn expect_to_outlast(ours: Form, theirs: Form, field: Str, text: Str) {
  other = open_form(theirs, browser: "other")
  save(other, field, text)
  corrected = saved_text(other)

  tab = open_form(ours)
  set_saved_text(tab, corrected, is_heard: each(true, false))
  buttons: List<Str> = if ours is :terms { ["Save"] } else { ["Save", "Save", "Remove"] }
  for button in buttons {
    tab.click(button)
    expect saved_text(tab) == corrected and text_of(tab, "dialog .alert") == refusal
  }
}

test "whichever field another tab corrects, an open form neither saves over it nor removes it" {
  set_time_limit(120s)
  (ours, theirs, field, text) = each(
    (Form.choice, Form.choice, "Description", "Lamps"),
    (Form.choice, Form.choice, "Items to choose from", "4"),
    (Form.choice, Form.choice, "Opening bid", "15"),
    (Form.choice, Form.choice, "Reserve", "20"),
    (Form.choice, Form.choice, "The items' names", "Red globe\nCopper\nTin"),
    (Form.choice, Form.seller, "Name", "Hale estate"),
    (Form.buyer, Form.buyer, "Name", "Dale Hutchings"),
    (Form.buyer, Form.buyer, "Phone", "555-0199"),
    (Form.buyer, Form.buyer, "Pays no sales tax", ""),
    (Form.seller, Form.seller, "Name", "Hale estate"),
    (Form.seller, Form.seller, "Commission, %", "10"),
    (Form.terms, Form.terms, "The auction's name", "Spring sale"),
    (Form.terms, Form.terms, "Buyer's premium, %", "15"),
    (Form.terms, Form.terms, "Sales tax, %", "7"),
    (Form.terms, Form.terms, "Commission for new sellers, %", "15"),
  )
  expect_to_outlast(ours, theirs, field, text)
}

// This one needs Chromium, which would slow all the others.
test "an open form doesn't put a lot back with the seller that another tab took it from" {
  expect_to_outlast(:choice, :choice, "Seller", "Ned")
}

test "work that leaves an open form's fields alone doesn't stop its save, and is all kept" {
  set_time_limit(120s)
  tab = open_form(each(Form.choice, Form.buyer, Form.seller, Form.terms))
  other = open_form(:lot)
  save(other, "Reserve", "300")
  other.click("Keypad")
  key_in(other, "11/ 20+ 12; a; 15+")
  other.visit("/buyers/12")
  other.click("Take $73.05")
  worked = saved_text(other)
  tab.click("Save")
  expect tab.count(css("dialog")) == 0 and saved_text(tab) == worked
}

test "terms that have changed are refused before the question about paid bills, and after it" {
  is_asked_first = each(false, true)
  tab = open_form(:terms)
  open_tab("/buyers/33").click("Take $66.00")
  tab.type("Buyer's premium, %", "15")
  if is_asked_first { tab.click("Save") }
  save(open_form(:terms), "Sales tax, %", "7")
  tab.click(if is_asked_first { "Change the rates" } else { "Save" })
  expect text_of(tab, "dialog .alert") == refusal and text_of(tab, ".total td") == "$50.02"
}

test "an open form doesn't bring back a lot that another tab has removed" {
  tab = open_tab("/lots")
  tab.click("Edit lot 12")
  click_through(open_tab("/lots"), "Edit lot 12 > Remove")
  tab.click("Save")
  expect text_of(tab, "dialog .alert") == "There's no lot 12."
  tab.click("Close")
  expect rows(tab).size == 11
}
