// Forms that are left open while another tab goes on working.
import test_tabs { BrowserTab, css, open_tab }
import ../helpers { key_in, reply, text_of }

with test_tabs

const refusal =
  "This has changed since the form was opened, so nothing was saved. Close it and open it again."

table Form | address: Str | clicks: Str             | name_field: Str {
  lot      | "/lots"      | "Edit lot 10"           | "Description"
  buyer    | "/buyers/12" | "Edit"                  | "Name"
  seller   | "/sellers/1" | "Edit"                  | "Name"
  terms    | "/buyers/12" | "More > Terms of sale…" | "The auction's name"
}

fn open_form(form: Form) -> BrowserTab {
  tab = open_tab(form.address)
  for label in form.clicks.split_text(" > ") { tab.click(label) }
  tab
}

fn save(tab: BrowserTab, field: Str, text: Str) {
  if tab.attribute(field, "type") == "checkbox" { tab.click(field) } else { tab.type(field, text) }
  tab.click("Save")
}

test "a reserve that another tab has given a lot outlasts a form that was already open" {
  tab = open_form(:lot)
  save(open_form(:lot), "Reserve", "300")
  save(tab, "Description", "Apple press")
  expect text_of(tab, "dialog .alert") == refusal
  for label in ["Close", "Keypad"] { tab.click(label) }
  key_in(tab, "10/ 60+ 27;")
  expect reply(tab) == "Not sold. The reserve is $300."
  expect text_of(tab, "h1") == "Cider press with grinder"

  for label in ["Lots", "Edit lot 10"] { tab.click(label) }
  expect tab.value("Reserve") == "300.00"
  save(tab, "Description", "Apple press")
  tab.click("Keypad")
  expect text_of(tab, "h1, .particulars") == "Apple press | Estate of Walter Hale · Reserve $300"
}

test "so does an exemption, a commission or a tax" {
  (form, theirs, text, ours, total) = each(
    (Form.buyer, "Pays no sales tax", "", "Phone", "$46.75"),
    (Form.seller, "Commission, %", "10", "Name", "$38.25"),
    (Form.terms, "Sales tax, %", "7", "The auction's name", "$50.02"),
  )
  tab = open_form(form)
  save(open_form(form), theirs, text)
  save(tab, ours, "555-0199")
  expect text_of(tab, ".total td") == total and text_of(tab, "dialog .alert") == refusal
}

test "a payment meanwhile doesn't stop a buyer's form, and is kept" {
  tab = open_form(:buyer)
  open_tab("/buyers/12").click("Take $49.67")
  save(tab, "Phone", "555-0199")
  expect tab.is_visible("Paddle 12 · 555-0199") and tab.is_visible("Nothing to pay")
}
