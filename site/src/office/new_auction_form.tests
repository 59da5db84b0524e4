import test_tabs { open_tab }
import ../helpers { click_through }

with test_tabs

test "a new auction is offered the last one's rates and no name, and keeps what's typed" {
  fields = [
    "The auction's name",
    "Buyer's premium, %",
    "Sales tax, %",
    "Commission for new sellers, %",
  ]
  tab = open_tab("/")
  click_through(tab, "More > Start a new auction…")
  expect fields.map(field => tab.value(field)) == ["", "10.000", "6.250", "20.000"]
  tab.type("The auction's name", " Spring sale ")
  tab.type("Commission for new sellers, %", "15")
  tab.click("Replace and start")
  expect tab.address() == "/lots"
  click_through(tab, "More > Terms of sale…")
  expect fields.map(field => tab.value(field)) == ["Spring sale", "10.000", "6.250", "15.000"]
}
