import test_tabs { css, open_tab }

with test_tabs

test "a first visit shows the sample in the middle of a lot, with a written bid due" {
  tab = open_tab("/")
  expect tab.texts(css("h1")) == ["Blacksmith's anvil, 140 lb"]
  expect tab.texts(css(".standing")) == ["The room has it at $130 asking $140"]
  expect tab.texts(css(".ladder li")) == ["for 901 $100", "room $110", "for 901 $120", "room $130"]
  expect tab.texts(css(".prompt strong")) == ["Bid $140 for paddle 901"]
  expect tab.texts(css(".written")) == ["901 Edith Crane to $180 in"]
}

test "an unknown address leads back to the keypad" {
  tab = open_tab("/nowhere")
  tab.click("Back to the keypad")
  expect tab.is_visible("Blacksmith's anvil, 140 lb")
}
