import test_tabs { BrowserTab, open_tab }
import ./helpers {
  click_through, key_in, open_backup, open_bill, open_sample, reply, save_backup, saved_text,
  set_saved_text, start_auction, text_of,
}

with test_tabs

test "undo takes back a sale and then its bid, and redo puts them back" {
  tab = open_tab("/")
  expect tab.is_disabled("Undo")
  key_in(tab, "200+ 5+ 27;")
  tab.press("ctrl+z")
  expect reply(tab) == "Undid the sale to paddle 27."
  expect text_of(tab, ".latest h2 small") == "$102.50 so far"
  tab.press("ctrl+z")
  expect reply(tab) == "Undid the $200 bid." and tab.is_disabled("Undo")
  click_through(tab, "Redo > Redo")
  expect text_of(tab, ".latest h2 small") == "$302.50 so far"
}

test "undo and redo name each step, and say when there's nothing to redo" {
  tab = open_tab("/")
  key_in(tab, "10/ 12W")
  for (button, news) in [
    ("Undo", "Undid putting lot 12 in a group."),
    ("Undo", "Undid the move to lot 10."),
    ("Redo", "Redid the move to lot 10."),
    ("Redo", "Redid putting lot 12 in a group."),
  ] {
    tab.click(button)
    expect reply(tab) == news
  }

  tab.press("ctrl+shift+z")
  expect reply(tab) == "There's nothing to redo."
  expect text_of(tab, ".particulars") == "Lots 10 and 12"
}

test "the keypad works straight after a click on Undo" {
  tab = open_tab("/")
  key_in(tab, "*;")
  tab.click("Undo")
  key_in(tab, ";")
  expect reply(tab) == "Lot 4 sold to 901 (Edith Crane) for $140."
}

test "undo never erases another tab's work" {
  first = open_tab("/")
  second = open_tab("/")
  key_in(first, "200+")
  key_in(second, "27;")
  first.press("ctrl+z")
  expect reply(first) == "There's nothing to undo."
  expect text_of(first, ".latest h2 small") == "$302.50 so far"
}

test "undo doesn't erase another tab's work that this tab hasn't heard of yet" {
  tab = open_tab("/")
  key_in(tab, "200+ 27;")
  after_sale = saved_text(tab)
  tab.press("ctrl+z")
  set_saved_text(tab, after_sale, is_heard: false)
  tab.press("ctrl+z")
  expect text_of(tab, ".latest h2 small") == "$302.50 so far"
}

test "if the browser can't save, the sale goes on under a warning" {
  tab = open_tab("/")
  key_in(tab, "200+")
  tab.set_storage_full(true)
  key_in(tab, "27; 50+")
  expect text_of(tab, ".trouble").starts_with("This browser isn't saving.")
  expect text_of(tab, ".latest h2 small") == "$302.50 so far"
  tab.set_storage_full(false)
  key_in(tab, "+")
  tab.reload()
  expect text_of(tab, ".standing strong") == "$55" and text_of(tab, ".trouble") == ""
}

test "a saved auction that can't be read isn't silently replaced by the sample" {
  tab = open_tab("/")
  set_saved_text(tab, "nonsense")
  tab.reload()
  expect text_of(tab, ".trouble").starts_with("The saved auction couldn't be read")
}

test "a saved auction that can't be read isn't replaced by the next key" {
  tab = open_tab("/")
  set_saved_text(tab, "nonsense")
  key_in(tab, "+")
  expect saved_text(tab) == "nonsense"
}

test "on every screen, an unreadable auction stays until it's replaced, and can be saved to a file" {
  set_time_limit(120s)
  (address, clicks) = each(
    ("/", "Make this bid"),
    ("/lots", "Go to lot 9"),
    ("/absent", "Withdraw 901 from lot 4"),
    ("/buyers/33", "Take $66.00"),
    ("/sellers/1", "Edit > Save"),
    ("/", "More > Terms of sale… > Save"),
  )
  tab = open_tab(address)
  set_saved_text(tab, "nonsense")
  click_through(tab, clicks)
  expect saved_text(tab) == "nonsense"

  tab.visit("/")
  expect save_backup(tab) == "nonsense"

  open_sample(tab)
  tab.click("Bid")
  expect reply(tab) == "$140 bid in the room." and text_of(tab, ".trouble") == ""
}

test "an unreadable auction's replacement can be used even if the browser can't save" {
  tab = open_tab("/")
  set_saved_text(tab, "nonsense")
  tab.set_storage_full(true)
  open_sample(tab)
  key_in(tab, "200+ 27;")
  expect text_of(tab, ".latest h2 small") == "$302.50 so far"
}

test "the browser asks before a reload loses sales that it couldn't save, and only then" {
  is_full = each(false, true)
  tab = open_tab("/")
  tab.set_storage_full(is_full)
  key_in(tab, "200+ 27;")
  open_bill(tab, "Rosa Alvarez")
  tab.back()
  expect tab.address() == "/buyers" and tab.browser_messages().is_empty()
  tab.reload()
  expect tab.browser_messages().has("Leave site?") == is_full
}

// The first tab couldn't save a sale, and so has missed the payment that the second then took.
fn after_missed_payment() -> (BrowserTab, BrowserTab) {
  first = open_tab("/")
  first.set_storage_full(true)
  key_in(first, "200+ 27;")
  first.set_storage_full(false)
  second = open_tab("/buyers/33")
  second.click("Take $66.00")
  (first, second)
}

test "undo in a tab that couldn't save doesn't erase another tab's payment" {
  (first, second) = after_missed_payment()
  first.press("ctrl+z")
  second.reload()
  expect text_of(second, "tfoot tr").ends_with("Paid $66.00 | Still to pay $0.00")
  expect text_of(first, ".trouble").starts_with("This browser isn't saving.")
}

test "whatever this tab has missed, and however, nothing but a replacement saves over it" {
  set_time_limit(120s)
  (is_full, is_readable) = each((true, true), (true, false), (false, false))
  is_heard = each(true, false)
  clicks = each(
    "Undo > Bid > Undo > Redo",
    "Redo > Undo > Undo",
    "Bid > Bid > Undo",
    "Go to lot 9 > Pass > Pass > Reopen",
  )
  tab = open_tab("/")
  key_in(tab, "200+")
  theirs = if is_readable {
    (saved_text(tab) else panic("the bid was saved")).replace(`"paid":0.00`, `"paid":5.00`)
  } else {
    "nonsense"
  }

  tab.set_storage_full(is_full)
  key_in(tab, "27; 50+")
  tab.click("Undo")
  tab.set_storage_full(false)
  set_saved_text(tab, theirs, is_heard: is_heard)
  for label in clicks.split_text(" > ") {
    if not tab.is_disabled(label) { tab.click(label) }
    expect saved_text(tab) == theirs and text_of(tab, ".trouble") != ""
  }
}

test "a tab that has missed a payment keeps up with the sale, and can back it up" {
  (first, second) = after_missed_payment()
  key_in(first, "10/ 60+ 12;")
  expect read_auction(save_backup(first))?.last_sale == 4
  second.reload()
  expect text_of(second, "tfoot tr").ends_with("Paid $66.00 | Still to pay $0.00")
}

test "in a tab that has missed a payment, a confirmed replacement is saved over everything" {
  set_time_limit(120s)
  (first, second) = after_missed_payment()
  match each("backup", "sample", "new") {
    "backup" => {
      open_backup(first, save_backup(first))
      first.click("Replace")
    }
    "sample" => open_sample(first)
    else => start_auction(first, "Spring sale")
  }

  expect text_of(first, ".trouble") == ""
  second.reload()
  expect not text_of(second, "tfoot tr").contains("Paid")
}

test "in a tab that has missed a payment, undoing a replacement that wasn't saved erases nothing" {
  (first, second) = after_missed_payment()
  paid = saved_text(second)
  first.set_storage_full(true)
  open_sample(first)
  first.set_storage_full(false)
  first.press("ctrl+z")
  expect saved_text(second) == paid and text_of(first, ".trouble") != ""
}

test "undo saves again once there's room, if no other tab has saved meanwhile" {
  tab = open_tab("/")
  tab.set_storage_full(true)
  key_in(tab, "200+ 27;")
  tab.set_storage_full(false)
  tab.press("ctrl+z")
  expect text_of(tab, ".trouble") == ""
  tab.reload()
  expect text_of(tab, ".standing strong") == "$200"
}

test "having replaced one unreadable auction, a tab doesn't save over the next" {
  tab = open_tab("/")
  set_saved_text(tab, "nonsense")
  open_sample(tab)
  tab.click("Bid")
  set_saved_text(tab, "more nonsense", is_heard: each(true, false))
  tab.press(each("ctrl+z", "+"))
  expect saved_text(tab) == "more nonsense"
}

test "a tab that strikes out its only unsaved bid catches up with what it missed" {
  first = open_tab("/")
  key_in(first, "200+")
  first.set_storage_full(true)
  key_in(first, "+")
  first.set_storage_full(false)
  open_tab("/buyers/33").click("Take $66.00")
  first.press("delete")
  key_in(first, "27;")
  first.press("ctrl+z")
  first.press("ctrl+z")
  first.visit("/buyers/33")
  expect text_of(first, "tfoot tr").ends_with("Paid $66.00 | Still to pay $0.00")
}
