// What the page's tests share. Look here before writing out a step by hand.
import json
import test_tabs { BrowserTab, css, open_tab }
import ./rules/auction { Auction, Terms }
import ./rules/spreadsheet

// Presses each key of a script, in which ";" stands for Enter and "_" for Space. Spaces are only
// for the reader.
pub fn key_in(tab: BrowserTab, script: Str) {
  for sign in script.chars {
    match sign {
      ' ' => {}
      ';' => tab.press("enter")
      '_' => tab.press("space")
      else => tab.press("{sign}")
    }
  }
}

// Clicks each label of a path such as "Lots > Edit lot 7 > Save".
pub fn click_through(tab: BrowserTab, path: Str) {
  for label in path.split_text(" > ") { tab.click(label) }
}

pub fn text_of(tab: BrowserTab, selector: Str) -> Text { tab.texts(css(selector)).join(" | ") }

pub fn reply(tab: BrowserTab) -> Text { text_of(tab, ".reply") }

pub fn fill(tab: BrowserTab, entries: [(Str, Str)]) {
  for (label, text) in entries { tab.type(label, text) }
}

// Each row of the one table that's showing. Empty cells are left out, as are a bill's Move buttons
// and a long list's spacers.
pub fn rows(tab: BrowserTab, within: Str = "tbody") -> List<Text> {
  var found = List<Text>()

  // A spacer with no height isn't counted, though it comes first.
  for row in 1..=tab.count(css("{within} tr")) + 1 {
    cells = tab.texts(css("{within} tr:nth-child({row}) > :not(.move)"))
      .filter(cell => not cell.is_empty())
    if not cells.is_empty() { found.push(cells.join(" | ")) }
  }

  found
}

// The auction as the browser holds it. It's none until something has changed.
pub fn saved_text(tab: BrowserTab) -> Text? { tab.stored(:unsent, "auction") }

// Saves as another tab would. Without `is_heard`, the news doesn't reach this one.
pub fn set_saved_text(tab: BrowserTab, text: Str?, is_heard: Bool = true) {
  tab.store(:unsent, "auction", text, is_heard: is_heard)
}

// An auction that has the lots of a pasted catalog, and no buyers yet.
pub fn auction_of(catalog: Str, terms: Terms = Terms {}) -> Auction {
  var auction = Auction(terms)
  _ = spreadsheet.add_lots(edit auction, catalog)
  auction
}

// Opens a tab on this auction, in place of the sample.
pub fn open_auction(auction: Auction, address: Str = "/") -> BrowserTab {
  tab = open_tab(address)
  set_saved_text(tab, json.encode(auction))
  tab
}

// The errands below start from any screen. They go by the links, since a visit would forget what
// there is to undo.

pub fn open_bill(tab: BrowserTab, name: Str) { click_through(tab, "Buyers > {name}") }

pub fn leave_bid(tab: BrowserTab, lot: Int, paddle: Int, limit: Int) {
  click_through(tab, "Absentees > Leave a bid")
  fill(tab, [("Lot number", "{lot}"), ("Highest bid", "{limit}"), ("Paddle", "{paddle}")])
  tab.click("Save")
}

pub fn withdraw_bid(tab: BrowserTab, lot: Int, paddle: Int) {
  click_through(tab, "Absentees > Withdraw {paddle} from lot {lot}")
}

// Returns the text of the file.
pub fn save_backup(tab: BrowserTab) -> Text {
  click_through(tab, "More > Backups… > Save a backup > Close")
  tab.downloads()[0].text()
}

// This stops before "Replace", which a backup that's refused never gets to.
pub fn open_backup(tab: BrowserTab, text: Str) {
  click_through(tab, "More > Backups…")
  tab.add_file("sale.json", "application/json", text.bytes)
  tab.type(css("input[type=file]"), "sale.json")
}

pub fn open_sample(tab: BrowserTab) { click_through(tab, "More > Open the sample… > Replace") }

pub fn start_auction(tab: BrowserTab, name: Str) {
  click_through(tab, "More > Start a new auction…")
  tab.type("The auction's name", name)
  tab.click("Replace and start")
}
