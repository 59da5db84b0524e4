// What the page's tests share. Look here before writing out a step by hand.
import json
import test_tabs { BrowserTab, css, open_tab }
import ./rules/auction { Auction, Terms }
import ./rules/spreadsheet

// Presses each key of a script, in which ";" stands for Enter and "_" for Space. Spaces are only
// for the reader.
pub fn key_in(tab: BrowserTab, script: Str) {
  for sign in script.chars {
    match sign {
      ' ' => {}
      ';' => tab.press("enter")
      '_' => tab.press("space")
      else => tab.press("{sign}")
    }
  }
}

pub fn text_of(tab: BrowserTab, selector: Str) -> Text { tab.texts(css(selector)).join(" | ") }

pub fn reply(tab: BrowserTab) -> Text { text_of(tab, ".reply") }

pub fn fill(tab: BrowserTab, entries: [(Str, Str)]) {
  for (label, text) in entries { tab.type(label, text) }
}

// Each row of the one table that's showing. Empty cells are left out, as are a bill's Move buttons
// and a long list's spacers.
pub fn rows(tab: BrowserTab, within: Str = "tbody") -> List<Text> {
  var found = List<Text>()

  // A spacer with no height isn't counted, though it comes first.
  for row in 1..=tab.count(css("{within} tr")) + 1 {
    cells = tab.texts(css("{within} tr:nth-child({row}) > :not(.move)"))
      .filter(cell => not cell.is_empty())
    if not cells.is_empty() { found.push(cells.join(" | ")) }
  }

  found
}

// The auction as the browser holds it. It's none until something has changed.
pub fn saved_text(tab: BrowserTab) -> Text? { tab.stored(:unsent, "auction") }

// Saves as another tab would. Without `is_heard`, the news doesn't reach this one.
pub fn set_saved_text(tab: BrowserTab, text: Str?, is_heard: Bool = true) {
  tab.store(:unsent, "auction", text, is_heard: is_heard)
}

// An auction that has the lots of a pasted catalog, and no buyers yet.
pub fn auction_of(catalog: Str, terms: Terms = Terms {}) -> Auction {
  var auction = Auction(terms)
  _ = spreadsheet.add_lots(edit auction, catalog)
  auction
}

// Opens a tab on this auction, in place of the sample.
pub fn open_auction(auction: Auction, address: Str = "/") -> BrowserTab {
  tab = open_tab(address)
  set_saved_text(tab, json.encode(auction))
  tab
}
