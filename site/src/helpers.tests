import test_tabs { BrowserTab, css }

// Presses each key of a script, in which ";" stands for Enter and spaces are only for the reader.
pub fn key_in(tab: BrowserTab, script: Str) {
  for sign in script.chars {
    if sign != ' ' {
      tab.press(if sign == ';' { "enter" } else { "{sign}" })
    }
  }
}

pub fn text_of(tab: BrowserTab, selector: Str) -> Text { tab.texts(css(selector)).join(" | ") }

pub fn reply(tab: BrowserTab) -> Text { text_of(tab, ".reply") }

pub fn fill(tab: BrowserTab, entries: [(Str, Str)]) {
  for (label, text) in entries { tab.type(label, text) }
}

// Each row of the one table that's showing, without its empty cells.
pub fn rows(tab: BrowserTab, within: Str = "tbody") -> List<Text> {
  List.filled_by(tab.count(css("{within} tr")), row => {
    tab.texts(css("{within} tr:nth-child({row + 1}) > *"))
      .filter(cell => not cell.is_empty())
      .join(" | ")
  })
}
