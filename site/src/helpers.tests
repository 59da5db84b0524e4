import test_tabs { BrowserTab, css }

// Presses each key of a script, in which ";" stands for Enter and spaces are only for the reader.
pub fn key_in(tab: BrowserTab, script: Str) {
  for sign in script.chars {
    if sign != ' ' {
      tab.press(if sign == ';' { "enter" } else { "{sign}" })
    }
  }
}

pub fn text_of(tab: BrowserTab, selector: Str) -> Text { tab.texts(css(selector)).join(" | ") }

pub fn reply(tab: BrowserTab) -> Text { text_of(tab, ".reply") }
