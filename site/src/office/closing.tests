import test_tabs { BrowserTab, css, open_tab, wait }
import ../helpers { auction_of, click_through, key_in, open_auction, rows, text_of }

with test_tabs

// Lots 4 to 12 of the sample, one to a line.
const rest_of_the_sale = [
  "*;",
  "60+ 33; ad; 30+ *;; -",
  "*;",
  "2150+ 48;",
  "7.25+ 56; 6; 3+ 12; *",
  "* 475+ 27;",
  "-",
  "12.5+ 12; *",
  "65+ 56;",
]

fn sell_everything() -> BrowserTab {
  tab = open_tab("/")
  for keys in rest_of_the_sale { key_in(tab, keys) }
  tab
}

test "a whole sale ends with bills that match the sellers' proceeds and the fees" {
  set_time_limit(120s)
  tab = sell_everything()
  expect tab.is_visible("The bills are ready, with 3 items left unsold.")
  tab.click("Buyers' bills")
  expect text_of(tab, ".total td")
    == "$100.51 | $555.16 | $198.00 | $2,512.81 | $126.81 | $163.63 | $233.75 | $81.81"
  tab.click("Totals")
  expect text_of(tab, ".stats dd") == "23 of 26 | $3,409.50 | $0.00 | $3,972.48"
  expect text_of(tab, ".billed strong") == "$3,972.48" and tab.is_visible("Balances to the cent")
  expect text_of(tab, ".shares dd") == "$2,713.69 | $695.81 | $340.95 | $222.03 | $3,972.48"
  expect rows(tab) == [
    "3 | Parlor pump organ, needs bellows | Tolland Grange | Passed",
    "5 | Stoneware crocks: Churn (E) | Marjorie Ives | Passed",
    "10 | Cider press with grinder | Estate of Walter Hale | Passed",
  ]
}

test "the bar gives each share its part of the width" {
  tab = open_tab("/totals")
  widths = tab.bounding_boxes(css(".bar i")).map(box => box.width)

  // These are $79.00, $23.50, $10.25 and $2.92, out of $115.67.
  whole = tab.bounding_box(css(".bar")).width
  expect widths.map(width => (width / whole * 100.0).to_fixed(0)) == ["68", "20", "9", "3"]
}

test "a refund that's due isn't hidden by what others owe" {
  tab = open_tab("/buyers/33")
  click_through(tab, "Take $66.00 > Keypad")
  key_in(tab, "2r")
  tab.click("Totals")
  expect text_of(tab, ".stats dd") == "1 of 26 | $42.50 | $66.00 | $49.67 | $66.00"
  expect rows(tab)[0] == "2 | Painted milk cans: Red (A) | Marjorie Ives | Still to be sold"
}

test "a long list of unsold goods prints whole, wherever it's scrolled to" {
  set_time_limit(120s)
  tab = open_auction(
    auction_of(List.filled_by(400, i => "{i + 1}, Box, Hale").join("\n")),
    address: "/totals",
  )
  tab.scroll_by(css(".unsold"), 0.0, each(0.0, 5000.0))
  expect tab.count(css("tbody tr")) < 100
  tab.set_printing(true)
  wait(1s)
  expect tab.texts(css("tbody tr")) == List.filled_by(400, i => "{i + 1} Box Hale Still to be sold")

  // Nothing around the rows is short enough to cut them off.
  last = tab.bounding_box(css("tbody tr", text: "400 Box Hale Still to be sold"))
  for frame in tab.bounding_boxes(css(".unsold, :has(.unsold)")) {
    expect last.y + last.height <= frame.y + frame.height
  }

  tab.set_printing(false)
  expect 0 < tab.count(css("tbody tr")) < 100
}
