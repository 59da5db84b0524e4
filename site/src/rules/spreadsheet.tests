import ./money { exact, spoken }

fn entries(text: Str) -> List<Entry> {
  var auction = Auction()
  _ = add_lots(edit auction, text)
  auction.lots.keys().filter_map(number => catalog.entry_for(auction, number))
}

fn problem(text: Str) -> Text {
  _ = entries(text) catch refusal { return refusal.message() }
  ""
}

test "pasted cells are read, without their headings or blank rows" {
  expect entries("Lot\tWhat\tWho\r\n7\tPlow, red\tNed\t$1,000\t1500\t2\r\n\t\t\r\n") == [
    Entry {
      number: 7,
      title: "Plow, red",
      seller: "Ned",
      opening: 1000,
      reserve: 1500,
      quantity: 2,
      names: ["", ""],
    },
  ]
}

test "a description may have quotes round it, or an inch mark in it" {
  expect entries("1,\"Plow, red\",Ned\n2, 12\" skillet, Ned").map(it => it.title)
    == ["Plow, red", "12\" skillet"]
}

test "a row that can't be used is named" {
  expect problem("1,Plow,Ned\n1,Saw,Ned") == "Row 2: There's already a lot 1."
  expect problem("1A,Plow,Ned") == "Row 1: The lot number can't be read."
  expect problem("1,Plow,red,Ned") == "Row 1: The opening bid can't be read."
  expect problem("1,Plow,Ned,,,100") == "Row 1: The number of items can't be read."
  expect problem("1,Plow,Ned,1,2,3,4") == "Row 1: There are more than six columns."
  expect problem("1,Plow") == "Row 1: A lot needs a description and a seller."
}

test "$1,500 between commas isn't an opening bid of $1 and a reserve of $500" {
  expect problem("21, Tractor, Ned, $1,500") == "Row 1: Leave the comma out of its price."
}

test "a first row that lacks its number isn't dropped as the headings" {
  expect problem("\tPlow\tNed\n2\tSaw\tNed") == "Row 1: The lot number can't be read."
}

test "two ditto marks don't swallow the lot between them" {
  expect problem("1\tChair\tNed\n2\tTable\t\"\n3\tLamp\t\"")
    == "Row 2: Its quotation marks don't pair up."
}

test "a column that's headed Reserve isn't read as the opening bid" {
  expect problem("Lot\tItem\tSeller\tReserve\n1\tTractor\tNed\t1800")
    == "Row 1: The reserve has to be in column 5."
}

// How a person might write a cell. A ditto mark stands for the same value as the row above.
type Style = plain | as_called | as_billed | ditto

fn written(price: Price, style: Style) -> Text {
  match style {
    :plain => "{price}"
    :as_called => spoken(price)
    :as_billed => exact(price)
    :ditto => "\""
  }
}

test "however its prices are written, a catalog is read as it's meant or is refused" (
  opening: Price,
  reserve: Price?,
  styles: [(Style, Style); 2],
) {
  separator = each("\t", ",", ", ")
  var text = ""
  for at, (first, second) in styles {
    var cells: List<Text> = ["{at + 1}", "Plow", "Ned", written(opening, first)]
    if reserve is some(least) { cells.push(written(least, second)) }
    text.add("{cells.join(separator)}\n")
  }

  found = entries(text) catch _ {
    is_split = separator != "\t" and max(opening, reserve else opening) >= 1000

    // Nobody could tell whether $1,500.00 is one price or two.
    is_ambiguous =
      reserve is some(least) and 100 <= least < 1000 and text.contains("{spoken(opening)},{least}")
    expect text.has('"') or is_split or is_ambiguous
    return
  }

  meant = Entry {
    number: 1,
    title: "Plow",
    seller: "Ned",
    opening,
    reserve,
    quantity: 1,
    names: [""],
  }

  expect found == [meant, Entry { ..meant, number: 2 }]
}

test "headings are accepted in their own order, and with no two swapped" {
  var headings = ["Lot", "Description", "Seller", "Opening bid", "Reserve", "Quantity"]
  (a, b) = (each(0..6), each(0..6))
  headings.swap(a, b)
  expect problem("{headings.join(",")}\n1,2,3,4,5,6").is_empty() == (a == b)
}

test "two plain prices, and a description on two lines, are still read" {
  [entry] = entries("1,\"Plow,\nred\",Ned,100,500") else panic("there's one row")
  expect entry.title == "Plow,\nred" and entry.opening == 100 and entry.reserve == 500
}
