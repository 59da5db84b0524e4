# Live Auction Clerk

A keypad for the clerk at a spoken auction. It keeps pace with the bids, prompts her to bid for
absent buyers, sells choice lots, and has every bill and statement ready when the last hammer falls.

It's a web page with no server, written in Stet. Stet's pages are experimental, and this one has
only been tried in Chromium.

    stet run --watch     # serves it, and prints its address
    stet test            # runs the tests
    stet test --scripts  # also tries the built site, by test/built_site.py, which needs Python
    stet prove           # proves the claims
    stet release         # writes the site to site/dist

## Using it

A first visit opens a sample sale, part way through lot 4. Type a number, and then press the key
that says what it is. Each key on the screen shows what it would do.

| The auctioneer says | You key |
|-|-|
| "I have forty-five" | `45` `+`, or just `+` for the next step |
| (the amber prompt wants a bid) | `*` |
| "Sold, to number twenty-seven" | `27` `Enter`, or just `Enter` for an absent buyer |
| "She'll take two", in a choice | `2` `Enter`, or their letters and `Enter`, or `*` for all |
| "Pass it" | `-` |
| "Hold on, I missed a bid" | `R` reopens the last sale, and `2` `R` all of lot 2 |
| "Let's jump to lot nine" | `9` `/` |

A likely slip, such as an unknown paddle or two prices run together, needs a second press. Ctrl+Z
undoes the changes made since the page was loaded or another tab saved, up to 200 of them.

**Lots** has the catalog, which can be pasted from a spreadsheet, and **Absentees** the written
bids. **Buyers** and **Sellers** have the bills and statements to print, and **Totals** has the
reconciliation and the unsold goods. The ⋯ menu starts your own auction, sets the fees, saves a
backup, and opens a board for the room that shows no limits or reserves.

## The rules, and what's proved

These are proved for the code in site/src/rules, for every call that returns. The rules about what
may change are on every method of a lot or an auction, so they also cover one that's added later.

- **No item is sold twice.** Every item is either charged once, or listed once as unsold under its
  own seller, and never both.
- **Only a hammer or a choice adds a charge.** It's in the lot on the block, to the paddle that was
  called, at the last bid, for each item taken. A call that's refused changes no charge, and nor
  does a change to the catalog, the people or the written bids.
- **Reopening a lot removes its charges.** No two sales share a number, so reopening one sale of a
  choice lot removes just that sale's. No other call removes or alters a charge.
- **An absent buyer is never prompted, bid or charged above their limit,** or sold more items than
  they asked for, for as long as their written bid stands. Nor is a prompt higher than it takes to
  open the bidding, meet the reserve, or go one step over someone else's bid or limit.
- **Equal limits go to the earlier instruction.** A new written bid goes last, and none is changed,
  moved or lost until it's withdrawn. At the hammer, an absent buyer who still wants an item never
  loses to a lower limit, to an equal one that came in later, or to a bid from the room that isn't
  above their own. The price is never below the reserve, or below such a loser's limit.
- **The bills add up to the sellers' proceeds, commissions, premiums and tax, to the cent.** Those
  totals are the sums of the bills and statements. Each charge is one line on its buyer's bill and
  one on its seller's statement, and there are no other lines.
- **Each fee is its rate of the right amount, to the nearest cent,** and no seller ends up owing
  money. What a registered buyer has paid only changes by a payment or a refund.
- **A fair call isn't refused.** A lot that's open takes a higher bid from the room, the bid that's
  prompted, a written bid from someone new to it, and the hammer for a rightful winner. A winner's
  choice of what's left goes through. So does reopening a sale, unless that lot is mid-choice.

**Where the proofs stop.** They start from a call, and not from the key that made it, and they end
at the figures, and not at what's drawn. Undo, a backup, a new auction and another tab each replace
the whole auction, so the rules about what may change don't apply to them.

**Checked at run time.** An auction that's read from a backup or from the browser is refused if it
sells an item twice, goes over a written bid, names a buyer or a seller who isn't there, or has
sales whose numbers clash with each other or with the next. That can't show an edit by hand that
keeps those rules, such as a lower price or two written bids that are swapped.

**Only tested:**

- which call a key makes, including which sale `R` picks, and which lot comes up next;
- that a sale goes through from the first bid to the bill;
- which bid stands after a reopening, a pass, a withdrawal or a bid that's struck out;
- the size of a step, and the wording and order of the lines and the unsold goods;
- undo, saving, backups, pasting a catalog, and working in two tabs;
- everything that's drawn, including the figures on each bill and what's left to pay;
- that a long list of unsold goods prints whole, and each bill and statement starts a sheet;
- a number pad's comma, and opening with no network.

The speed was measured by hand. With 1,000 lots and 300 buyers, a key typically takes 7 ms.

## Where the brief was silent

- If the room bids exactly an absent buyer's limit, the written bid takes it, since it came first.
- The book bids one step over the room or the next written bid, and jumps to a reserve that it can
  meet. The hammer waits until that bid is made. A limit is for each item, before fees.
- To change a written bid, withdraw it and leave it again, which puts it last. A buyer who turns up
  has to withdraw theirs to win that lot from the room. What a bid has already won stays sold.
- Reopened bidding goes on from the earlier price, and `Del` strikes that bid out. If the bill was
  already paid, it shows a refund.
- Fees are rounded once for each bill or statement, with half a cent going up. Tax is on the hammer
  price and the premium together. A change of rate also applies to what's already sold.
- Amounts are in dollars. Lots and paddles go up to 9999, and a choice has up to 99 items.
- A number pad's comma is a decimal point. The main keyboard's is skipped, as in `1,250`.

The auction is saved in one browser. Its tabs follow each other, but if two save within a few
milliseconds, one change can be lost, and two computers can't share a sale. Each screen has its own
address, so a host has to serve the site at its top, and answer other paths with index.html.

## The code

| In site/src | |
|-|-|
| rules/ | The rules and their claims, with no vars or views. Start at lot.stet |
| ledger.stet | The saved auction, and undo |
| clerk/ | The keypad's screen |
| office/ | The other screens and their forms |
| board.stet | The board for the room |

The page uses Stet's look, data tables, dialogs, menus, toasts, tooltips, combobox, shortcuts, file
button, icons and undo. Three parts might have fitted, and were left:

- **extra/data_table, for the lines of a bill or a statement.** Those are documents, with sums at
  the foot, and mustn't be paged, sorted or filtered. Every other table uses it.
- **widgets/shortcuts, for the keypad's own keys.** They type numbers and pick items as well as run
  commands, and their help is a list of phrases. It does handle Undo and Redo.
- **widgets/tabs.** The screens are links, so that Back works and one can open in a second tab.
