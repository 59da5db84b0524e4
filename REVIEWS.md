# Reviews

## 2027-01-08, of commit 97c96cf

Three bugs were found. None is in the bidding, the shares or the sums.

**What was tried,** all on the built site in Chromium:

- 2,400 random steps in two windows, with groups, choices, passes, reopenings and 141 moves. No item
  was sold twice, no limit was passed, and the bills' total matched a sum that was made separately.
- Moves to odd paddles and with a double click, and a group of 198 items at the highest price.
- Pasted catalogs with inch marks, ditto marks, odd headings and odd characters.
- Backups that were cut short, empty or doubled, and a sound one after a new auction was started.
- Forms left open in two tabs, saves that race, and removing or correcting lots during the sale.
- 9,999 lots and 9,999 buyers. A key took about 0.3 s at most, and All bills took 6 s.

A full or unreadable store, a killed browser and a real printer weren't tried.

### Bugs, worst first

Each starts from the sample, as on a first visit.

**1. Saving a form silently erases what another tab saved while it was open.**

- *Input:* In one tab, open Lots and edit lot 10. In a second, give lot 10 a reserve of 300 and
  save. Five seconds later, in the first, change only the description and save. Then key
  `10/ 60+ 27 Enter`.
- *Right:* The reserve is still $300 and the hammer is refused, or else the first tab says that the
  lot has changed, as the Move form does. README.md lets several tabs make changes, and only allows
  a loss when two saves come within milliseconds.
- *Seen:* Neither tab warns. The reserve is gone, and "Lot 10 sold to 27 (Rosa Alvarez) for $60."

The other forms that correct something do the same:

| The second tab saves | The first then changes only | Seen |
|-|-|-|
| Paddle 12 as exempt, and takes $46.75 | His phone | He's taxed again, and owes $2.92 |
| The Hale estate's commission as 10% | Its name | It's 20% again, so $34.00 is due, not $38.25 |
| The sales tax as 7% | The auction's name | It's 6.25% again |

**2. Removing the lot on the block sends the sale back to the first lot that was skipped.**

- *Input:* Key `10/`, so that Coming up reads 11, 12, 4, 5. Under Lots, in this tab or another, edit
  lot 10 and press Remove.
- *Right:* Lot 11 comes up. Nothing was interrupted, and README.md says that "the sale goes on at the
  next open lot, and then round to any that were skipped".
- *Seen:* Lot 4 is on the block, with 5, 6, 7 and 8 coming up, while the keypad still says "Lot 10 is
  on the block." A clerk who then keys `200+ 27 Enter` for the lanterns sells the anvil.

**3. A choice with named items can't be corrected down to the one that's sold.**

- *Input:* Key `11/ 10+ 12 Enter A Enter`. The other two lanterns turn out to be missing, so edit lot
  11, leave just "Red globe" in the names, set its items to 1, and save.
- *Right:* It's saved, since the sold lantern isn't touched. Correcting it to two items works, and
  so does correcting lot 8's unnamed chairs to one after one is sold.
- *Seen:* "An item that's sold can't be renamed, moved or removed. Reopen it first." Until that sale
  is reopened, a lantern that isn't there stays on offer. If nothing is sold, the same correction is
  taken, but drops the name "Red globe".

### For the owner to decide

README.md names these, and each was seen. They aren't counted as bugs, but could hurt someone.

- **Two saves at once lose a sale or a payment, with no warning.** The keypad said "Lot 901 sold"
  while the other tab's payment put that lot back on the block. Losses were seen at 10 ms apart with
  100 or 1,000 lots, but at up to 200 ms with 9,999, which is more than "milliseconds" suggests.
- **A payment on the wrong bill can't be taken back once the clerk's tab has keyed anything.** Undo
  is then empty in the cashier's tab, and the bill's button reads "Nothing to pay".
- **Moving a written bid's sale does reach the block,** though the ticket says that a move doesn't.
  After `5/ * Enter Enter 20+`, move 903's crocks to 27. `12 Enter` is then refused until $25 is bid
  for 903.
- **A move can take a lot from an absent buyer below their limit.** After `* Enter`, the anvil moves
  to 27 at $140, though 901 would pay $180. It can't be moved back until her bid is withdrawn.
- **A lot's number and `R` can take off a sale when a pass was meant.** After
  `8/ 6+ 12 Enter 3 Enter -`, `8R` takes $18 off paddle 12's bill with no second press.
- **A pasted catalog can be misread without a word.** `21,Tractor,Ned,1,500` opens at $1 with a $500
  reserve. Six chairs under a fourth heading of "Count" become one item that opens at $6.
- **A backup whose price was lowered by hand opens as sound.**

The owner has already settled these, which still hold. A first bid of `910+` is taken at once. A lone
$1 limit buys a lot that opens at $50. Paddle 902 pays $325 for lot 9 after his only rival withdraws.
A partly filled bid that's withdrawn can't be left again. An exemption changes a paid bill unasked.

README.md doesn't name this one: a long description pushes the price off the room's board. At
1024 × 768, it's cut off by one of 195 characters.
