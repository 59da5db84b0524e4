# Reviews

## 2027-01-08, of commit 97c96cf

Three bugs were found. None is in the bidding, the shares or the sums.

**What was tried,** all on the built site in Chromium:

- 2,400 random steps in two windows, with groups, choices, passes, reopenings and 141 moves. No item
  was sold twice, no limit was passed, and the bills' total matched a sum that was made separately.
- Moves to odd paddles and with a double click, and a group of 198 items at the highest price.
- Pasted catalogs with inch marks, ditto marks, odd headings and odd characters.
- Backups that were cut short, empty or doubled, and a sound one after a new auction was started.
- Forms left open in two tabs, saves that race, and removing or correcting lots during the sale.
- 9,999 lots and 9,999 buyers. A key took about 0.3 s at most, and All bills took 6 s.

A full or unreadable store, a killed browser and a real printer weren't tried.

### Bugs, worst first

Each starts from the sample, as on a first visit.

**1. Saving a form silently erases what another tab saved while it was open.**

- *Input:* In one tab, open Lots and edit lot 10. In a second, give lot 10 a reserve of 300 and
  save. Five seconds later, in the first, change only the description and save. Then key
  `10/ 60+ 27 Enter`.
- *Right:* The reserve is still $300 and the hammer is refused, or else the first tab says that the
  lot has changed, as the Move form does. README.md lets several tabs make changes, and only allows
  a loss when two saves come within milliseconds.
- *Seen:* Neither tab warns. The reserve is gone, and "Lot 10 sold to 27 (Rosa Alvarez) for $60."

The other forms that correct something do the same:

| The second tab saves | The first then changes only | Seen |
|-|-|-|
| Paddle 12 as exempt, and takes $46.75 | His phone | He's taxed again, and owes $2.92 |
| The Hale estate's commission as 10% | Its name | It's 20% again, so $34.00 is due, not $38.25 |
| The sales tax as 7% | The auction's name | It's 6.25% again |

**2. Removing the lot on the block sends the sale back to the first lot that was skipped.**

- *Input:* Key `10/`, so that Coming up reads 11, 12, 4, 5. Under Lots, in this tab or another, edit
  lot 10 and press Remove.
- *Right:* Lot 11 comes up. Nothing was interrupted, and README.md says that "the sale goes on at the
  next open lot, and then round to any that were skipped".
- *Seen:* Lot 4 is on the block, with 5, 6, 7 and 8 coming up, while the keypad still says "Lot 10 is
  on the block." A clerk who then keys `200+ 27 Enter` for the lanterns sells the anvil.

**3. A choice with named items can't be corrected down to the one that's sold.**

- *Input:* Key `11/ 10+ 12 Enter A Enter`. The other two lanterns turn out to be missing, so edit lot
  11, leave just "Red globe" in the names, set its items to 1, and save.
- *Right:* It's saved, since the sold lantern isn't touched. Correcting it to two items works, and
  so does correcting lot 8's unnamed chairs to one after one is sold.
- *Seen:* "An item that's sold can't be renamed, moved or removed. Reopen it first." Until that sale
  is reopened, a lantern that isn't there stays on offer. If nothing is sold, the same correction is
  taken, but drops the name "Red globe".

### For the owner to decide

README.md names these, and each was seen. They aren't counted as bugs, but could hurt someone.

- **Two saves at once lose a sale or a payment, with no warning.** The keypad said "Lot 901 sold"
  while the other tab's payment put that lot back on the block. Losses were seen at 10 ms apart with
  100 or 1,000 lots, but at up to 200 ms with 9,999, which is more than "milliseconds" suggests.
- **A payment on the wrong bill can't be taken back once the clerk's tab has keyed anything.** Undo
  is then empty in the cashier's tab, and the bill's button reads "Nothing to pay".
- **Moving a written bid's sale does reach the block,** though the ticket says that a move doesn't.
  After `5/ * Enter Enter 20+`, move 903's crocks to 27. `12 Enter` is then refused until $25 is bid
  for 903.
- **A move can take a lot from an absent buyer below their limit.** After `* Enter`, the anvil moves
  to 27 at $140, though 901 would pay $180. It can't be moved back until her bid is withdrawn.
- **A lot's number and `R` can take off a sale when a pass was meant.** After
  `8/ 6+ 12 Enter 3 Enter -`, `8R` takes $18 off paddle 12's bill with no second press.
- **A pasted catalog can be misread without a word.** `21,Tractor,Ned,1,500` opens at $1 with a $500
  reserve. Six chairs under a fourth heading of "Count" become one item that opens at $6.
- **A backup whose price was lowered by hand opens as sound.**

The owner has already settled these, which still hold. A first bid of `910+` is taken at once. A lone
$1 limit buys a lot that opens at $50. Paddle 902 pays $325 for lot 9 after his only rival withdraws.
A partly filled bid that's withdrawn can't be left again. An exemption changes a paid bill unasked.

README.md doesn't name this one: a long description pushes the price off the room's board. At
1024 × 768, it's cut off by one of 195 characters.

## 2027-01-08, a second look, of commit 3daf7f1

Three more bugs were found, numbered on from those above. None is in the sums. The code hasn't
changed since the first review, so its bugs still stand.

**What was tried,** all on the built site in Chromium, where the first review didn't look:

- A killed browser, with one tab and with two, and with the clock set back. A store that was full,
  blocked, cleared or unreadable. Keying while another tab reloads, and each screen with no network.
- 3,120 random steps, with corrections, written bids, payments and new rates among the clerk's keys.
  Nothing panicked, 277 Undos and Redos were exact, and every bill and statement that was compared
  matched a sum that was made separately.
- Bills, statements and unsold goods printed to PDF, and a bill in dark mode. No printer was used.
- Keys with no pause on a slowed processor, keys while a dialog is open, and double clicks on rows.
- Odd numbers and names in the forms, a German locale, and the tables' searches and sorting.
- 99,000 items, and 9,999 lots from 3,000 sellers. Pasting the latter took 22 s, and each screen
  that was timed took under 3 s.

### Bugs, worst first

Each starts from the sample, as on a first visit.

**4. After a crash, a key that's pressed just as the page opens loses the last sales for good.**

- *Input:* Key `*`, and close the browser normally. Open it, and key `Enter 10/ 60+ 27 Enter`. Two
  seconds later, kill the browser. Open the page again, and press `+` the moment that it's drawn.
- *Right:* Both sales are there, with $302.50 sold so far, as they are if no key is pressed. The
  page says that the auction is saved after every change.
- *Seen:* $102.50 is sold so far, with no warning, and a reload doesn't bring the sales back. The
  anvil and the cider press are off their bills, and can be sold again.

The moment is short. The page shows the older auction for about 25 ms with the sample, and 170 ms
with 1,000 lots on a processor slowed four times. A key that was timed for it lost the sales in 6
tries of 6. Tapping `+` four times a second while the page loaded lost them in 3 of 3 on the slowed
processor, and in none of 4 at full speed.

**5. A long link in a description prints a bill with no prices and no total.**

- *Input:* Add lot 20 for Marjorie Ives. Its description is `Walnut table, see
  https://photos.example/` and then `a1B2c3D4e5` nine times, which makes a link of 113 characters.
  Key `20/ 60+ 27 Enter`, and print paddle 27's bill on Letter paper.
- *Right:* The sheet shows $60.00 and the total of $70.13. The description was accepted, and a bill
  has to say what's owed.
- *Seen:* The whole Price column is off the sheet, and so are the sums. Her statement prints the
  same way, with no figure even for the milk cans. In All bills, a longer link did the same to its
  own bill, and shrank the others.

**6. The prompt says that a written bid came before the room's, when it came after.**

- *Input:* Key `10/ 60+`. Then, under Absentees, leave a bid of $60 on lot 10 for paddle 901. Key
  `27 Enter`.
- *Right:* The clerk isn't told that the written bid came first, since it didn't. That's the reason
  that she's given for the room, and README.md's only reason for letting a written bid win a tie.
- *Seen:* The hammer is refused, and the prompt reads "They left this bid before the room made it."
  `* Enter` sells to 901 for $60. It's the same if lot 10 was sold to 27 and reopened before the
  written bid was left.

Who should win that tie is for the owner. README.md's proved rule gives it to the written bid,
whenever that was left.

### For the owner to decide

Each was seen. They aren't counted as bugs, but could hurt someone.

- **A space between letters takes the whole choice.** After `8/ 6+ 12 Enter`, `A Space D Enter`
  bills all eight chairs, and the read-back is replaced by "Type the winner's paddle first." Space
  stands for `*`, which ignores the picks, though it's refused after a count.
- **A pasted seller's name that only looks the same makes a new seller, with no word of it.**
  `20,Urn,Tolland  Grange,5`, with two spaces, gives two rows that both read "Tolland Grange". The
  new one is charged 20%, so a $100 urn pays $80.00, and not $87.50. A no-break space or a curly
  apostrophe also makes a new seller, and curly ditto marks make one called ”.
- **While the clerk's tab can't save, no other tab says so.** After she sold lot 10 to 27, that
  bill read "Nothing bought" in the cashier's tab, and the room's board stayed on lot 4.
- **An unreadable auction is easy to throw away.** The question says that it replaces "Hale Farm
  Auction (sample)", and not the clerk's own. After a new auction is started, Undo brings back the
  sample, and the unreadable text is gone. The board shows the sample with no warning at all.
- **Clearing the browser's data swaps an open auction for the sample at once,** with no warning, no
  Undo and no chance to save a backup.
- **A winner who's still choosing can be left behind without a question.** After
  `8/ 6+ 12 Enter /`, paddle 12's bill can be paid with no sign of the chairs.
