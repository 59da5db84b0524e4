# Live Auction Clerk

A keypad for the clerk at a spoken auction. It keeps pace with the bids, prompts her to bid for
absent buyers, sells choice lots, and has every bill and statement ready when the last hammer falls.

It's a web page with no server, written in Stet. Stet's pages are experimental, and this one has
only been tried in Chromium.

    stet run --watch     # serves it, and prints its address
    stet test            # runs the tests
    stet test --scripts  # also tries the built site, by the scripts in test/, which need Python
    stet prove           # proves the claims
    stet release         # writes the site to site/dist

## Using it

A first visit opens a sample sale, part way through lot 4. Type a number, and then press the key
that says what it is. Each key on the screen shows what it would do.

| The auctioneer says | You key |
|-|-|
| "I have forty-five" | `45` `+`, or just `+` for the next step |
| (the amber prompt wants a bid) | `*`, or `140` `*` if another amount was called for them |
| "Sold, to number twenty-seven" | `27` `Enter`, or just `Enter` for an absent buyer |
| "She'll take two", in a choice | `2` `Enter`, or their letters and `Enter`, or `*` for all |
| "Put it with the next" | `W`, or `3` `W` for lot 3 |
| "All the rest for one money", in lot 8 | `8` `W` |
| "Pass it" | `-` |
| "Hold on, I missed a bid" | `R` for the latest sale or pass, or `2` `R` for all of lot 2 |
| "Let's jump to lot nine" | `9` `/` |

A likely slip needs a second press, such as an unknown paddle, or a bid from the room that's at
least ten times what's asked. A round's first bid only needs one if it's also $1,000 or more, so
there 9 and 10 run together are still taken as $910. Ctrl+Z undoes the changes made since the page
was loaded or another tab saved, up to 200 of them.

`R` alone takes back the latest sale or pass, whichever came last, and its key reads "lot 4" for a
sale or "passed 10" for a pass. A passed lot comes back with no bid, and what was sold from it
stays sold. `R` needs the lot's number if the lot on the block has a bid or is another one that's
closed, or if that latest sale or pass is no longer there to take back. An earlier sale that was
reopened doesn't stop it from taking back a later pass. An auction that an earlier version saved
doesn't say which came last, so there `R` needs a number until the next sale or pass.

Reopening a lot or taking back its pass interrupts the lot on the block, which comes back as it was
left once the reopened lot is sold out or passed. If there are several, the latest comes first, and
any that's since been closed or removed is skipped. Coming up shows that order, and `/` alone
follows it. Going to a lot by its number or its button forgets the interruptions. With none, the
sale goes on at the next open lot, and then round to any that were skipped.

If the lot on the block is removed, in any tab, the one that Coming up showed first takes its place.
If the keypad was speaking of a lot that the office or another tab has taken off the block, it says
which is there now.

While a winner is choosing, `R` or `-` goes back to the bidding, but in a lot of 18 or more, `R`
picks item R. Letters don't pick in a lot of more than 26, so type a count, click the items, or use
Tab and Space. Otherwise Space stands for `*`, but does nothing once an item is picked.

**Lots** has the catalog, which can be pasted from a spreadsheet, and **Absentees** the written
bids. **Buyers** and **Sellers** have the bills and statements to print, and **Totals** has the
reconciliation and the unsold goods. The ⋯ menu starts your own auction, sets the fees, saves a
backup, and opens a board for the room that shows no limits or reserves.

## Several things for one money

A **group** is everything that's left of one or more lots, sold for one price.

**Making one.** The lot on the block leads the group, and has to be open. `W` adds the lot that's
coming up, and `3` `W` adds lot 3, even if it was passed. The block's own number makes a group of
what's left of its choice, if that's two items or more. `W` is refused if either lot has a bid
standing, a winner choosing, nothing left, or a written bid that still wants an item, or if the
added lot is already in a group. During a choice in a lot of 23 or more, `W` picks item W.

**While it lasts,** it asks the highest of its lots' openings, and counts as one lot in its leader's
place. Going to any of its lots brings it up. Those can't be corrected, removed or given a written
bid. With no bid standing, `Del` breaks it up, and leaves its lots open and the leader on the block.

**At the hammer,** the winner takes everything. A paddle with a written bid on any of its lots has to
withdraw that first. Each item's weight is its reserve, or its opening if it has none. The price is
shared in proportion to the weights, each share is rounded down to the cent, and the odd cents go
one each, by lot number and then by letter. If any item has a reserve, the group's is the sum of all
the weights. A price is refused if it's below that, or if it leaves an item with nothing even after
the odd cents. Each item is a line at its share, which gives the group's lots and its whole price.
Five or more lots in a row are written as a range, such as 20–45.

**Taking it back.** Reopening any part of a group's sale removes all of it, in every lot, and the
group returns with its bid standing. Other sales stay, unless their whole lot was reopened. `-`
passes all of a group's lots and ends it. `R` alone restores the group if they're all still passed,
and otherwise needs a number. A lot's number and `R` takes back only that lot's pass.

If a returning group's lots now have other unsold items, or a written bid that wants one, they
return apart, open and with no bid. The lot that was named, or else the leader, goes on the block.

**The rarer cases.**

- Reopening an earlier sale from a lot that's now in a group breaks that group up, and drops its
  bid, which was for other goods. An ordinary sale's bidding then goes on from its price, as usual.
- A group's sale can't be reopened while a winner is choosing from any of its lots.
- If a part-sold lot was passed in a group, its number and `R` leaves its sales alone. Keying that
  again reopens them. A part-sold lot that was passed alone still has its sales reopened at once.
- An interrupted lot that's put in a group goes with the group, and has its turn back if that's
  broken up.
- A passed group that's been corrected down to one item comes back as a plain lot.

## Moving a sale to the right paddle

On one buyer's bill, each line has a **Move** button, which doesn't print. It names the goods and
their price, asks for the right paddle, and shows that buyer's name before anything is changed.

Everything that went at that fall of the hammer goes to the new bill, at the same prices, including
all the lots of a group. Other sales stay, even from the same lot. Premium and tax are worked out
afresh. Money stays with whoever paid it, so their bill may show a refund.

The sale keeps its place in Just sold and on the board, and reopening it takes it off the new bill.
The block, its bids, Coming up and what `R` alone takes back stay as they were. A move is one step
of Undo.

A move is refused, with the reason, if no paddle is typed, if that paddle isn't registered or
already has the sale, or if another tab has changed the sale since it was shown.

Written bids can be in the way too, and the refusal names the paddle whose bid it is:

- A paddle with a written bid on any of the sale's lots has to withdraw that first, as it would to
  win at the hammer. Otherwise a move could go over its limit, or past an earlier equal one.
- A sale that a written bid won can't be moved while that bid stands. Once it's withdrawn, the move
  is still refused while another written bid on that lot wants an item, and has a limit of at least
  the sale's price. After a move, it counts as a sale in the room.
- A sale that was won in the room isn't held back by anyone else's written bid, even a higher one
  that was left afterward.

## The rules, and what's proved

These are proved for the code in site/src/rules, except where a rule says otherwise. A *charge* is
one item on a buyer's bill. A *call* is one thing that the clerk records, such as a bid, a hammer or
a pass.

- **No item is sold twice.** Every item is either charged once, or listed once as unsold under its
  own seller, and never both.
- **Only a hammer or a choice adds a charge.** Each item that's taken from the block goes to the
  paddle that was called, at the last bid or a share of it. A call that's refused changes no charge.
  Editing the catalog, the people or the written bids changes none either, and never loses a winner
  who's still choosing.
- **Reopening a lot removes its charges.** No two sales share a number, so reopening one sale of a
  choice lot removes just that sale's. Nothing else removes a charge, and only a move alters one.
- **A move changes who owes for one sale,** all of it, and never its goods, its prices or any
  seller's proceeds. It changes no other sale, no bid or payment, and not which sale or pass came
  last. One that's refused changes nothing. It's refused just when the sale is gone, the paddle is
  unregistered or has it already, or a written bid is in the way, as above.
- **A group's shares add up to its price, to the cent,** and at the hammer none is below its item's
  reserve.
- **A group's sale is on one buyer's bill whole, or on none.** The hammer charges that buyer for all
  that's left of its lots, and a reopening takes every charge of a sale or none.
- **No group is sold while a written bid still wants an item from one of its lots,** or to a paddle
  that has left one there. A lot in a group can't be corrected, removed or given a written bid.
- **Taking back a pass changes no charge, rate or payment,** and bills and statements follow from
  those. `R` alone never removes a sale that another sale or a pass has followed.
- **An interrupted lot comes back as it was left.** Once the lot on the block is sold out or passed,
  the latest interrupted lot that's still open takes its place. Until then, the only call that
  forgets it is going to a lot by its number or its button. This is proved for the clerk's calls,
  and not for edits or payments made meanwhile. It also leaves out a lot that joins a group, or
  whose group is changed by a reopening.
- **Removing the lot on the block brings up the one that was coming up.** No other work in the
  office takes a lot that the clerk has called off the block.
- **Once a bid stands, one from the room of ten times what's asked needs a second press.**
- **An absent buyer is never prompted, bid or charged above their limit,** before fees, or sold more
  items than they asked for, while their written bid stands. Nor is a prompt higher than it takes to
  open the bidding, meet the reserve, or go one step over someone else's bid or limit.
- **Equal limits go to the earlier instruction.** A new written bid goes last, and none is changed,
  moved or lost until it's withdrawn. At the hammer, an absent buyer who still wants an item never
  loses to a lower limit, to an equal one that came in later, or to a bid from the room that isn't
  above their own. The price is never below the reserve, or below such a loser's limit.
- **No move gives the room a sale that a standing written bid should have had.** A sale that one won
  only moves if its price is above the limit of every written bid on that lot that wants an item. No
  standing written bid gains or loses an item by a move.
- **The bills add up to the sellers' proceeds, commissions, premiums and tax, to the cent.** Those
  totals are the sums of the bills and statements. Each charge is one line on its buyer's bill and
  one on its seller's statement, and there are no other lines.
- **Each fee is its rate of the right amount, to the nearest cent,** and no seller ends up owing
  money. What a registered buyer has paid only changes by a payment or a refund. A rate or an
  exemption only changes when the terms, that seller or that buyer is saved. A lot only leaves the
  catalog when it's removed.
- **A fair call isn't refused.** A lot or a group that's open takes a higher bid from the room. An
  open lot that's in no group also takes the bid that's prompted, and the hammer once the reserve is
  met and no written bid is in the way. A winner's choice of what's left goes through. So does
  reopening a sale, unless a winner is choosing from one of its lots. An open lot that's in no group
  also takes a written bid from someone new to it, but that is only tested.
- **Written bids don't hold up the hammer.** Once the prompted bid is made, no other is due, and it
  has met the reserve if its limit allows. This is proved for how a prompt is worked out. Keying it
  and then selling is only tested.

**Where the proofs stop.**

- They don't cover which call a key makes, apart from the rules on `R` and on a second press.
- They don't cover what a form saves.
- They don't say which lot an edit leaves on the block while none has been called, as in a new
  auction, unless the edit removes the one that's there.
- They cover the figures, and not how those are shown or printed.
- They don't cover saving. Undo, a backup, a new auction and another tab's save each replace the
  whole auction, so any of those can take away a sale or a payment.
- They don't rule out a step stopping with an error.

**Checked at run time.** An auction that's read from a backup or from the browser is refused if it
lacks its terms or one of its lists, sells an item twice, goes over a written bid, names a buyer or
a seller who isn't there, or has sales whose numbers clash with each other or with the next. So is
one whose interrupted lots are missing or repeated, whose group has no leader or has a lot that's
closed or wanted, or whose group's sale doesn't add up. That can't show an edit by hand that keeps
those rules, such as a lower price or two written bids that are swapped.

**Only tested:**

- which call a key makes, such as that `R` takes back a pass, that a second press is taken, and
  that Space leaves the picks alone;
- that interrupted lots keep their order while they wait, and which lot comes up if there are none;
- that the keypad stops speaking of a lot that's been removed;
- that an absent buyer who has all they asked for never holds the bid;
- the question before a new rate changes paid bills, and its figures;
- against a slow model: when a group can be made, sold or broken up, which item gets which share and
  the odd cents, and whether it returns whole or apart;
- that the Move button names the right sale and buyer, that closing its form changes nothing, and
  that the block, its prompt, Coming up and `R` show the same afterward;
- which paddle is named when a written bid is in the way of a move;
- that a form never saves over a correction that it didn't show, and keeps all other work;
- that a sale goes through from the first bid to the bill;
- which bid stands after a reopening, a pass, a withdrawal or a bid that's struck out;
- the size of a step, and the wording and order of the lines and the unsold goods;
- undo, saving, backups, pasting a catalog, and working in two tabs, including that Undo and Redo
  never erase what another tab has saved;
- everything that's drawn, including the figures on each bill and what's left to pay;
- that a long list of unsold goods prints whole, and each bill and statement starts a sheet;
- that nothing done as the page opens loses the sales that are coming back after a crash;
- a number pad's comma, and opening with no network.

The speed was measured by hand. With 1,000 lots and 300 buyers, a key takes about 11 ms. With all
1,000 in one group, it takes up to 0.1 s. A move takes about as long as that.

## Other rules and limits

- If the room bids exactly an absent buyer's limit, the written bid wins the tie, even if it was
  left after the room's bid.
- The book bids one step over the room or the next written bid, and jumps to a reserve that it can
  meet. The hammer waits until that bid is made. A limit is for each item, before fees.
- A reserve is a floor, and the opening isn't, so a lone $1 limit buys a lot that opens at $50.
- A bid that was called stands when a rival withdraws, until it's struck out.
- To change a written bid, withdraw it and leave it again, which puts it last. A buyer who turns up
  has to withdraw theirs to win that lot from the room. What a bid has already won stays sold.
- Someone who has bought from a lot can't leave a written bid on it, so one that's partly filled can
  be withdrawn, but not left again.
- A sold lot's seller can be corrected, which moves its proceeds.
- Reopened bidding goes on from the earlier price, and `Del` strikes that bid out. If the bill was
  already paid, it shows a refund.
- Fees are rounded once for each bill or statement, with half a cent going up. Tax is on the hammer
  price and the premium together.
- A change of rate also applies to what's already sold. If a new premium or tax would change the
  total of any bill with money paid on it, the page first says how many and by how much in all, and
  asks. Declining changes nothing. Changing one buyer's tax exemption needs no confirmation.
- Amounts are in dollars. Lots and paddles go up to 9999, and a choice has up to 99 items.
- A number pad's comma is a decimal point. The main keyboard's has to mark thousands, as in `1,250`.
- A pasted catalog is refused if it has ditto marks for prices or across rows, known headings in the
  wrong order, or `$1,500` between commas. But `Ned,1,500` is read as two prices.
- If the saved auction can't be read, nothing can be changed until another is opened or started.
  Until then, a backup holds the unreadable text.

The auction is saved in one browser, so two computers can't share a sale. Several tabs may make
changes, and they follow each other, but two saves within milliseconds may lose one.

After a crash, the latest sales come back a moment after the page opens. So each time it opens, it
refuses every change, and says so, until the browser has looked for them. That's usually a few
hundredths of a second. Two losses can't be ruled out:

- The page waits ten seconds at most. If the browser's storage hasn't answered by then, or answers
  with an error, the sale goes on from what's shown, and the next change replaces what hadn't come
  back. So after a crash, check Just sold, and reload before keying anything if a sale is missing.
- A change takes a moment to reach the disk, usually under a tenth of a second, and a crash in that
  moment can take it.

If anything that a form edits has changed since it was opened, Save and Remove are refused, and the
form has to be opened again. For a lot, that includes its seller's name. Bids, sales and payments
meanwhile are no such change, and are kept.

A tab that couldn't save shows a warning, and stops following the others. If one of them then saves
a change, this tab never saves over it, and has no Undo or Redo. Its keys still work, its warning
stays for as long as it has unsaved work, and it can save a backup. Confirming a backup, the sample
or a new auction there still replaces everything, and undoing that only brings back this tab's own
auction.

Each screen has its own address, so a host has to serve the site at its top, and answer other
paths with index.html.

## Known limits

These are known, and haven't been mended.

**At the keypad**

- Space takes the whole choice after a letter that picked nothing, as when that item is sold or the
  lot has more than 26.
- If a part-sold lot was passed alone, its number and `R` reopens its sales, and doesn't just take
  back the pass. With only one sale, it doesn't ask first.
- On a tie, the prompt says "They left this bid before the room made it", even if they didn't.
- The clerk can leave a winner who's still choosing without being asked, and that buyer's bill can
  then be paid with no sign of the goods.

**In the office**

- A payment on the wrong bill can't be taken back once another tab has saved a change.
- A choice with named items can't be corrected down to the one that's sold, until that sale is
  reopened. If nothing is sold, cutting it to one item drops that item's name.
- A pasted catalog can be misread without a word. `Ned,1,500` is an opening of $1 and a reserve of
  $500, and a fourth column headed "Count" is taken for the opening.
- A seller's name that only looks the same, as with a double space, a no-break space or a curly
  apostrophe, makes a new seller at the usual commission. Curly ditto marks make one too.
- A long link in a description pushes the prices and the total off a printed bill or statement, and
  a description of about 200 characters can push the price off the board.

**In saving**

- Two tabs that save at once can lose a sale or a payment, with no warning. That was seen at 10 ms
  apart, and at 200 ms with 9,999 lots.
- While one tab can't save, no other says so. Their bills and the board just fall behind.
- Clearing the browser's data swaps the auction for the sample at once, with no Undo.
- An unreadable auction is easy to throw away. The question before it's replaced names the sample,
  Undo only brings back the sample, and the board shows the sample with no warning.
- A backup that's been edited by hand opens if it still keeps the rules, even with a lower price or
  two written bids swapped.

## The code

| In site/src | |
|-|-|
| rules/ | The rules and their claims, with no vars or views. Start at lot.stet, and then group.stet |
| ledger.stet | The saved auction, and undo |
| clerk/ | The keypad's screen |
| office/ | The other screens and their forms |
| board.stet | The board for the room |

The page uses Stet's look, data tables, dialogs, menus, toasts, tooltips, combobox, shortcuts, file
button, icons and undo. Four parts might have fitted, and were left:

- **extra/data_table, for the lines of a bill or a statement.** Those are documents, with sums at
  the foot, and mustn't be paged, sorted or filtered. Every other table uses it.
- **widgets/shortcuts, for the keypad's own keys.** They type numbers and pick items as well as run
  commands, and their help is a list of phrases. It does handle Undo and Redo.
- **widgets/combobox, for the paddle that a sale moves to.** The cashier reads a whole number off a
  card, and a list of near matches would invite a second slip.
- **widgets/tabs.** The screens are links, so that Back works and one can open in a second tab.
