# Live Auction Clerk

This is a keypad for the clerk at a spoken auction. She keys what the auctioneer calls, and it
prompts her to bid for absent buyers. When the auction ends, every buyer's bill and every seller's
statement is ready to print.

It's a web page with no server, written in Stet. Stet's pages are experimental, and this one has
only been tried in Chromium. To start it, run this and open the address that it prints:

    stet run --watch

## A first sale

A first visit opens a sample auction. Goods are sold in numbered *lots*, and the one that's being
sold is *on the block*. That's lot 4, an anvil, and someone in the room has bid $130.

Each buyer is known by the number on their *paddle*. Paddle 901 is absent, and has left a *written
bid* with a limit of $180. The written bids together are *the book*, and an amber prompt says when
to bid for it. Type a number, and then press the key that says what it is:

| What happens | You key | The keypad says |
|-|-|-|
| You make the prompted bid | `*` | $140 bid for absent paddle 901. |
| "I have one seventy-five" | `175` `+` | $175 bid in the room. |
| The prompt wants her limit | `*` | $180 bid for absent paddle 901. |
| "Yep!", for the next step up | `+` | $190 bid in the room. |
| "Sold, to twenty-seven" | `27` `Enter` | Lot 4 sold to 27 (Rosa Alvarez) for $190. |

That last call is *the hammer*, and lot 5 comes up. Its five crocks are sold by *choice*: the winner
takes as many as she likes at the winning price each, and the rest are offered again.

| What happens | You key | The keypad says |
|-|-|-|
| "I have sixty" | `60` `+` | $60 bid in the room. |
| "Sold, to twenty-seven" | `27` `Enter` | 27 (Rosa Alvarez) has the choice at $60 each. |
| She takes crocks A and D | `A` `D` `Enter` | 2 from lot 5 sold to 27 (Rosa Alvarez) at $60 each, $120 in all. |

Now click **Buyers**, and then **Rosa Alvarez**. Her goods come to $310.00. The *premium*, which is
the auctioneer's fee from a buyer, adds $31.00, and sales tax adds $21.31, so her bill is $362.31.

## The other keys and screens

Each key on the screen shows what it would do.

| To | You key |
|-|-|
| Bid for the book, if another amount was called than the prompt's | `140` `*` |
| Sell to the absent buyer who holds the bid | `Enter` |
| Take two from a choice, or all of it | `2` `Enter`, or `*` |
| Strike out the last bid | `Del` |
| *Pass* a lot, which leaves it unsold | `-` |
| *Reopen* the latest sale for more bids, or take back the latest pass | `R` |
| Reopen all of lot 2 | `2` `R` |
| Go on to the lot that's coming up, or jump to lot 9 | `/`, or `9` `/` |
| Make a *group*, which sells for one price, with the next lot or lot 3 | `W`, or `3` `W` |
| Make a group of the rest of lot 8, while that's on the block | `8` `W` |
| Undo | Ctrl+Z |

**Lots** has the catalog, which can be pasted from a spreadsheet. It gives each lot an *opening*,
which is the first price that's asked, and perhaps a *reserve*, the least that its seller will take.
**Absentees** has the book. **Sellers** has the statements, which take the auctioneer's *commission*
off what each seller's goods fetched. **Totals** shows that the money adds up, and lists the unsold
goods. The ⋯ menu starts your own auction, sets the *terms*, which are its name and its rates, saves
a backup, and opens a board for the room that shows no limits or reserves.

## What's proved, and what's only tested

These rules are proved for the code in site/src/rules, and so is each paragraph further down that's
marked **Proved**. A *charge* is one item on a bill, and a *call* is one thing that the clerk
records. A lot is *closed* once it's sold out or passed, and *open* while it takes bids.

- **No item is sold twice.** Every item is either charged once, or listed once as unsold under its
  own seller, and never both. A lot only leaves the catalog when it's removed.
- **Only a hammer or a choice adds a charge.** Each item goes to the paddle that was called, at the
  last bid or a share of it. A call that's refused changes no charge. Editing the catalog, the
  people or the book changes none either, and never loses a winner who's still choosing.
- **Reopening a lot removes its charges.** No two sales share a number, so reopening one sale of a
  choice removes just that sale's. Nothing else removes a charge, and only moving its sale to
  another paddle alters one. Taking back a pass changes no charge, rate or payment.
- **An absent buyer is never prompted, bid or charged above their limit,** which is for each item
  before fees, or sold more items than they asked for, while their written bid stands.
- **Equal limits go to the earlier instruction.** A new written bid goes last, and none is changed,
  reordered or lost until it's withdrawn. At the hammer, an absent buyer who still wants an item
  never loses to a lower limit, to an equal one that came in later, or to a bid from the room that
  isn't above their own. The price is never below the reserve, or below such a loser's limit.
- **The bills add up to the sellers' proceeds, commissions, premiums and tax, to the cent.** Those
  totals are the sums of the bills and statements. Each charge is one line on its buyer's bill and
  one on its seller's statement, and there are no other lines.
- **A fair call isn't refused.** An open lot or group takes a higher bid from the room. An open lot
  that's in no group takes the prompted bid, and the hammer once the reserve is met and no written
  bid is in the way. A winner's choice of what's left goes through. So does reopening a sale, which
  is refused just while a winner is choosing from one of its lots.

Nothing else is proved, and no proof rules out a step stopping with an error. These are only tested:

- which call a key makes, apart from what's marked below, and a whole sale from first bid to bill;
- the other rules on groups and on the order of the lots, against slow models;
- what a form saves, and pasting a catalog;
- saving, backups, Undo, two tabs, a crash, and opening with no network;
- everything that's drawn or printed, including each bill's figures, that each bill and statement
  starts a sheet, and that a long list of unsold goods prints whole.

## The rest of the rules

### Bidding

The book bids one step over the room or the next written bid, and jumps to a reserve that it can
meet. The hammer waits until that bid is made. If the room bids exactly an absent buyer's limit, the
written bid wins the tie, even if it was left afterward. An absent buyer who has all they asked for
never holds the bid.

**Proved:** A prompt is never higher than it takes to open the bidding, meet the reserve, or go one
step over someone else's bid or limit. By the way that it's worked out, once it's made no other is
due, and it has met the reserve if its limit allows. Once a bid stands, one from the room of ten
times what's asked or more needs a second press.

The first bid on a lot, or on the rest of a choice, only needs one if it's also $1,000 or more, so
there 9 and 10 run together are taken as $910. Other likely slips need one too, such as an unknown
paddle.

An open lot that's in no group takes a written bid from anyone who's new to it, but not from someone
who has bought from it. To change one, withdraw it and leave it again. What it has won stays sold. A
buyer who turns up has to withdraw theirs to win that lot from the room.

While a winner is choosing, `R` or `-` goes back to the bidding. Space stands for `*`, but does
nothing once an item is picked.

### Taking back, and the order of the lots

`R` alone takes back the latest sale or pass, whichever came last, and its key reads "lot 4" for a
sale or "passed 10" for a pass. It needs a number if the lot on the block has a bid or is another
one that's closed, or if that sale or pass is no longer there. Reopened bidding goes on from the
earlier price. A passed lot comes back with no bid, and what was sold from it stays sold.

Either one *interrupts* the lot on the block. Coming up lists the interrupted lots from the latest
back, skipping any that's since been closed or removed. Then it goes on at the next open lot, and
round to any that were skipped.

**Proved:** `R` alone never removes a sale that another sale or a pass has followed. Once the lot on
the block is sold out or passed, the latest interrupted lot that's still open comes back as it was
left. Until then, the only call that forgets it is going to a lot by its number or its button. This
leaves out edits and payments made meanwhile, and a lot that joins a group or whose group is changed
by a reopening.

**Proved:** Removing the lot on the block brings up the one that was coming up. No other work in the
office takes a lot that the clerk has called off the block.

If the keypad was speaking of a lot that the office or another tab has taken off the block, it says
which is there now.

### Groups

A group is everything that's left of one or more lots, sold "for one money". The lot on the block
*leads* it, and has to be open, though a lot that's added may have been passed. `W` is refused if
either lot has a bid standing, a winner choosing, nothing left, or a written bid that still wants an
item, or if the added lot is already in a group. A group of one lot needs two items or more.

It asks the highest of its lots' openings, and counts as one lot in its leader's place. Going to any
of its lots brings it up. With no bid standing, `Del` breaks it up, and leaves its lots open and the
leader on the block.

Each item's *weight* is its reserve, or its opening if it has none. The price is shared in
proportion to the weights and rounded down, and the odd cents go one each, by lot number and then by
letter. If any item has a reserve, the group's is the sum of all the weights. A price is refused if
it's below that, or leaves an item with nothing even after the odd cents. Each item's line gives its
share, the whole price and the group's lots, with five or more in a row written as a range, such as
20–45.

**Proved:** The hammer charges one buyer for all that's left of a group's lots. The shares add up to
the price, to the cent, and none is then below its item's reserve. A reopening takes every charge of
that sale or none. No group is sold while a written bid still wants one of its items, or to a paddle
that has left one on its lots. A lot in a group can't be corrected, removed or given a written bid.

Reopening a group's sale brings the group back with its bid standing. Other sales stay, unless their
whole lot was reopened. `-` passes all of a group's lots and ends it. `R` alone restores it if
they're all still passed, and a lot's number and `R` takes back only that lot's pass.

### Moving a sale to the right paddle

On one buyer's bill, each line has a **Move** button, which doesn't print. It names the goods and
their price, asks for the right paddle, and shows that buyer's name. Closing it changes nothing.

**Proved:** A move changes who owes for everything that went at one fall of the hammer, and makes it
a sale in the room. It changes no goods, price, seller's proceeds, bid, payment or other sale, and
not which sale or pass came last. No standing written bid gains or loses an item by it, and the room
gets no sale that one should have had. One that's refused changes nothing, and it's refused just
when:

- the sale is gone, or the paddle isn't registered or already has it;
- that paddle has a written bid on any of the sale's lots, which has to be withdrawn first;
- a written bid won the sale, and still stands; or
- the written bid that won has been withdrawn, but another on that lot wants an item, and has a
  limit of at least the price. Nobody else's written bid holds back a sale that was won in the room,
  however high it is.

It's also refused if no paddle is typed, or if another tab has changed the sale since it was shown.
The refusal gives the reason, and names the paddle whose written bid is in the way.

Premium and tax are worked out afresh. The sale keeps its place in Just sold and on the board, and
reopening it takes it off the new bill. The block, its prompt, Coming up and what `R` alone takes
back stay as they were. A move is one step of Undo.

### Fees and payments

Fees are rounded once for each bill or statement, with half a cent going up. Tax is on the hammer
price and the premium together. A bill that was paid shows a refund if a sale is reopened or moved.

**Proved:** Each fee is its rate of the right amount, to the nearest cent, and no seller ends up
owing money. What a registered buyer has paid only changes by a payment or a refund. A rate or a tax
exemption only changes when the terms, that seller or that buyer is saved.

A new rate also applies to what's already sold, and correcting a sold lot's seller moves its
proceeds. If a new premium or tax would change the total of any bill with money paid on it, the page
first says how many and by how much in all, and asks. Declining changes nothing. Changing one
buyer's exemption needs no confirmation.

### What can be entered

Amounts are in dollars. Lots and paddles go up to 9999, and a choice has up to 99 items. A number
pad's comma is a decimal point, but the main keyboard's has to mark thousands, as in `1,250`. A
pasted catalog is refused if it has ditto marks for prices or across rows, known headings in the
wrong order, or `$1,500` between commas.

### Saving

The auction is saved in one browser after every change, so two computers can't share a sale. Several
tabs may make changes, and they follow each other. Undo goes back through up to 200 changes made
since the page was loaded or another tab saved, and neither it nor Redo erases another tab's work.

Undo, a backup, a new auction and another tab's save each replace the whole auction, so any of those
can take away a sale or a payment.

If anything that a form edits has changed since it was opened, Save and Remove are refused, and it
has to be opened again. For a lot, that includes its seller's name. Bids, sales and payments
meanwhile are no such change, and are kept.

A tab that couldn't save shows a warning for as long as it has unsaved work, and stops following the
others. Its keys still work, and it can save a backup. If another tab then saves, this one never
saves over that, and has no Undo or Redo. Confirming a backup, the sample or a new auction there
still replaces everything, and undoing that only brings back this tab's own auction.

After a crash, the latest sales come back a moment after the page opens. So each time it opens, it
refuses every change, and says so, until the browser has looked for them. That's usually a few
hundredths of a second, and ten seconds at most.

Every auction is checked as it's read, from a backup or from the browser. It's refused if it lacks
its terms or one of its lists, sells an item twice, goes over a written bid, names a buyer or a
seller who isn't there, or has sales whose numbers clash with each other or with the next. So is one
whose interrupted lots are missing or repeated, whose group has no leader or has a lot that's closed
or wanted, or whose group's sale doesn't add up. If the saved auction can't be read, nothing can be
changed until another is opened or started, and until then a backup holds the unreadable text.

## Known limits

These are known, and haven't been mended.

**In saving**

- Two tabs that save at once can lose a sale or a payment, with no warning. That was seen at 10 ms
  apart, and at 200 ms with 9,999 lots.
- While one tab can't save, no other says so. Their bills and the board just fall behind.
- Clearing the browser's data swaps the auction for the sample at once, with no Undo.
- An unreadable auction is easy to throw away. The question before it's replaced names the sample,
  Undo only brings back the sample, and the board shows the sample with no warning.
- A backup that's been edited by hand opens if it still keeps the rules, even with a lower price or
  two written bids swapped.
- A crash can take a change that hasn't reached the disk, which usually takes under a tenth of a
  second. And if storage is slower than the opening wait, or answers with an error, the sale goes on
  from what's shown, and the next change replaces what hadn't come back. So after a crash, check
  Just sold, and reload before keying anything if a sale is missing.

**At the keypad**

- Space takes the whole choice after a letter that picked nothing, as when that item is sold or the
  lot has more than 26.
- If a part-sold lot was passed alone, its number and `R` reopens its sales, and doesn't just take
  back the pass. With only one sale, it doesn't ask first.
- On a tie, the prompt says "They left this bid before the room made it", even if they didn't.
- The clerk can leave a winner who's still choosing without being asked, and that buyer's bill can
  then be paid with no sign of the goods.

**In the office**

- A payment on the wrong bill can only be taken back by Undo, so not once another tab has saved.
- A choice with named items can't be corrected down to the one that's sold, until that sale is
  reopened. If nothing is sold, cutting it to one item drops that item's name.
- A pasted catalog can be misread without a word. `Ned,1,500` is an opening of $1 and a reserve of
  $500, and a fourth column headed "Count" is taken for the opening.
- A seller's name that only looks the same, as with a double space, a no-break space or a curly
  apostrophe, makes a new seller at the usual commission. Curly ditto marks make one too.
- A long link in a description pushes the prices and the total off a printed bill or statement, and
  a description of about 200 characters can push the price off the board.

## The code

    stet test            # runs the tests
    stet test --scripts  # also tries the built site, by the scripts in test/, which need Python
    stet prove           # proves the claims
    stet release         # writes the site to site/dist

Each screen has its own address, so a host has to serve the site at its top, and answer other paths
with index.html. The speed was measured by hand. With 1,000 lots and 300 buyers, a key takes about
11 ms. With all 1,000 in one group, a key or a move takes up to 0.1 s.

| In site/src | What it has |
|-|-|
| rules/ | The rules and their claims. Start at lot.stet, and then auction/calls.stet |
| rules/keypad_model.tests, rules/group.tests | Slow models of the keypad and of groups, tried on random sales |
| ledger.stet | The saved auction, and Undo. A screen calls `change` with what it has `seen` |
| clerk/ | The keypad's screen. keyboard.stet says what each key does |
| office/, board.stet | The other screens and their forms, and the board |
| helpers.tests | The steps that the page's tests share |

The page uses Stet's look, data tables, dialogs, menus, toasts, tooltips, combobox, shortcuts, file
button, icons and undo. Four parts might have fitted, and were left:

- **extra/data_table, for a bill or a statement.** Those are documents, with sums at the foot, and
  mustn't be paged, sorted or filtered.
- **widgets/shortcuts, for the keypad's own keys.** They type numbers and pick items as well as run
  commands, and their help is a list of phrases.
- **widgets/combobox, for the paddle that a sale moves to.** The cashier reads a whole number off a
  card, and a list of near matches would invite a second slip.
- **widgets/tabs.** The screens are links, so that Back works and one can open in a second tab.

## Rare cases

- The opening isn't a floor, so a lone $1 limit buys a lot that opens at $50.
- A bid that was called stands when a rival withdraws, until it's struck out.
- A written bid that's partly filled can be withdrawn, but not left again.
- `R` picks item R in a choice of 18 or more, and `W` picks item W in one of 23 or more. Letters
  don't pick in a lot of more than 26, so type a count, click the items, or use Tab and Space.
- An earlier sale that was reopened doesn't stop `R` from taking back a later pass.
- An auction that an earlier version saved may not say whether a sale or a pass came last, so there
  `R` needs a number until the next of either.
- If a returning group's lots now have other unsold items, or a written bid that wants one, they
  return apart, open and with no bid. The lot that was named, or else the leader, goes on the block.
- Reopening an earlier sale from a lot that's now in a group breaks that group up, and drops its
  bid, which was for other goods. An ordinary sale's bidding then goes on from its price, as usual.
- If a part-sold lot was passed in a group, its number and `R` leaves its sales alone. Keying that
  again reopens them.
- An interrupted lot that's put in a group goes with the group, and has its turn back if that's
  broken up.
- A passed group that's been corrected down to one item comes back as a plain lot.
