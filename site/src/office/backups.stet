// Saving the auction to a file, and putting another in its place.
import widgets/dialog
import widgets/toasts
import ../clerk/desk
import ../ledger
import ../rules/auction { Auction, read_auction }
import ../rules/sample

pub fn save() { Files.download(ledger.backup()) }

pub action open(file: File) {
  queue if running

  text = (await Files.read_text(file)) else ""
  auction = read_auction(text) else {
    toasts.show("That file isn't a sound backup, so nothing was changed.", kind: :error)
    return
  }

  if await confirm_switch(auction) { switch_to(auction, "opening a backup") }
}

pub action open_sample() {
  skip if running

  auction = sample.auction_in_progress()
  if await confirm_switch(auction) { switch_to(auction, "opening the sample") }
}

fn confirm_switch(next: Auction) -> Bool {
  await dialog.confirm(
    "Open {next.terms.name}?",
    detail: "It replaces {ledger.current.terms.name}, so save a backup first if you need that.",
    accept: "Replace",
    is_destructive: true,
  )
}

pub fn switch_to(next: Auction, change_name: Str) {
  ledger.replace_auction(change_name, next)
  desk.start_over(desk.first_hint)
}
