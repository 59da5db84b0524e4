// Saving the auction to a file, and putting another in its place.
import widgets/dialog
import widgets/toasts
import ../clerk/desk
import ../ledger
import ../rules/auction { Auction, read_auction }
import ../rules/sample

pub fn save() { Files.download(ledger.backup()) }

pub action open(file: File) {
  queue if running

  text = (await Files.read_text(file)) else ""
  auction = read_auction(text) else {
    toasts.show("That file isn't a sound backup, so nothing was changed.", kind: :error)
    return
  }

  await offer(auction, "opening a backup")
}

pub action open_sample() {
  skip if running

  await offer(sample.auction_in_progress(), "opening the sample")
}

fn offer(next: Auction, change_name: Str) {
  if await confirm_switch(next) and switch_to(next, change_name) is some(problem) {
    toasts.show(problem, kind: :error)
  }
}

fn confirm_switch(next: Auction) -> Bool {
  await dialog.confirm(
    "Open {next.terms.name}?",
    detail: "It replaces {ledger.current.terms.name}, so save a backup first if you need that.",
    accept: "Replace",
    is_destructive: true,
  )
}

// Returns why the auction wasn't replaced, or none if it was.
pub fn switch_to(next: Auction, change_name: Str) -> Text? {
  ledger.replace_auction(change_name, next) catch refusal { return refusal.message() }
  desk.start_over(desk.first_hint)
  none
}
