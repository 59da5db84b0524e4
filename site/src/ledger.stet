// The auction as it's saved in the browser. Every change goes through here, so each can be undone.
import browser
import json
import storage
import extra/undo { History }
import ./rules/accounts
import ./rules/auction { Auction, read_auction }
import ./rules/group
import ./rules/refusal { Refusal }
import ./rules/sample
import ./rules/seen { Seen }
import ./rules/unsold

// `made_by` names the change that led to this version, in words that can follow "Undid".
data Version { auction: Auction, made_by: Text }

const storage_key = "auction"

// A browser whose storage never answers mustn't hold up the sale for longer than this.
const longest_opening = 10s

// After a crash, the page opens on an older auction, and the latest comes back a moment later.
// Anything that was saved before then would take its place for good.
pub var is_opening = true

var history = History<Version>.new(max_steps: 200)
var last_change = ""

// Unreadable text stays in the slot after it's replaced, if that's by the sample or the save fails.
var is_replaced = false

// While this tab's saves are failing, this is what the browser held when the first one failed.
var stored_at_failure: Text? = none

// This area outlasts a crash of the browser, where the usual one could lose the last two lots. The
// history goes when another tab saves, or else Undo would erase that tab's work.
live saved = storage.slot(
  storage_key,
  sample.auction_in_progress(),
  from_text: read_auction,
  area: :unsent,
  shows_notice: false,
  on.outside_change: follow_other_tab(),
)

pub live current: Auction = @saved.value
pub live settled = accounts.settle(@current)
pub live unsold_goods = unsold.goods(@current)
pub live sold_together = group.sold_together(@current.lots)
pub live has_save_failed = @saved.has_failed
pub live is_unreadable = @saved.is_unreadable and not @is_replaced
pub live can_undo = @history.can_undo() and not @is_unreadable
pub live can_redo = @history.can_redo() and not @is_unreadable

// The slot doesn't say when it has finished looking for lost sales, but a read of a file is only
// answered after that. Stet's guides don't promise this order, so test/crash.py checks it.
task finish_opening {
  await race(() => { _ = await Storage.get_file(storage_key) }, () => await sleep(longest_opening))
  @is_opening = false
}

fn follow_other_tab() {
  @history.clear()
  @is_replaced = false
}

fn stored_text() -> Text { Storage.get(:unsent, storage_key) else "" }

// A slot whose save has failed doesn't follow the other tabs, so their saves have to be looked for.
fn catch_up() {
  @saved.read_again()
  if @stored_at_failure is some(text) and text != stored_text() { @history.clear() }
}

fn note_save(name: Str) {
  @last_change = name
  @stored_at_failure = if @has_save_failed { @stored_at_failure else stored_text() } else { none }
  if not @saved.is_unreadable { @is_replaced = false }
}

fn this_version() -> Version { Version { auction: @current, made_by: @last_change } }

// `seen` is whatever the change relies on that the screen showed. Another tab may have changed
// that. A change that's refused saves nothing. While the sample stands in for an auction that can't
// be read, they're all refused, since each would save the sample over it.
pub fn change<R: Owned>(
  name: Str,
  make_change: pure fn(edit Auction) -> R fails Refusal,
  seen: [Seen] = [],
) -> R fails Refusal {
  if @is_opening { fail Refusal.browser(:still_opening) }
  catch_up()
  if @is_unreadable { fail Refusal.browser(:unreadable_auction) }
  before = this_version()
  answer = @saved.change(auction => {
    for shown in seen { shown.check_is_current(auction) }
    make_change(edit auction)
  })

  @history.record(before)
  note_save(name)
  answer
}

// The same, but it returns the refusal's message, or none if the change was made.
pub fn change_or_explain(
  name: Str,
  make_change: pure fn(edit Auction) fails Refusal,
  seen: [Seen] = [],
) -> Text? {
  change(name, make_change, seen: seen) catch refusal { return refusal.message() }
  none
}

// Only this may use the slot's `set`, which saves over whatever is there. Its `change` stays
// unsaved in a tab that has missed another's save.
pub fn replace_auction(name: Str, next: Auction) fails Refusal {
  if @is_opening { fail Refusal.browser(:still_opening) }
  catch_up()
  @history.record(this_version())
  @saved.set(next)
  @is_replaced = true
  note_save(name)
}

// An auction that can't be read is copied as it is, so that someone can mend it.
pub fn backup() -> File {
  if @is_unreadable and Storage.get(:unsent, storage_key) is some(text) {
    return File([text], "Unreadable auction.json")
  }

  File([json.encode(@current)], "{@current.terms.name}.json")
}

// Returns the name of the change that was undone.
pub fn step_back() -> Text? {
  catch_up()
  if not @can_undo { return none }
  var version = this_version()
  undone = copy @last_change
  @history.undo(edit version)
  restore(version)
  undone
}

pub fn step_forward() -> Text? {
  catch_up()
  if not @can_redo { return none }
  var version = this_version()
  @history.redo(edit version)
  restore(version)
  version.made_by
}

fn restore(version: Version) {
  @saved.change(auction => auction = version.auction)
  note_save(version.made_by)
}
