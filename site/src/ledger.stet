// The auction as it's saved in the browser. Every change goes through here, so each can be undone.
import storage
import extra/undo { History }
import ./rules/accounts
import ./rules/auction { Auction, read_auction }
import ./rules/refusal { Refusal }
import ./rules/sample
import ./rules/unsold

// `made_by` names the change that led to this version, in words that can follow "Undid".
data Version { auction: Auction, made_by: Text }

var history = History<Version>.new(max_steps: 200)
var last_change = ""

// This area outlasts a crash of the browser, where the usual one could lose the last two lots. The
// history goes when another tab saves, or else Undo would erase that tab's work.
live saved = storage.slot(
  "auction",
  sample.auction_in_progress(),
  from_text: read_auction,
  area: :unsent,
  shows_notice: false,
  on.outside_change: @history.clear(),
)

pub live current: Auction = @saved.value
pub live settled = accounts.settle(@current)
pub live unsold_goods = unsold.goods(@current)
pub live has_save_failed = @saved.has_failed
pub live is_unreadable = @saved.is_unreadable
pub live can_undo = @history.can_undo()
pub live can_redo = @history.can_redo()

fn this_version() -> Version { Version { auction: @current, made_by: @last_change } }

// A change that's refused saves nothing.
pub fn change<R: Owned>(name: Str, make_change: pure fn(edit Auction) -> R fails Refusal) -> R
    fails Refusal {
  @saved.read_again()
  before = this_version()
  answer = @saved.change(make_change)
  @history.record(before)
  @last_change = name
  answer
}

// The same for a form. It returns why the change was refused, or none if it was made.
pub fn attempt(name: Str, make_change: pure fn(edit Auction) fails Refusal) -> Text? {
  change(name, make_change) catch refusal { return refusal.message() }
  none
}

// Returns the name of the change that was undone.
pub fn step_back() -> Text? {
  @saved.read_again()
  var version = this_version()
  undone = copy @last_change
  if not @history.undo(edit version) { return none }
  restore(version)
  undone
}

pub fn step_forward() -> Text? {
  @saved.read_again()
  var version = this_version()
  if not @history.redo(edit version) { return none }
  restore(version)
  version.made_by
}

fn restore(version: Version) {
  @saved.set(version.auction)
  @last_change = version.made_by
}
