// The auction as it's saved in the browser. Every change goes through here.
import storage
import ./rules/auction { Auction }
import ./rules/refusal { Refusal }
import ./rules/sample

// This area outlasts a crash of the browser, where the usual one could lose the last two lots.
live saved = storage.slot("auction", sample.auction_in_progress(), area: :unsent)

pub live current: Auction = @saved.value

// A change that's refused saves nothing.
pub fn change<R: Owned>(make_change: pure fn(edit Auction) -> R fails Refusal) -> R fails Refusal {
  @saved.change(make_change)
}
