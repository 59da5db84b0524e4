// A clerk's desk for a spoken auction. Each screen has its own file and its own address.
import calls { CallError }
import site
import ./board
import ./clerk/clerk
import ./layout { Layout }
import ./office/bills
import ./office/buyers
import ./office/closing
import ./office/lots
import ./office/sellers
import ./office/statements
import ./office/written_bids

// A farmyard may have no signal, so the page keeps a copy of itself.
const config = site.Config { offline: site.Offline {} }

view NotFound(error: CallError) at else in Layout {
  <title>"Not found"</title>
  <main class="flow narrow">
    <h1>{error.message}</h1>
    <a href="/">"Back to the keypad"</a>
  </main>
}
