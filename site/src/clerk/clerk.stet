// The screen that the clerk works from during the sale.
import ../layout { Layout }
import ../ledger
import ./block { Block }

view Clerk() at "/" in Layout {
  <title>"Live Auction Clerk"</title>
  <main class="clerk">
    if ledger.current.on_block() is some(number) {
      <Block number={number} lot={ledger.current.lots[number]}/>
    }
  </main>
}
