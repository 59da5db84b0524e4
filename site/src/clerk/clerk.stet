// The screen that the clerk works from during the sale.
import ../layout { Layout }
import ./block { Block }
import ./desk
import ./keys { Keys }
import ./lists { Lists }

view Clerk() at "/" in Layout {
  <title>"Live Auction Clerk"</title>
  <main
    class="clerk"
    id="desk"
    tabindex="-1"
    autofocus
    on.keydown={hear(event)}
    on.pointerup={desk.take_focus()}
  >
    if desk.number is some(number) and desk.lot is some(lot) { <Block number={number} lot={lot}/> }
    <Keys/>
    <Lists/>
  </main>
}

fn hear(event: KeyEvent) {
  // A key that's held down mustn't run the bidding up, or pass lot after lot.
  if event.ctrl or event.meta or event.alt or event.repeat { return }
  if event.key is "Enter" | " " and not event.target_is_self { return }
  if desk.hear(event.key) {
    event.prevent_default()
    desk.take_focus()
  }
}
