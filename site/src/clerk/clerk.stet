// The screen that the clerk works from during the sale.
import ../layout { Layout }
import ./block { Block, GroupBlock }
import ./desk
import ./empty_block { EmptyBlock }
import ./help { Help }
import ./keys { Keys }
import ./lists { Lists }

view Clerk() at "/" in Layout {
  var shows_help = false

  <title>"Live Auction Clerk"</title>
  <main class="clerk" id="desk" tabindex="-1" autofocus on.pointerup={desk.take_focus()}>
    if desk.number is some(number) and desk.lot is some(lot) {
      if desk.group is some(group) {
        <GroupBlock group={group} bids={lot.bids}/>
      } else {
        <Block number={number} lot={lot}/>
      }
    } else {
      <EmptyBlock/>
    }
    <Keys on.help={@shows_help = true}/>
    <Lists/>
  </main>
  if @shows_help { <Help on.close={@shows_help = false}/> }
}
