// The items of a choice lot. After the hammer, they're buttons for the winner's pick.
import ../ledger
import ../rules/lot { Lot, Win, letter }
import ../rules/money { spoken }
import ./desk

pub view Items(lot: Lot) {
  <ul class="items" aria-label="Items in this lot">
    for item, name in lot.listing.items key item {
      charge = lot.charges.first_where(it => it.item == item)
      <li>
        <button
          class="item plain"
          class.gone={charge is not none}
          aria-pressed={desk.chosen.has(Size(item))}
          disabled={desk.choosing is none or charge is not none}
          on.click={desk.toggle(item)}
        >
          <b>"{letter(item)} "</b>
          <span>
            {name}
            if charge is some(sold) {
              <small>" {sold.win.paddle} at {spoken(sold.win.price)}"</small>
            }
          </span>
        </button>
      </li>
    }
  </ul>
}

pub view ChoicePanel(lot: Lot, win: Win) {
  live count = desk.chosen.size
  live name = ledger.current.known_name(win.paddle) else "paddle {win.paddle}"
  live how = if lot.has_single_letters() { "Press the items' letters" } else { "Click the items" }

  <p class="choice" role="status">
    <strong>
      if @count == 0 {
        "How many for {@name}?"
      } else {
        "{@count} for {@name}, {spoken(win.price * @count)} in all"
      }
    </strong>
    <span>" {@how}, or type a count up to {lot.allowance(win.paddle)}. Then press Enter."</span>
  </p>
}
