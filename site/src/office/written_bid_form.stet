import ../ledger
import ../rules/auction { Buyer, LotNumber }
import ../rules/book { Paddle, Quantity, WrittenBid }
import ../rules/money { Price }
import ./form_dialog { FormDialog }

pub view WrittenBidForm(on.close) {
  var paddle: Paddle? = none
  var name = ""
  var number: LotNumber? = none
  var limit: Price? = none
  var quantity: Quantity? = 1
  var problem: Text? = none

  live is_new_buyer = @paddle is some(typed) and not ledger.current.buyers.has(typed)
  live listing = if @number is some(typed) { ledger.current.lots.get(typed)?.listing } else { none }
  live is_choice = (@listing?.items.size else 1) > 1

  fn written_bid() -> WrittenBid? {
    WrittenBid {
      paddle: try @paddle,
      limit: try @limit,
      quantity: if @is_choice { try @quantity } else { 1 },
    }
  }

  fn save() {
    written = written_bid() else return
    lot = @number else return
    newcomer = Buyer { name: @name.trim() }
    @problem = ledger.change_or_explain("paddle {written.paddle}'s written bid", auction => {
      if not auction.buyers.has(written.paddle) { auction.register(written.paddle, newcomer) }
      auction.leave_bid(lot, written)
    })

    if @problem is none { on.close() }
  }

  <FormDialog title="A written bid" problem={@problem} on.save={save()} on.close={on.close()}>
    <div class="pair">
      <label>
        "Lot number"
        <input aria-label="Lot number" inputmode="numeric" required autofocus value={edit @number}/>
        <small>{@listing?.title else "As in the catalog"}</small>
      </label>
      <label>
        "Highest bid"
        <input aria-label="Highest bid" inputmode="decimal" required value={edit @limit}/>
        <small>"For each item, before fees"</small>
      </label>
      <label>
        "Paddle"
        <input aria-label="Paddle" inputmode="numeric" required value={edit @paddle}/>
        if not @is_new_buyer and @paddle is some(known) {
          <small>{ledger.current.buyer_name(known)}</small>
        }
      </label>
      if @is_choice {
        <label>
          "How many, at most" <input inputmode="numeric" required value={edit @quantity}/>
        </label>
      }
    </div>
    if @is_new_buyer {
      <label>"New buyer's name" <input required value={edit @name}/></label>
    }
  </FormDialog>
}
