import router
import ../ledger
import ../rules/auction { Buyer }
import ../rules/book { Paddle }
import ./form_dialog { FormDialog, RemoveButton }

pub view BuyerForm(existing: Paddle?, on.close) {
  var paddle: Paddle? = existing else first_free_paddle()
  var original = saved_buyer(existing) else Buyer {}
  var buyer = @original
  var problem: Text? = none

  fn save() {
    number = @paddle else return
    details = Buyer { ..@buyer, name: @buyer.name.trim(), phone: @buyer.phone.trim() }
    @problem = if existing is none {
      ledger.change_or_explain(
        "registering paddle {number}",
        auction => auction.register(number, details),
      )
    } else {
      ledger.change_or_explain(
        "the change to paddle {number}",
        auction => auction.correct_buyer(number, details),
        seen: [:buyer(number, @original)],
      )
    }

    if @problem is none { on.close() }
  }

  fn remove(number: Paddle) {
    @problem = ledger.change_or_explain(
      "removing paddle {number}",
      auction => auction.remove_buyer(number),
      seen: [:buyer(number, @original)],
    )
    if @problem is none { router.replace("/buyers") }
  }

  <FormDialog
    title={if existing is none { "A new buyer" } else { "Edit the buyer" }}
    problem={@problem}
    on.save={save()}
    on.close={on.close()}
  >
    view other_buttons() {
      if existing is some(number) { <RemoveButton on.click={remove(number)}/> }
    }
    <label>"Name" <input required autofocus value={edit @buyer.name}/></label>
    <div class="pair">
      <label>
        "Paddle number"
        <input inputmode="numeric" required disabled={existing is not none} value={edit @paddle}/>
      </label>
      <label>"Phone" <input type="tel" value={edit @buyer.phone}/></label>
    </div>
    <label><input type="checkbox" checked={edit @buyer.is_tax_exempt}/>"Pays no sales tax"</label>
  </FormDialog>
}

fn saved_buyer(paddle: Paddle?) -> Buyer? { ledger.current.buyers.get(try paddle) }

fn first_free_paddle() -> Paddle? {
  var paddle: Paddle = 1
  while ledger.current.buyers.has(paddle) { paddle = try Paddle.of(paddle + 1) }
  paddle
}
