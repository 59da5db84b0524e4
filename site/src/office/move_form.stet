import widgets/toasts
import ../ledger
import ../rules/accounts { Line }
import ../rules/book { Paddle }
import ../rules/money { exact }
import ./form_dialog { FormDialog }

// `lines` are all of one sale's, as they were when its button was pressed.
pub view MoveForm(lines: [Line], on.close) {
  var paddle: Paddle? = none
  var problem: Text? = none

  fn save() {
    buyer = @paddle else {
      @problem = "Type the right paddle first."
      return
    }

    sale = lines[0].charge.sale
    @problem = ledger.change_or_explain(
      "moving a sale to paddle {buyer}",
      auction => auction.move_sale(sale, buyer),
      seen: [:sale(sale, lines)],
    )
    if @problem is none {
      toasts.show("Moved to paddle {buyer}, {ledger.current.buyer_name(buyer)}.")
      on.close()
    }
  }

  <FormDialog
    title="Move this sale"
    submit="Move the sale"
    problem={@problem}
    on.save={save()}
    on.close={on.close()}
  >
    <ul class="goods">
      for i, line in lines key i {
        <li>
          <span>"Lot {line.number}, {line.description} "</span><span>{exact(line.price())}</span>
        </li>
      }
    </ul>
    if lines.size > 1 {
      <p class="together">
        <span>"These went together "</span><span>{exact(lines.sum(line => line.price()))}</span>
      </p>
    }
    <label>
      "The right paddle"
      <input
        aria-label="The right paddle"
        inputmode="numeric"
        autofocus
        value={edit @paddle}
        on.input={@problem = none}
      />
      <output>{name_for(@paddle)}</output>
    </label>
  </FormDialog>
}

fn name_for(paddle: Paddle?) -> Text {
  typed = paddle else return ""
  if ledger.current.buyers.has(typed) { ledger.current.buyer_name(typed) } else { "Not registered" }
}
