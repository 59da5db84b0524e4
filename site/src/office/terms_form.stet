import router
import widgets/dialog
import ../ledger
import ../rules/accounts { Repricing, repricing }
import ../rules/auction { Auction, Terms }
import ../rules/money { Rate, exact }
import ../rules/seen { Seen }
import ./backups
import ./form_dialog { FormDialog }

// This corrects the auction's terms, or with `is_new` asks for those of the next auction.
pub view TermsForm(is_new: Bool, on.close) {
  var original = ledger.current.terms
  var name: Text = if is_new { "" } else { @original.name }
  var premium: Rate? = @original.premium
  var tax: Rate? = @original.tax
  var commission: Rate? = @original.commission
  var problem: Text? = none

  fn typed_terms() -> Terms? {
    Terms { name: @name.trim(), premium: try @premium, tax: try @tax, commission: try @commission }
  }

  action save() {
    skip if running

    terms = typed_terms() else return
    if is_new {
      @problem = backups.switch_to(Auction(terms), "starting a new auction")
      if @problem is none { router.push("/lots") }
    } else {
      shown = repricing(ledger.current, terms)

      // There's nothing to ask if the save is going to be refused.
      needs_asking = shown.count > 0 and Seen.terms(@original).is_current(ledger.current)
      if needs_asking and not await confirm_repricing(shown) { return }
      @problem = ledger.change_or_explain(
        "the change of terms",
        auction => auction.set_terms(terms),
        seen: [:terms(@original), :repricing(terms, shown)],
      )
    }

    if @problem is none { on.close() }
  }

  <FormDialog
    title={if is_new { "A new auction" } else { "Terms of sale" }}
    submit={if is_new { "Replace and start" } else { "Save" }}
    problem={@problem}
    on.save={save()}
    on.close={on.close()}
  >
    if is_new {
      <p class="alert warning">
        <span>
          "This replaces {ledger.current.terms.name}. "
          <button type="button" class="link" on.click={backups.save()}>
            "Save a backup first"
          </button>
        </span>
      </p>
    }
    <label>"The auction's name" <input required autofocus value={edit @name}/></label>
    <div class="pair">
      <label>
        "Buyer's premium, %" <input inputmode="decimal" required value={edit @premium}/>
      </label>
      <label>"Sales tax, %" <input inputmode="decimal" required value={edit @tax}/></label>
    </div>
    <label>
      "Commission for new sellers, %" <input inputmode="decimal" required value={edit @commission}/>
    </label>
  </FormDialog>
}

fn confirm_repricing(effect: Repricing) -> Bool {
  await dialog.confirm(
    "Change bills that have been paid?",
    detail: describe(effect),
    accept: "Change the rates",
    is_destructive: true,
  )
}

fn describe(effect: Repricing) -> Text {
  move = "{if effect.net > 0 { "up" } else { "down" }} by {exact(effect.net.abs())}"
  if effect.count == 1 { return "1 paid bill goes {move}." }
  if effect.net == 0 {
    return "{effect.count} paid bills change, for a net change of $0.00."
  }

  "{effect.count} paid bills change, and in all go {move}."
}
