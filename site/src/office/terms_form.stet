import widgets/dialog
import ../ledger
import ../rules/accounts { Repricing, repricing }
import ../rules/money { exact }
import ../rules/seen { Seen }
import ./form_dialog { FormDialog }
import ./terms_fields { TermsFields, TypedTerms }

pub view TermsForm(on.close) {
  var original = ledger.current.terms
  var typed = TypedTerms(@original)
  var problem: Text? = none

  action save() {
    skip if running

    terms = @typed.terms() else return
    shown = repricing(ledger.current, terms)

    // There's nothing to ask if the save is going to be refused.
    needs_asking = shown.count > 0 and Seen.terms(@original).is_current(ledger.current)
    if needs_asking and not await confirm_repricing(shown) { return }
    @problem = ledger.change_or_explain(
      "the change of terms",
      auction => auction.set_terms(terms),
      seen: [:terms(@original), :repricing(terms, shown)],
    )
    if @problem is none { on.close() }
  }

  <FormDialog title="Terms of sale" problem={@problem} on.save={save()} on.close={on.close()}>
    <TermsFields typed={edit @typed}/>
  </FormDialog>
}

fn confirm_repricing(effect: Repricing) -> Bool {
  await dialog.confirm(
    "Change bills that have been paid?",
    detail: describe(effect),
    accept: "Change the rates",
    is_destructive: true,
  )
}

fn describe(effect: Repricing) -> Text {
  move = "{if effect.net > 0 { "up" } else { "down" }} by {exact(effect.net.abs())}"
  if effect.count == 1 { return "1 paid bill goes {move}." }
  if effect.net == 0 {
    return "{effect.count} paid bills change, for a net change of $0.00."
  }

  "{effect.count} paid bills change, and in all go {move}."
}
