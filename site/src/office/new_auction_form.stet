import router
import ../ledger
import ../rules/auction { Auction, Terms }
import ./backups
import ./form_dialog { FormDialog }
import ./terms_fields { TermsFields, TypedTerms }

// The next auction starts with this one's rates, and needs a name of its own.
pub view NewAuctionForm(on.close) {
  var typed = TypedTerms(Terms { ..ledger.current.terms, name: "" })
  var problem: Text? = none

  fn start() {
    terms = @typed.terms() else return
    @problem = backups.switch_to(Auction(terms), "starting a new auction")
    if @problem is not none { return }
    router.push("/lots")
    on.close()
  }

  <FormDialog
    title="A new auction"
    submit="Replace and start"
    problem={@problem}
    on.save={start()}
    on.close={on.close()}
  >
    <p class="alert warning">
      <span>
        "This replaces {ledger.current.terms.name}. "
        <button type="button" class="link" on.click={backups.save()}>"Save a backup first"</button>
      </span>
    </p>
    <TermsFields typed={edit @typed}/>
  </FormDialog>
}
