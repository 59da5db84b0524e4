import router
import ../ledger
import ../rules/auction { Seller }
import ../rules/lot { SellerId }
import ../rules/money { Rate }
import ./form_dialog { FormDialog, RemoveButton }

pub view SellerForm(existing: SellerId?, on.close) {
  var name: Text = saved_seller(existing)?.name else ""
  var commission: Rate? = saved_seller(existing)?.commission else ledger.current.terms.commission
  var problem: Text? = none

  fn save() {
    seller = Seller { name: @name.trim(), commission: @commission else return }
    id = copy existing
    @problem = ledger.attempt("saving the seller {seller.name}", auction => {
      _ = auction.put_seller(seller, id)
    })

    if @problem is none { on.close() }
  }

  fn remove(id: SellerId) {
    @problem = ledger.attempt("removing a seller", auction => auction.remove_seller(id))
    if @problem is none { router.replace("/sellers") }
  }

  <FormDialog
    title={if existing is none { "A new seller" } else { "Edit the seller" }}
    problem={@problem}
    on.save={save()}
    on.close={on.close()}
  >
    view other_buttons() {
      if existing is some(id) { <RemoveButton on.click={remove(id)}/> }
    }
    <label>"Name" <input required autofocus value={edit @name}/></label>
    <label>"Commission, %" <input inputmode="decimal" required value={edit @commission}/></label>
  </FormDialog>
}

fn saved_seller(id: SellerId?) -> Seller? { ledger.current.sellers.get(try id) }
