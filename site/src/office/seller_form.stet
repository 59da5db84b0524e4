import router
import ../ledger
import ../rules/auction { Seller }
import ../rules/lot { SellerId }
import ../rules/money { Rate }
import ./form_dialog { FormDialog, RemoveButton }

pub view SellerForm(existing: SellerId?, on.close) {
  var original = saved_seller(existing)
    else Seller { name: "", commission: ledger.current.terms.commission }
  var name = @original.name
  var commission: Rate? = @original.commission
  var problem: Text? = none

  fn save() {
    seller = Seller { name: @name.trim(), commission: @commission else return }
    change_name = "saving the seller {seller.name}"
    @problem = if copy existing is some(id) {
      ledger.change_or_explain(
        change_name,
        auction => { _ = auction.put_seller(seller, id) },
        seen: [:seller(id, @original)],
      )
    } else {
      ledger.change_or_explain(change_name, auction => { _ = auction.put_seller(seller) })
    }

    if @problem is none { on.close() }
  }

  fn remove(id: SellerId) {
    @problem = ledger.change_or_explain(
      "removing a seller",
      auction => auction.remove_seller(id),
      seen: [:seller(id, @original)],
    )
    if @problem is none { router.replace("/sellers") }
  }

  <FormDialog
    title={if existing is none { "A new seller" } else { "Edit the seller" }}
    problem={@problem}
    on.save={save()}
    on.close={on.close()}
  >
    view other_buttons() {
      if existing is some(id) { <RemoveButton on.click={remove(id)}/> }
    }
    <label>"Name" <input required autofocus value={edit @name}/></label>
    <label>"Commission, %" <input inputmode="decimal" required value={edit @commission}/></label>
  </FormDialog>
}

fn saved_seller(id: SellerId?) -> Seller? { ledger.current.sellers.get(try id) }
