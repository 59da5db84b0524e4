import text_search
import widgets/combobox { Combobox }
import widgets/toasts
import ../ledger
import ../rules/auction { LotNumber }
import ../rules/book { Quantity }
import ../rules/catalog { Entry }
import ../rules/money { Price, percent }
import ./form_dialog { FormDialog, RemoveButton }

// With no `existing` entry, this adds lots, and stays open for the next one.
pub view LotForm(existing: Entry?, on.close) {
  var number: LotNumber? = existing?.number else catalog.next_number(ledger.current)
  var title: Text = existing?.title else ""
  var seller: Text = existing?.seller else ""
  var opening: Price? = existing?.opening else catalog.usual_opening
  var reserve: Price? = existing?.reserve
  var quantity: Quantity? = existing?.quantity else 1
  var names: Text = existing?.names.join("\n").trim_end() else ""
  var problem: Text? = none

  live is_choice = (@quantity else 1) > 1

  fn entry() -> Entry? {
    Entry {
      number: try @number,
      title: @title.trim(),
      seller: @seller.trim(),
      opening: try @opening,
      reserve: @reserve,
      quantity: try @quantity,
      names: if @is_choice { @names.trim_end().lines().map(name => Text(name.trim())) } else { [] },
    }
  }

  fn add(new: Entry) {
    @problem =
      ledger.change_or_explain("adding lot {new.number}", auction => catalog.add(edit auction, new))
    if @problem is not none { return }
    toasts.show("Lot {new.number} added.", duration: 2s)
    (@number, @title, @reserve, @quantity, @names) =
      (catalog.next_number(ledger.current), "", none, 1, "")
    Window.focus("lot-title")
  }

  fn correct(saved: Entry, new: Entry) {
    @problem = ledger.change_or_explain(
      "the change to lot {new.number}",
      auction => catalog.correct(edit auction, new),
      seen: [:lot(saved)],
    )
    if @problem is none { on.close() }
  }

  fn remove(saved: Entry) {
    @problem = ledger.change_or_explain(
      "removing lot {saved.number}",
      auction => auction.remove_lot(saved.number),
      seen: [:lot(saved)],
    )
    if @problem is none { on.close() }
  }

  <FormDialog
    title={if existing is none { "Add lots" } else { "Edit the lot" }}
    submit={if existing is none { "Add" } else { "Save" }}
    problem={@problem}
    on.save={
      if entry() is some(new) {
        if existing is some(saved) { correct(saved, new) } else { add(new) }
      }
    }
    on.close={on.close()}
  >
    view other_buttons() {
      if existing is some(saved) { <RemoveButton on.click={remove(saved)}/> }
    }
    <label>"Description" <input id="lot-title" required autofocus value={edit @title}/></label>
    <SellerField name={edit @seller}/>
    <div class="pair">
      <label>
        "Lot number"
        <input inputmode="numeric" required disabled={existing is not none} value={edit @number}/>
      </label>
      <label>
        "Items to choose from" <input inputmode="numeric" required value={edit @quantity}/>
      </label>
      <label>"Opening bid" <input inputmode="decimal" required value={edit @opening}/></label>
      <label>"Reserve" <input inputmode="decimal" placeholder="None" value={edit @reserve}/></label>
    </div>
    if @is_choice {
      <label>
        "The items' names"
        <textarea aria-label="The items' names" value={edit @names}></textarea>
        <small>
          "One to a line, or none if they're all alike. The prices above are for each item."
        </small>
      </label>
    }
  </FormDialog>
}

view SellerField(edit name: Text) {
  live matches = ledger.current.sellers.values()
    .map(seller => seller.name)
    .filter(known => text_search.contains(known, @name))
  live is_new = not @name.is_blank() and ledger.current.seller_named(@name.trim()) is none

  <label>
    "Seller"
    <Combobox
      aria-label="Seller"
      required
      text={@name}
      options={@matches}
      on.input={@name = value}
      on.pick={@name = value}
    >
      view row(known) { {known} }
    </Combobox>
    if @is_new {
      <small>
        "This will be a new seller, at {percent(ledger.current.terms.commission)} commission."
      </small>
    }
  </label>
}
