import widgets/toasts
import ../ledger
import ../rules/spreadsheet { Column }
import ./form_dialog { FormDialog }

pub view PasteForm(on.close) {
  var pasted = ""
  var problem: Text? = none

  fn save() {
    text = copy @pasted
    added = ledger.change(
      "pasting lots",
      auction => spreadsheet.add_lots(edit auction, text),
    ) catch refusal {
      @problem = "{refusal.message()} No lots were added."
      return
    }

    toasts.show("{added.with_noun("lot", "lots")} added.")
    on.close()
  }

  <FormDialog
    title="Paste a catalog"
    submit="Add"
    problem={@problem}
    on.save={save()}
    on.close={on.close()}
  >
    <label>
      "Rows from a spreadsheet"
      <textarea
        aria-label="Rows from a spreadsheet"
        class="pasted"
        required
        autofocus
        placeholder="21, Wagon wheels, Ned Price, 20, , 4"
        value={edit @pasted}
      ></textarea>
      <small>
        "The columns are {Column.all.map(it => it.heading).join(", ")}. The last three can be blank."
      </small>
    </label>
  </FormDialog>
}
