import widgets/dialog

// A form in a dialog. A stray click outside doesn't close it, so nothing that's typed is lost that
// way.
pub view FormDialog(
  title: Str,
  submit: Str = "Save",
  problem: Text?,
  on.save,
  on.close,
  children: view(),
  other_buttons: view(),
) {
  <dialog.AlertDialog aria-label={title} on.close={on.close()}>
    <form on.submit={on.save()}>
      <h2>{title}</h2>
      children()
      if problem is some(message) { <p class="alert danger" role="alert">{message}</p> }
      <footer>
        other_buttons()
        <button type="button" on.click={on.close()}>"Close"</button>
        <button class="primary">{submit}</button>
      </footer>
    </form>
  </dialog.AlertDialog>
}

pub view RemoveButton(on.click) {
  <button type="button" class="ghost danger remove" on.click={on.click()}>"Remove"</button>
}
