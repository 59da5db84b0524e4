part of refusal

// Why a change isn't saved, though it may keep the rules.

// What the screen showed has changed since, most likely in another tab.
pub type StaleRefusal = moved_on | sale_changed | form_changed | paid_bills_changed

fn StaleRefusal.message(self) -> Text {
  match self {
    :moved_on => "Another tab has moved the sale on, so nothing was done."
    :sale_changed => "Another tab has changed this sale, so nothing was done."
    :form_changed => "This has changed since the form was opened, so nothing was saved. "
      + "Close it and open it again."
    :paid_bills_changed =>
      "Another tab has changed the paid bills, so nothing was done. Save again."
  }
}

pub type BrowserRefusal = still_opening | unreadable_auction

fn BrowserRefusal.message(self) -> Text {
  match self {
    :still_opening => "The page was still opening, so nothing was done. Try again."
    :unreadable_auction => "Open a backup or start a new auction first."
  }
}
