// The reasons that a change to the auction can be turned down. Each subject has a type of its
// own, with its messages just below it.
import ./book { Paddle, Prompt }
import ./money { Price, Usd, spoken }

part refusal/selling, refusal/office, refusal/saving

pub type Refusal =
  // refusal/selling.stet
  | key(KeyRefusal)
  | lot(LotRefusal)
  | bid(BidRefusal)
  | hammer(HammerRefusal)
  | choice(ChoiceRefusal)
  | group(GroupRefusal)
  // refusal/office.stet
  | move(MoveRefusal)
  | written_bid(WrittenBidRefusal)
  | people(PeopleRefusal)
  | catalog(CatalogRefusal)
  | spreadsheet(SpreadsheetRefusal)
  // refusal/saving.stet
  | stale(StaleRefusal)
  | browser(BrowserRefusal)

pub fn Refusal.message(self) -> Text {
  match self {
    :key(reason) => reason.message()
    :lot(reason) => reason.message()
    :bid(reason) => reason.message()
    :hammer(reason) => reason.message()
    :choice(reason) => reason.message()
    :group(reason) => reason.message()
    :move(reason) => reason.message()
    :written_bid(reason) => reason.message()
    :people(reason) => reason.message()
    :catalog(reason) => reason.message()
    :spreadsheet(reason) => reason.message()
    :stale(reason) => reason.message()
    :browser(reason) => reason.message()
  }
}
