import icons { Icon }
import uploads
import widgets/dialog
import widgets/menus { Menu, MenuItem, MenuLink }
import ./backups
import ./new_auction_form { NewAuctionForm }
import ./terms_form { TermsForm }

type Opened = terms | new_auction | backups

pub view AuctionMenu() {
  var opened: Opened? = none

  <Menu class="ghost icon" aria-label="More">
    view label() { <Icon name={icons.ellipsis}/> }
    <MenuLink href="/board" target="_blank">"Show a board to the room"</MenuLink>
    <MenuItem on.click={@opened = :terms}>"Terms of sale…"</MenuItem>
    <MenuItem on.click={@opened = :backups}>"Backups…"</MenuItem>
    <MenuItem on.click={@opened = :new_auction}>"Start a new auction…"</MenuItem>
    <MenuItem on.click={backups.open_sample()}>"Open the sample…"</MenuItem>
  </Menu>
  match @opened {
    some(:terms) => <TermsForm on.close={@opened = none}/>
    some(:new_auction) => <NewAuctionForm on.close={@opened = none}/>
    some(:backups) => <BackupsDialog on.close={@opened = none}/>
    none => {}
  }
}

view BackupsDialog(on.close) {
  fn open(files: [File]) {
    on.close()
    for file in files { backups.open(file) }
  }

  <dialog.Dialog aria-label="Backups" on.close={on.close()}>
    <h2>"Backups"</h2>
    <p>
      "The auction is saved in this browser after every change, and nowhere else. "
      "A backup is a file to keep, or to carry to another computer."
    </p>
    <footer>
      <button on.click={on.close()}>"Close"</button>
      <uploads.FileButton accept=".json" multiple={false} on.files={open(value)}>
        "Open a backup"
      </uploads.FileButton>
      <button class="primary" autofocus on.click={backups.save()}>"Save a backup"</button>
    </footer>
  </dialog.Dialog>
}
