// The frame around every screen. It hears the keys, so that they work wherever the focus is.
import icons { Icon }
import router
import widgets/dialog
import widgets/shortcuts { Command }
import widgets/toasts
import widgets/tooltips
import ./clerk/desk
import ./clerk/keyboard
import ./ledger
import ./office/auction_menu { AuctionMenu }

type Shortcut = undo | redo

const commands = [
  Command { id: Shortcut.undo, label: "Undo", keys: "mod+z" },
  Command { id: Shortcut.redo, label: "Redo", keys: "mod+shift+z" },
]

pub view Layout(children: view()) {
  var listener = shortcuts.Listener()

  <div
    class="shell"
    aria-busy={ledger.is_opening}
    on.pointerdown={keyboard.hear_click()}
    on.keydown={
      if @listener.press(event, commands) is some(shortcut) {
        run(shortcut)
      } else if desk.is_showing {
        keyboard.hear(event)
      }
    }
  >
    <header>
      <a class="brand" href="/">
        <Icon name={icons.gavel}/><span>{ledger.current.terms.name}</span>
      </a>
      <nav>
        <NavLink href="/" icon={icons.calculator} label="Keypad"/>
        <NavLink href="/lots" icon={icons.tags} label="Lots"/>
        <NavLink href="/absent" icon={icons.book_open_text} label="Absentees"/>
        <NavLink href="/buyers" icon={icons.receipt_text} label="Buyers"/>
        <NavLink href="/sellers" icon={icons.tractor} label="Sellers"/>
        <NavLink href="/totals" icon={icons.scale} label="Totals"/>
      </nav>
      <div class="row tools">
        <button
          class="ghost icon"
          aria-label="Undo"
          data-tip="Undo"
          disabled={not ledger.can_undo}
          on.click={run(:undo)}
        >
          <Icon name={icons.undo_2}/>
        </button>
        <button
          class="ghost icon"
          aria-label="Redo"
          data-tip="Redo"
          disabled={not ledger.can_redo}
          on.click={run(:redo)}
        >
          <Icon name={icons.redo_2}/>
        </button>
        <AuctionMenu/>
      </div>
    </header>
    <Trouble/>
    children()
    <dialog.ConfirmDialog/>
    <toasts.ToastList/>
    <tooltips.Tooltips/>
  </div>
}

view Trouble() {
  live leaving = router.hold_before_leaving(ledger.has_save_failed, "Leave without saving?")

  // Moving between screens loses nothing, so only leaving the page is questioned.
  task let_screens_change {
    run while @leaving.is_held

    @leaving.go_on()
  }

  if ledger.has_save_failed {
    <p class="alert danger trouble" role="alert">
      "This browser isn't saving. Keep this tab open, and save a backup from the menu. "
      "Work only here. Once another tab has made a change, this one can't save or undo."
    </p>
  } else if ledger.is_unreadable {
    <p class="alert danger trouble" role="alert">
      "The saved auction couldn't be read, so this is the sample. Open a backup from the menu."
    </p>
  }
}

view NavLink(href: Href, icon: icons.Drawing, label: Str) {
  live is_current = "{href}" == "/{router.segments().first() else ""}"

  <a href={href} aria-current={if @is_current { "page" }}>
    <Icon name={icon}/>{label}
  </a>
}

fn run(shortcut: Shortcut) {
  match shortcut {
    :undo => announce(
      if ledger.step_back() is some(name) { "Undid {name}." } else { "There's nothing to undo." }
    )
    :redo => announce(
      if ledger.step_forward() is some(name) { "Redid {name}." } else { "There's nothing to redo." }
    )
  }
}

// A toast would cover the Sold key, so the keypad says it there.
fn announce(news: Str) {
  desk.start_over(news)
  if not desk.is_showing { toasts.show(news) }
}
