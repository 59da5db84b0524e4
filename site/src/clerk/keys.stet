// The keypad on the screen. It's laid out as a keyboard's number pad is, and teaches its keys.
import icons { Icon }
import ../ledger
import ../rules/auction { LotNumber }
import ../rules/book { Paddle }
import ../rules/group
import ../rules/keypad { Action }
import ../rules/lot { Stage }
import ./desk
import ./recorder
import ./wording

pub view Keys(on.help) {
  <section class="keypad" aria-label="Keypad">
    <p class="reply" role="status" data-tone={desk.reply.tone}>{desk.reply.text}</p>
    <p class="entry">
      <small>{typed_buyer()}</small>
      <output aria-label="Typed number">{desk.pad.digits}</output>
    </p>
    <div class="keys">
      for does in [Action.reopen, :go_to, :book, :pass, :bid, :sold] { <ActionKey does={does}/> }
      for digit in ["7", "8", "9", "4", "5", "6", "1", "2", "3", "0", "."] {
        <button class="key digit" on.click={desk.add_digit(digit)}>{digit}</button>
      }
      <button class="key digit" aria-label="Erase" on.click={desk.erase()}>
        <Icon name={icons.delete}/>
      </button>
      <ActionKey does={:join}/>
    </div>
    <footer>
      (sign, usual) = label(:strike, :open)
      breaks_up = desk.lot is some(lot) and lot.leader is not none and lot.bids.is_empty()
      name: Str = if breaks_up { "Break up group" } else { usual }
      <button class="ghost small" aria-label={name} on.click={recorder.press(:strike)}>
        <kbd>{sign}</kbd>{name}
      </button>
      <button class="ghost small" on.click={on.help()}>
        <Icon name={icons.keyboard}/>"How to key a sale"
      </button>
    </footer>
  </section>
}

table label(does: Action, stage: Stage) -> (Str, Str) {
  :reopen | _            => ("R", "Reopen")
  :go_to  | _            => ("/", "Go to")
  :book   | :choosing(_) => ("∗", "Take all")
  :book   | _            => ("∗", "Absent")
  :pass   | :open        => ("−", "Pass")
  :pass   | :choosing(_) => ("−", "Back")
  :pass   | :passed      => ("−", "Reoffer")
  :bid    | _            => ("+", "Bid")
  :sold   | _            => ("Enter", "Sold")
  :join   | _            => ("W", "With")
  :strike | _            => ("Del", "Strike last bid")
}

// The name behind the typed number, so that a wrong paddle shows before the hammer does.
fn typed_buyer() -> Text {
  paddle = Paddle.of(desk.pad.digits.to_int() else 0) else return ""
  if ledger.current.buyers.has(paddle) { ledger.current.buyer_name(paddle) } else { "" }
}

// The call is tried on a copy, so a key never promises something that would be refused.
fn caption(does: Action) -> Text? {
  call = desk.pad.meaning(does, ledger.current) catch _ { return none }
  if call is :join(added) { return join_caption(added) }
  var trial = copy ledger.current
  trial.record(call) catch _ { return none }
  if does is :reopen and call is :resume(number) and ledger.current.lots[number].stage is :passed {
    return "passed {number}"
  }

  wording.caption(call)
}

// This one is checked without a copy, which would slow every key in a long catalog.
fn join_caption(added: LotNumber) -> Text? {
  block = try ledger.current.on_block()
  group.check_join(ledger.current.lots, block, added) catch _ { return none }
  if added == block { "the rest of lot {added}" } else { wording.caption(:join(added)) }
}

// A key that can do nothing is dimmed but not disabled, so that pressing it says why.
view ActionKey(does: Action) {
  live words = caption(does)

  (sign, name) = label(does, desk.lot?.stage else :open)

  <button
    class="key"
    class.idle={@words is none}
    data-does={does}
    aria-label={name}
    on.click={recorder.press(does)}
  >
    <kbd>{sign}</kbd>
    <b>{name}</b>
    <small>{@words else ""}</small>
  </button>
}
