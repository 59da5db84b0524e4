// The keypad on the screen. It's laid out as a keyboard's number pad is, and teaches its keys.
import icons { Icon }
import ../ledger
import ../rules/book { Paddle }
import ../rules/keypad { Action }
import ./desk
import ./wording

pub view Keys() {
  <section class="keypad" aria-label="Keypad">
    <p class="reply" role="status" data-tone={desk.reply.tone}>{desk.reply.text}</p>
    <p class="entry">
      <small>{typed_buyer()}</small>
      <output aria-label="Typed number">{desk.pad.digits}</output>
    </p>
    <div class="keys">
      <ActionKey does={:reopen} name="Reopen" sign="R"/>
      <ActionKey does={:go_to} name="Go to" sign="/"/>
      <ActionKey does={:book} name="Absent" sign="*"/>
      <ActionKey does={:pass} name={pass_name()} sign="−"/>
      <ActionKey does={:bid} name="Bid" sign="+"/>
      <ActionKey does={:sold} name="Sold" sign="Enter"/>
      for digit in ["7", "8", "9", "4", "5", "6", "1", "2", "3", "0", "."] {
        <button class="key digit" on.click={desk.add_digit(digit)}>{digit}</button>
      }
      <button class="key digit" aria-label="Erase" on.click={desk.erase()}>
        <Icon name={icons.delete}/>
      </button>
    </div>
    <footer>
      <button class="ghost small" aria-label="Strike last bid" on.click={desk.press(:strike)}>
        <kbd>"Del"</kbd>"Strike last bid"
      </button>
    </footer>
  </section>
}

fn pass_name() -> Str {
  if desk.lot?.stage is some(:passed) { "Reoffer" } else { "Pass" }
}

// The name behind the typed number, so that a wrong paddle shows before the hammer does.
fn typed_buyer() -> Text {
  paddle = Paddle.of(desk.pad.digits.to_int() else 0) else return ""
  if ledger.current.buyers.has(paddle) { ledger.current.buyer_name(paddle) } else { "" }
}

// The call is tried on a copy, so a key never promises something that would be refused.
fn caption(does: Action) -> Text? {
  call = desk.pad.meaning(does, ledger.current) catch _ { return none }
  var trial = copy ledger.current
  trial.record(call) catch _ { return none }
  wording.caption(call)
}

// A key that can do nothing is dimmed but not disabled, so that pressing it says why.
view ActionKey(does: Action, name: Str, sign: Str) {
  live words = caption(does)

  <button
    class="key"
    class.idle={@words is none}
    data-does={does}
    aria-label={name}
    on.click={desk.press(does)}
  >
    <kbd>{sign}</kbd>
    <b>{name}</b>
    <small>{@words else ""}</small>
  </button>
}
