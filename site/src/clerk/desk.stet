// What the clerk has half typed, and what the keypad last told her.
import ../ledger
import ../rules/auction { Call }
import ../rules/keypad { Action, Keypad }
import ./wording

pub type Tone = plain | sold | asking | refused
pub data Reply { text: Text, tone: Tone = :plain }

const ready = Reply {
  text: "Type a price and press +. At the hammer, type the paddle and press Enter.",
}

pub var pad = Keypad()
pub var reply = ready

pub live number = ledger.current.on_block()
pub live lot = @number.map(it => ledger.current.lots[it])

// If another tab moves the sale on, a question or a number about the last lot mustn't reach this
// one.
task start_afresh {
  restart on @number, @lot?.stage

  clear()
}

pub fn add_digit(digit: Str) {
  drop_question()
  @pad.add_digit(digit)
}

pub fn erase() {
  drop_question()
  @pad.erase()
}

pub fn clear() {
  drop_question()
  @pad = Keypad()
}

fn drop_question() {
  if @reply.tone is :asking { @reply = ready }
}

pub fn press(key: Action) {
  call = @pad.press(key, ledger.current) catch refusal {
    @reply = Reply { text: refusal.message(), tone: :refused }
    return
  }

  if @pad.question is some(asked) {
    @reply = Reply { text: wording.question(asked.doubt), tone: :asking }
  }

  if call is some(made) { record(made) }
}

pub fn record(call: Call) {
  @pad = Keypad()
  outcome = ledger.change(auction => auction.record(call)) catch refusal {
    @reply = Reply { text: refusal.message(), tone: :refused }
    return
  }

  tone: Tone = if outcome is :sold(..) { :sold } else { :plain }
  @reply = Reply { text: wording.read_back(outcome, ledger.current), tone }
}

// Takes the focus from whichever button has it, so that Enter means Sold again.
pub fn take_focus() { Window.focus("desk") }

table action_for(key: Str) -> Action? {
  "+" or "="        => :bid
  "*" or "a" or "A" => :book
  "Enter"           => :sold
  "-"               => :pass
  "/"               => :go_to
  "r" or "R"        => :reopen
  "Delete"          => :strike
  else              => none
}

// Returns false if the key isn't one of the keypad's.
pub fn hear(key: Str) -> Bool {
  match key {
    "Backspace" => erase()
    "Escape" => clear()
    _ if key.size == 1 and key[0] is '0'..='9' | '.' => add_digit(key)
    else => press(action_for(key) else return false)
  }

  true
}
