// What the clerk has half typed, and what the keypad last told her.
import router
import ../ledger
import ../rules/auction { Call, LotNumber, Outcome }
import ../rules/keypad { Action, Keypad }
import ../rules/lot { Win }
import ../rules/refusal { Refusal }
import ./wording

pub type Tone = plain | sold | asking | refused

// A reply that's `about` some lots only holds while those are the ones on the block.
pub data Reply { text: Text, tone: Tone = :plain, about: List<LotNumber>? = none }

pub const first_hint =
  "For a bid, type the price and press +. At the hammer, type the paddle and press Enter."

pub var pad = Keypad()
pub var reply = Reply { text: first_hint }

pub live is_showing = router.segments().is_empty()
pub live number = ledger.current.on_block()
pub live lot = @number.map(it => ledger.current.lots[it])
pub live group = if @number is some(number) { ledger.current.group_of(number) } else { none }

live lots_on_block: List<LotNumber> = @group?.numbers
  else if @number is some(it) { [it] } else { [] }

pub live choosing: Win? = if @lot?.stage is some(:choosing(win)) { win } else { none }

pub live chosen: List<Size> = if @lot is some(lot) and @choosing is some(win) {
  @pad.chosen(lot, win)
} else {
  []
}

// A question or a half-typed number is dropped if the clerk leaves the screen, or if another tab
// moves the sale on.
task start_afresh {
  restart on @number, @lot?.stage, @group, @is_showing

  clear()
}

// The office or another tab can take a lot off the block, and she mustn't go on keying for it.
task announce_block {
  restart on @lots_on_block

  if @reply.about is some(numbers) and numbers != @lots_on_block {
    text = match @number {
      some(number) => wording.read_back(:offered(number), ledger.current)
      none => Refusal.lot(:nothing_on_block).message()
    }

    @reply = Reply { text, about: @lots_on_block }
  }
}

pub fn add_digit(digit: Str) {
  drop_question()
  @pad.add_digit(digit)
}

pub fn erase() {
  drop_question()
  @pad.erase()
}

pub fn toggle(item: Size) {
  if @lot is some(lot) and lot.unsold_items().has(item) { @pad.toggle(item) }
}

pub fn clear() {
  drop_question()
  @pad = Keypad()
}

pub fn start_over(news: Str) {
  @pad = Keypad()
  @reply = Reply { text: news }
  take_focus()
}

fn drop_question() {
  if @reply.tone is :asking { @reply = Reply { text: first_hint } }
}

// Uses up what's typed. It returns none if the key is refused, or has to be pressed again.
pub fn take_call(key: Action) -> Call? {
  call = @pad.press(key, ledger.current) catch refusal {
    refuse(refusal.message())
    return none
  }

  if @pad.question is some(asked) {
    @reply = Reply { text: wording.question(asked.doubt), tone: :asking }
  }

  call
}

pub fn refuse(why: Str) { @reply = Reply { text: why, tone: :refused } }

// A sale or a pass stays true whichever lot comes up, so it's about none.
pub fn read_back(outcome: Outcome) {
  tone: Tone = if outcome.is_sale() { :sold } else { :plain }
  about: List<LotNumber>? = if outcome.is_sale_or_pass() { none } else { @lots_on_block }
  @reply = Reply { text: wording.read_back(outcome, ledger.current), tone, about }
}

// Takes the focus from whichever button has it, so that Enter means Sold again.
pub fn take_focus() {
  if @is_showing { Window.focus("desk") }
}
