// What the clerk has half typed, and what the keypad last told her.
import router
import ../ledger
import ../rules/auction { Call, LotNumber }
import ../rules/keypad { Action, Keypad }
import ../rules/lot { Win }
import ../rules/refusal { Refusal }
import ../rules/seen { Seen }
import ./wording

pub type Tone = plain | sold | asking | refused

// A reply that's `about` some lots only holds while those are the ones on the block.
pub data Reply { text: Text, tone: Tone = :plain, about: List<LotNumber>? = none }

pub const first_hint =
  "For a bid, type the price and press +. At the hammer, type the paddle and press Enter."

pub var pad = Keypad()
pub var reply = Reply { text: first_hint }

// A click leaves the focus on a button or a link that the clerk doesn't mean to press again.
var is_focus_from_click = false

pub live is_showing = router.segments().is_empty()
pub live number = ledger.current.on_block()
pub live lot = @number.map(it => ledger.current.lots[it])
pub live group = if @number is some(number) { ledger.current.group_of(number) } else { none }

live lots_on_block: List<LotNumber> = @group?.numbers
  else if @number is some(it) { [it] } else { [] }

pub live choosing: Win? = if @lot?.stage is some(:choosing(win)) { win } else { none }

pub live chosen: List<Size> = if @lot is some(lot) and @choosing is some(win) {
  @pad.chosen(lot, win)
} else {
  []
}

// A question or a half-typed number is dropped if the clerk leaves the screen, or if another tab
// moves the sale on.
task start_afresh {
  restart on @number, @lot?.stage, @group, @is_showing

  clear()
}

// The office or another tab can take a lot off the block, and she mustn't go on keying for it.
task announce_block {
  restart on @lots_on_block

  if @reply.about is some(numbers) and numbers != @lots_on_block {
    text = match @number {
      some(number) => wording.read_back(:offered(number), ledger.current)
      none => Refusal.lot(:nothing_on_block).message()
    }

    @reply = Reply { text, about: @lots_on_block }
  }
}

pub fn add_digit(digit: Str) {
  drop_question()
  @pad.add_digit(digit)
}

pub fn erase() {
  drop_question()
  @pad.erase()
}

pub fn toggle(item: Size) {
  if @lot is some(lot) and lot.unsold_items().has(item) { @pad.toggle(item) }
}

pub fn clear() {
  drop_question()
  @pad = Keypad()
}

pub fn start_over(news: Str) {
  @pad = Keypad()
  @reply = Reply { text: news }
  take_focus()
}

fn drop_question() {
  if @reply.tone is :asking { @reply = Reply { text: first_hint } }
}

pub fn press(key: Action) {
  call = @pad.press(key, ledger.current) catch refusal {
    @reply = Reply { text: refusal.message(), tone: :refused }
    return
  }

  if @pad.question is some(asked) {
    @reply = Reply { text: wording.question(asked.doubt), tone: :asking }
  }

  if call is some(made) { record(made) }
}

pub fn record(call: Call) {
  @pad = Keypad()
  var seen: List<Seen> = [:block(@number, @group)]
  if call.takes_back() {
    seen.push(:latest(ledger.current.latest, ledger.current.last_sale))
  }

  outcome = ledger.change(
    wording.name(call),
    auction => auction.record(call),
    seen: seen,
  ) catch refusal {
    @reply = Reply { text: refusal.message(), tone: :refused }
    return
  }

  tone: Tone = if outcome.is_sale() { :sold } else { :plain }
  about: List<LotNumber>? = if outcome.is_sale_or_pass() { none } else { @lots_on_block }
  @reply = Reply { text: wording.read_back(outcome, ledger.current), tone, about }
}

// Takes the focus from whichever button has it, so that Enter means Sold again.
pub fn take_focus() {
  if @is_showing { Window.focus("desk") }
}

pub fn hear_click() { @is_focus_from_click = true }

table action_for(key: Str) -> Action? {
  "+" or "=" => :bid
  "*" or " " => :book
  "Enter"    => :sold
  "-"        => :pass
  "/"        => :go_to
  "r" or "R" => :reopen
  "w" or "W" => :join
  "Delete"   => :strike
  else       => none
}

pub fn hear(event: KeyEvent) {
  if event.key == "Tab" { @is_focus_from_click = false }
  if event.ctrl or event.meta or event.alt or has_focus("[role=menu]") { return }

  // A space between a winner's letters mustn't stand for *, which would sell everything.
  if event.key == " " and @pad.has_picks() and (@is_focus_from_click or not has_focus(".item")) {
    return event.prevent_default()
  }

  // A key that's held down mustn't run the bidding up, or pass lot after lot.
  if event.repeat { return }
  if presses_control(event.key) { return }

  // Some number pads have a comma for their point. Any other comma marks thousands.
  is_point = event.code == "NumpadDecimal" and event.key == ","
  if obey(if is_point { "." } else { event.key }) {
    event.prevent_default()
    @is_focus_from_click = false
    take_focus()
  }
}

// An item is picked with Space, so that Enter can still sell it.
fn presses_control(key: Str) -> Bool {
  if @is_focus_from_click or (key == "Enter" and has_focus(".item")) { return false }
  key is "Enter" | " " and has_focus(":is(a, button)")
}

fn has_focus(selector: Str) -> Bool { not Window.find("{selector}:focus-within", "").is_empty() }

// Returns false if the key isn't one of the keypad's.
fn obey(key: Str) -> Bool {
  sign = if key.size == 1 { key.lower_ascii()[0] } else { 0 }
  match key {
    "Backspace" => erase()
    "Escape" => clear()

    // A comma between two letters mustn't start a count, which would drop the picks.
    "," if @choosing is none or not @pad.digits.is_empty() => add_digit(key)
    _ if sign is '0'..='9' | '.' => add_digit(key)
    _ if sign is 'a'..='z' and is_in_choice(sign - 'a') => toggle_by_letter(sign - 'a')
    else => press(action_for(key) else return false)
  }

  true
}

// R or W is only an item's letter in a lot that's large enough to have that item.
fn is_in_choice(item: Size) -> Bool {
  @choosing is not none and @lot is some(lot) and item < lot.listing.items.size
}

fn toggle_by_letter(item: Size) {
  if @lot is some(lot) and lot.has_single_letters() { return toggle(item) }
  @reply = Reply { text: "This lot is too large to pick from by letter.", tone: :refused }
}
