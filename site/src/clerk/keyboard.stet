// The keyboard, on the keypad's screen. `effect_of` says what every key does.
import ../rules/keypad { Action }
import ./desk
import ./recorder

// A key that's for the browser does what it would on any page. One that's ignored does nothing.
type Effect = for_browser | ignored | digit(Text) | erase | clear | pick(item: Size) | press(Action)

// What Enter or Space would press on any other page.
type Focus = nothing | item | other_control

// A click leaves the focus on a button or a link that the clerk doesn't mean to press again.
var is_focus_from_click = false

fn effect_of(event: KeyEvent) -> Effect {
  if event.ctrl or event.meta or event.alt or has_focus("[role=menu]") { return :for_browser }
  if item_lettered(event.key) is some(item) { return :pick(item) }
  match event.key {
    "+" | "=" => :press(:bid)
    "*" => :press(:book)
    "-" => :press(:pass)
    "/" => :press(:go_to)
    "r" | "R" => :press(:reopen)
    "w" | "W" => :press(:join)
    "Delete" => :press(:strike)
    "Backspace" => :erase
    "Escape" => :clear

    // Enter still sells while an item has the focus, since that's picked with Space.
    "Enter" => if focus() is :other_control { :for_browser } else { :press(:sold) }

    " " => match focus() {
      :item => :for_browser

      // A space between a winner's letters mustn't stand for *, which would sell everything.
      _ if desk.pad.has_picks() => :ignored
      :other_control => :for_browser
      :nothing => :press(:book)
    }

    // Some number pads have a comma for their point. Any other comma marks thousands, but one
    // between two letters mustn't start a count, which would drop the picks.
    "," if event.code == "NumpadDecimal" => :digit(".")
    "," if desk.choosing is none or not desk.pad.digits.is_empty() => :digit(",")
    key if key.size == 1 and key[0] is '0'..='9' | '.' => :digit(key)
    else => :for_browser
  }
}

// A letter only names an item during a choice that's large enough to have it, even if it's R or W.
fn item_lettered(key: Str) -> Size? {
  if key.size != 1 or desk.choosing is none { return none }
  sign = key.lower_ascii()[0]
  if sign is not 'a'..='z' { return none }
  item = Size(sign - 'a')
  if desk.lot is some(lot) and item < lot.listing.items.size { item } else { none }
}

fn focus() -> Focus {
  if @is_focus_from_click { return :nothing }
  if has_focus(".item") { return :item }
  if has_focus(":is(a, button)") { :other_control } else { :nothing }
}

fn has_focus(selector: Str) -> Bool { not Window.find("{selector}:focus-within", "").is_empty() }

pub fn hear_click() { @is_focus_from_click = true }

pub fn hear(event: KeyEvent) {
  if event.key == "Tab" { @is_focus_from_click = false }
  match effect_of(event) {
    :for_browser => return
    :ignored => return event.prevent_default()

    // A key that's held down mustn't run the bidding up, or pass lot after lot.
    _ if event.repeat => return
    :digit(digit) => desk.add_digit(digit)
    :erase => desk.erase()
    :clear => desk.clear()
    :pick(item) => pick_by_letter(item)
    :press(action) => recorder.press(action)
  }

  event.prevent_default()
  @is_focus_from_click = false
  desk.take_focus()
}

fn pick_by_letter(item: Size) {
  if desk.lot is some(lot) and lot.has_single_letters() { return desk.toggle(item) }
  desk.refuse("This lot is too large to pick from by letter.")
}
