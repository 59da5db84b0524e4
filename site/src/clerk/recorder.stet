// Records the clerk's calls in the ledger, and has the desk say what came of each.
import ../ledger
import ../rules/auction { Call }
import ../rules/keypad { Action }
import ../rules/seen { Seen }
import ./desk
import ./wording

pub fn press(key: Action) {
  if desk.take_call(key) is some(call) { record(call) }
}

pub fn record(call: Call) {
  desk.clear()
  seen = relied_on_by(call)
  outcome = ledger.change(
    wording.name(call),
    auction => auction.record(call),
    seen: seen,
  ) catch refusal {
    return desk.refuse(refusal.message())
  }

  desk.read_back(outcome)
}

fn relied_on_by(call: Call) -> List<Seen> {
  block = Seen.block(desk.number, desk.group)
  if not call.takes_back() { return [block] }
  [block, :latest(ledger.current.latest, ledger.current.last_sale)]
}
