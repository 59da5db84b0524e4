part of auction

// The order of the lots: which is on the block, which are to come, and which were interrupted.

// The lot that's being sold. It's none once every lot has been sold or passed.
pub fn Auction.on_block(self) -> LotNumber? {
  claim if result is some(number) {
    @lots.has(number) and (@lots[number].leader else number) == number
  }

  if @called is some(number) and @lots.has(number) { return @place_of(number) }
  @next_lots(0).first()
}

fn Auction.place_of(self, number: LotNumber) -> LotNumber { @lots[number].place(number) }

// The lots that are still to sell after `number`. The interrupted ones come first, from the latest
// back. The rest go on in order from there, and round to any that were skipped.
pub fn Auction.next_lots(self, number: Int) -> List<LotNumber> {
  claim every next in result { @lots.has(next) and (@lots[next].leader else next) == next }
  claim every other, lot in @lots {
    result.has(other) == (other != number and is_offered(lot, other))
  }

  claim every i, back in @interrupted {
    if is_due_back(self, i, number) { result.first() == back }
  }

  resumed = @interrupted.filter(other => @is_to_come(other, number)).reversed()
  from = resumed.last() else number
  var rest = @lots.keys().filter(other => @is_to_come(other, number) and not resumed.has(other))
  rest.sort()
  resumed + rest.filter(other => other >= from) + rest.filter(other => other < from)
}

fn Auction.is_to_come(self, number: LotNumber, block: Int) -> Bool {
  lot = @lots[number]
  number != block and not lot.is_closed() and lot.place(number) == number
}

// Puts the call's lot on the block, or the next one if that's done with.
fn Auction.move_block(edit self, call: Call, shown: LotNumber?, number: LotNumber, is_done: Bool) {
  require @lots.has(number)
  proved require if shown is some(outgoing) { @lots.has(outgoing) }
  claim identical(self, Auction { ..old self, called: @called, interrupted: @interrupted })
  claim if is_done {
    every i, back in old @interrupted {
      if is_due_back(old self, i, number) { @called == back }
    }
  } else {
    @called == (leader_on(@lots, number) else number)
  }

  claim if @called is some(next) {
    @lots.has(next) and (leader_on(@lots, next) else next) == next
  }

  claim if call is :go_to(_) {
    @interrupted.is_empty()
  } else {
    every back in old @interrupted { back == shown or back == @called or @interrupted.has(back) }
  }

  claim if call is :resume(named) | :resume_group(named) | :reopen(named, _)
      and shown is some(outgoing) {
    if named == number
        and not is_done
        and outgoing != @called
        and is_offered(@lots[outgoing], outgoing) {
      @interrupted.last() == outgoing
    }
  }

  @called = if is_done { @next_lots(number).first() } else { @place_of(number) }
  @interrupted = @interrupted_after(call, shown, number)
}

// Returns the lots that are interrupted once a call has moved the block from `shown` to `number`.
fn Auction.interrupted_after(
  self,
  call: Call,
  shown: LotNumber?,
  number: LotNumber,
) -> List<LotNumber> {
  if call is :go_to(_) { return [] }
  var interrupted = @interrupted.filter(other => other != shown and other != @called)
  if call.takes_back() and shown is some(outgoing) and @is_to_come(outgoing, @place_of(number)) {
    interrupted.push(outgoing)
  }

  interrupted
}
