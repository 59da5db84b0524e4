part of auction

// Puts everything that went at one fall of the hammer on another buyer's bill.
pub fn Auction.move_sale(edit self, sale: Int, paddle: Paddle) {
  numbers = @lots.keys().filter(number => @lots[number].has_part_in([sale]))
  if numbers.is_empty() { fail Refusal.no_such_sale }
  if not @buyers.has(paddle) { fail Refusal.no_such_paddle(paddle) }
  for number in numbers {
    if @lots[number].move_refusal(number, sale, paddle) is some(refusal) { fail refusal }
  }

  for number in numbers { @lots[number].move_sale(sale, paddle) }
}
