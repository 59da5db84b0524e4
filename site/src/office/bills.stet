import widgets/toasts
import ../layout { Layout }
import ../ledger
import ../rules/accounts { Bill, Line }
import ../rules/book { Paddle }
import ../rules/money { Usd, exact, percent }
import ./buyer_form { BuyerForm }
import ./move_form { MoveForm }
import ./paper { Account, Paper, PrintButton, Sum, Toolbar }

view OneBill(paddle: Int) at "/buyers/{paddle}" in Layout {
  var is_editing = false
  var moving: List<Line>? = none

  live bill = ledger.settled.bills.first_where(it => it.paddle == paddle)

  <title>"Bill for paddle {paddle}"</title>
  <main class="flow papers">
    <Toolbar back="/buyers" label="All buyers">
      if @bill is some(bill) {
        <button on.click={@is_editing = true}>"Edit"</button>
        <PrintButton/>
        <SettleButton bill={bill}/>
      }
    </Toolbar>
    if @bill is some(bill) {
      <BillPaper
        bill={bill}
        can_move
        on.move={@moving = bill.lines.filter(line => line.charge.sale == value)}
      />
      if @moving is some(lines) { <MoveForm lines={lines} on.close={@moving = none}/> }
      if @is_editing {
        <BuyerForm existing={bill.paddle} on.close={@is_editing = false}/>
      }
    } else {
      <p class="empty">"Nobody has paddle {paddle}."</p>
    }
  </main>
}

view AllBills() at "/buyers/bills" in Layout {
  live bills =
    ledger.settled.bills.filter(bill => not bill.is_blank()).sorted_by(bill => bill.paddle)

  <title>"All bills"</title>
  <main class="flow papers">
    <Toolbar back="/buyers" label="All buyers"><PrintButton/></Toolbar>
    for bill in @bills { <BillPaper bill={bill}/> }
    if @bills.is_empty() { <p class="empty">"Nobody has bought anything yet."</p> }
  </main>
}

view SettleButton(bill: Bill) {
  live balance = bill.balance()

  <button
    class="primary"
    disabled={@balance == 0}
    on.click={take_payment(bill.paddle, bill.balance())}
  >
    if @balance > 0 {
      "Take {exact(@balance)}"
    } else if @balance < 0 {
      "Refund {exact(-@balance)}"
    } else {
      "Nothing to pay"
    }
  </button>
}

// The amount is the one that was on the button, even if the clerk has just added to the bill.
fn take_payment(paddle: Paddle, amount: Usd) {
  name = if amount > 0 { "payment" } else { "refund" }
  problem = ledger.change_or_explain(
    "paddle {paddle}'s {name}",
    auction => auction.take_payment(paddle, amount),
  )
  if problem is some(message) { toasts.show(message, kind: :error) }
}

view BillPaper(bill: Bill, can_move: Bool = false, on.move: Int) {
  live terms = ledger.current.terms
  live phone: Text = if bill.buyer.phone.is_empty() { "" } else { " · {bill.buyer.phone}" }
  live tax_rate: Text = if bill.buyer.is_tax_exempt { "exempt" } else { percent(@terms.tax) }

  <Paper
    kind="Bill"
    addressee={ledger.current.buyer_name(bill.paddle)}
    detail="Paddle {bill.paddle}{@phone}"
  >
    <Account
      lines={bill.lines}
      empty="Nothing bought."
      can_move={can_move}
      on.move={on.move(value)}
    >
      <Sum label="Hammer total" amount={bill.hammer}/>
      <Sum label="Buyer's premium, {percent(@terms.premium)}" amount={bill.premium}/>
      <Sum label="Sales tax, {@tax_rate}" amount={bill.tax}/>
      <Sum label="Total" amount={bill.total()} is_total/>
      if bill.buyer.paid != 0 {
        <Sum label="Paid" amount={bill.buyer.paid}/>
        <Sum
          label={if bill.balance() < 0 { "Refund due" } else { "Still to pay" }}
          amount={bill.balance().abs()}
          is_total
        />
      }
    </Account>
  </Paper>
}
