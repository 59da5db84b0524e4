// The end of the day: whether the books balance, what's outstanding, and what didn't sell.
import fields
import icons { Icon }
import extra/data_table { column }
import ../layout { Layout }
import ../ledger
import ../rules/accounts { Totals }
import ../rules/money { Usd, exact }
import ./paper { PrintButton }

view Closing() at "/totals" in Layout {
  <title>"Totals"</title>
  <main class="flow">
    <header>
      <hgroup><h1>"Totals"</h1><p>{ledger.current.terms.name}</p></hgroup>
      <div class="screen-only"><PrintButton/></div>
    </header>
    <Figures/>
    <Reconciliation totals={ledger.settled.totals}/>
    <UnsoldGoods/>
  </main>
}

view Figures() {
  live bills = ledger.settled.bills
  live sold = @bills.sum(bill => bill.lines.size)
  live refunds = @bills.sum(bill => max(-bill.balance(), 0))

  <dl class="stats">
    <div><dt>"Items sold"</dt><dd>"{@sold} of {@sold + ledger.unsold_goods.size}"</dd></div>
    <div><dt>"Hammer total"</dt><dd>{exact(@bills.sum(bill => bill.hammer))}</dd></div>
    <div><dt>"Collected"</dt><dd>{exact(@bills.sum(bill => bill.buyer.paid))}</dd></div>
    <div>
      <dt>"Still to collect"</dt><dd>{exact(@bills.sum(bill => max(bill.balance(), 0)))}</dd>
    </div>
    if @refunds > 0 {
      <div><dt>"Refunds due"</dt><dd class="danger">{exact(@refunds)}</dd></div>
    }
  </dl>
}

data Share { key label: Text, amount: Usd, color: Literal }

fn shares_of(totals: Totals) -> List<Share> {
  [
    Share { label: "Sellers' proceeds", amount: totals.proceeds, color: "#3c7a60" },
    Share { label: "Commissions", amount: totals.commissions, color: "#b9432e" },
    Share { label: "Buyers' premiums", amount: totals.premiums, color: "#e8ac25" },
    Share { label: "Sales tax", amount: totals.tax, color: "#6f8bab" },
  ]
}

// The two sides are added up separately, one from the bills and one from the rows that are shown.
view Reconciliation(totals: Totals) {
  live shares = shares_of(totals)
  live paid_out = @shares.sum(share => share.amount)

  <section>
    <h2>"Where the money goes"</h2>
    <div class="reconciliation">
      <div class="billed">
        <span>"Buyers' bills come to"</span>
        <strong>{exact(totals.billed)}</strong>
        if @paid_out == totals.billed {
          <span class="verdict"><Icon name={icons.circle_check}/>"Balances to the cent"</span>
        } else {
          <span class="verdict" role="alert">"Out by {exact(totals.billed - @paid_out)}"</span>
        }
      </div>
      <div>
        <div class="bar" aria-hidden="true">
          for share in @shares {
            <i style.flex-grow="{share.amount.units}" style.background-color={share.color}></i>
          }
        </div>
        <dl class="shares">
          for share in @shares {
            <div>
              <dt><i style.background-color={share.color}></i>{share.label}</dt>
              <dd>{exact(share.amount)}</dd>
            </div>
          }
          <div class="together"><dt>"Together"</dt><dd>{exact(@paid_out)}</dd></div>
        </dl>
      </div>
    </div>
  </section>
}

data Row { number: Int, item: Int, description: Text, seller: Text, reason: Text }
pub Row is fields.Fields

live columns = [
  column("number", "Lot", width: 90),
  column("description", "Item", cell_class: "wrap"),
  column("seller", "Seller", filter: true),
  column("reason", "Why", filter: true),
]

view UnsoldGoods() {
  var is_printing = false

  live rows = ledger.unsold_goods.map(good => Row {
    number: good.number,
    item: good.item,
    description: good.description,
    seller: ledger.current.seller_name(good.seller),
    reason: good.reason.label,
  })

  live table = data_table.table(@rows, row => "{row.number}-{row.item}", @columns, is_paged: false)

  task watch_printing {
    loop {
      await Window.wait_for(["beforeprint"])
      @is_printing = true
      await Window.wait_for(["afterprint"])
      @is_printing = false
    }
  }

  <section>
    <h2>"Unsold goods"</h2>
    <data_table.Toolbar table={@table}/>
    <data_table.Table
      table={@table}
      class="unsold"
      label="Unsold goods"
      empty="There's nothing unsold."
    >
      // The table fills in the other rows for a printout by itself, but if it had been scrolled and
      // the page goes on running, it drops those that were in view.
      view body() {
        if @is_printing {
          for index, row in @table.page key row.id {
            <data_table.TableRow table={@table} index={index} row={row}/>
          }
        } else {
          <data_table.Rows table={@table}>
            view row(index, row) {
              <data_table.TableRow table={@table} index={index} row={row}/>
            }
          </data_table.Rows>
        }
      }
    </data_table.Table>
  </section>
}
