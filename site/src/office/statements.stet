import ../layout { Layout }
import ../ledger
import ../rules/accounts { Statement }
import ../rules/money { percent }
import ./paper { Account, Paper, PrintButton, Sum, Toolbar }
import ./seller_form { SellerForm }

view OneStatement(id: Int) at "/sellers/{id}" in Layout {
  var is_editing = false

  live statement = ledger.settled.statements.first_where(it => it.id == id)

  <title>"Statement"</title>
  <main class="flow papers">
    <Toolbar back="/sellers" label="All sellers">
      if @statement is not none {
        <button on.click={@is_editing = true}>"Edit"</button>
        <PrintButton/>
      }
    </Toolbar>
    if @statement is some(statement) {
      <StatementPaper statement={statement}/>
      if @is_editing {
        <SellerForm existing={id} on.close={@is_editing = false}/>
      }
    } else {
      <p class="empty">"There's no such seller."</p>
    }
  </main>
}

view AllStatements() at "/sellers/statements" in Layout {
  <title>"All statements"</title>
  <main class="flow papers">
    <Toolbar back="/sellers" label="All sellers"><PrintButton/></Toolbar>
    for statement in ledger.settled.statements { <StatementPaper statement={statement}/> }
    if ledger.settled.statements.is_empty() { <p class="empty">"There are no sellers yet."</p> }
  </main>
}

view StatementPaper(statement: Statement) {
  live unsold = ledger.unsold_goods.filter(it => it.seller == statement.id)
  live consigned = (statement.lines.size + @unsold.size).with_noun("item", "items")

  <Paper
    kind="Statement"
    addressee={statement.seller.name}
    detail="{statement.lines.size} of {@consigned} sold"
  >
    <Account lines={statement.lines} empty="Nothing sold.">
      <Sum label="Hammer total" amount={statement.hammer}/>
      <Sum
        label="Commission, {percent(statement.seller.commission)}"
        amount={-statement.commission}
      />
      <Sum label="Due to seller" amount={statement.proceeds()} is_total/>
    </Account>
    if not @unsold.is_empty() {
      <h3>"Not sold"</h3>
      <ul class="returns">
        for i, good in @unsold key i { <li>"Lot {good.number}, {good.description}"</li> }
      </ul>
    }
  </Paper>
}
