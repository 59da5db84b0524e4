// The parts that a bill and a statement share. Each prints on a sheet of its own.
import icons { Icon }
import ../clerk/wording
import ../ledger
import ../rules/accounts { Line }
import ../rules/money { Usd, exact }

// Every line of a group's sale names its lots, so that's written out just once.
live group_names =
  Map.of_pairs(ledger.sold_together.map((sale, numbers) => (sale, wording.lots_named(numbers))))

pub view Paper(kind: Str, addressee: Str, detail: Str, children: view()) {
  <article class="paper">
    <header>
      <p class="letterhead"><span>{ledger.current.terms.name}</span><span>{kind}</span></p>
      <h2>{addressee}</h2>
      <p class="muted">{detail}</p>
    </header>
    children()
  </article>
}

// `children` are the sums that go under the items. `on.move` is sent the number of a line's sale.
pub view Account(
  lines: [Line],
  empty: Str,
  can_move: Bool = false,
  on.move: Int,
  children: view(),
) {
  <table>
    <thead>
      <tr>
        <th>"Lot"</th><th class="description">"Item"</th><th class="amount">"Price"</th>
        if can_move and not lines.is_empty() {
          <th class="move screen-only" aria-label="Corrections"></th>
        }
      </tr>
    </thead>
    <tbody>
      for i, line in lines key i {
        <tr>
          <td>"{line.number}"</td>
          <td>
            {line.description} if line.charge.win.is_absentee { <small>" · written bid"</small> }
            if line.charge.group is some(whole)
                and @group_names.get(line.charge.sale) is some(lots) {
              <small>" share of {exact(whole.price)} for {lots}, one money"</small>
            }
          </td>
          <td class="amount">{exact(line.price())}</td>
          if can_move {
            <td class="move screen-only">
              <button
                class="small"
                aria-label="Move lot {line.number}, {line.description}"
                on.click={on.move(line.charge.sale)}
              >
                "Move"
              </button>
            </td>
          }
        </tr>
      }
      if lines.is_empty() { <tr><td colspan="3" class="muted">{empty}</td></tr> }
    </tbody>
    <tfoot>children()</tfoot>
  </table>
}

pub view Sum(label: Str, amount: Usd, is_total: Bool = false) {
  <tr class.total={is_total}>
    <th colspan="2" scope="row">{label}</th><td class="amount">{exact(amount)}</td>
  </tr>
}

pub view PrintButton() {
  <button on.click={Window.print()}><Icon name={icons.printer}/>"Print"</button>
}

pub view Toolbar(back: Href, label: Str, children: view()) {
  <div class="row screen-only">
    <a class="button ghost back" href={back}><Icon name={icons.arrow_left}/>{label}</a>
    children()
  </div>
}
