import ../ledger

// Stands in for the block before there are any lots, and after the last one.
pub view EmptyBlock() {
  <section class="empty-block">
    if ledger.current.lots.is_empty() {
      <h1>"Nothing to sell yet"</h1>
      <p>"Add some lots, and the first will be on the block."</p>
      <a class="button" href="/lots">"Make the catalog"</a>
    } else {
      <h1>"That was the last lot"</h1>
      <p>
        "The bills are ready, with {ledger.unsold_goods.size.with_noun("item", "items")} left unsold."
      </p>
      <div class="row">
        <a class="button" href="/buyers/bills">"Buyers' bills"</a>
        <a class="button" href="/sellers/statements">"Sellers' statements"</a>
        <a class="button" href="/totals">"Totals and unsold goods"</a>
      </div>
    }
  </section>
}
