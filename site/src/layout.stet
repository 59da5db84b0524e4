import icons { Icon }
import widgets/tooltips
import ./ledger

pub view Layout(children: view()) {
  <div class="shell">
    <header>
      <a class="brand" href="/">
        <Icon name={icons.gavel}/><span>{ledger.current.terms.name}</span>
      </a>
    </header>
    children()
    <tooltips.Tooltips/>
  </div>
}
