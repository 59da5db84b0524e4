// How to key in each thing that an auctioneer says.
import widgets/dialog

data Example { key heard: Str, keys: Str }

const examples = [
  Example { heard: "“I have forty-five”", keys: "4 5 +" },
  Example { heard: "“Yep!”, for the next step up", keys: "+" },
  Example { heard: "The amber prompt wants a bid", keys: "∗" },
  Example { heard: "“Sold, to number twenty-seven”", keys: "2 7 Enter" },
  Example { heard: "“Sold, to the absent bidder”", keys: "Enter" },
  Example { heard: "“She'll take two”", keys: "2 Enter" },
  Example { heard: "“She'll take that one and that one”", keys: "A D Enter" },
  Example { heard: "“She'll take them all”", keys: "∗" },
  Example { heard: "“Put it with the next”", keys: "W" },
  Example { heard: "“Put lot three with it”", keys: "3 W" },
  Example { heard: "“All the rest for one money”, in lot 8", keys: "8 W" },
  Example { heard: "“We'll sell them apart after all”", keys: "Del" },
  Example { heard: "“No takers, pass it”", keys: "−" },
  Example { heard: "“Hold on, I missed a bid”", keys: "R" },
  Example { heard: "“Wait, there's a hand”, after a pass", keys: "R" },
  Example { heard: "“We'll sell lot two over again”", keys: "2 R" },
  Example { heard: "“Let's jump to lot nine”", keys: "9 /" },
]

pub view Help(on.close) {
  <dialog.Dialog aria-label="How to key a sale" on.close={on.close()}>
    <h2>"How to key a sale"</h2>
    <dl>
      for example in examples {
        <div>
          <dt>{example.heard}</dt>
          <dd>
            for i, name in example.keys.split(' ').list() key i { <kbd>{name}</kbd> }
          </dd>
        </div>
      }
    </dl>
    <p class="muted">
      "You needn't key every bid, only the last. With no number pad, = works for + "
      "and Space for ∗, unless an item is picked. Esc clears the number, and Ctrl+Z undoes."
    </p>
    <footer><button class="primary" autofocus on.click={on.close()}>"Close"</button></footer>
  </dialog.Dialog>
}
