#!/usr/bin/env -S python3 -B
"""Tests opening the page after a crash, when the latest sales take a moment to come back."""
import time

from support.chromium import open_tab

TESTS = []
test = TESTS.append

SOLD = ".latest h2 small"

PRESS_PLUS_WHEN_DRAWN = """
new MutationObserver((_, observer) => {
  const desk = document.querySelector("#desk")
  if (!desk) return
  observer.disconnect()
  desk.dispatchEvent(new KeyboardEvent("keydown", { key: "+", bubbles: true }))
}).observe(document, { subtree: true, childList: true })
"""

# Until release() is called, no database opens, so nothing that a crash took can come back.
HOLD_DATABASES = """{
  let held = []
  const open = IDBFactory.prototype.open
  IDBFactory.prototype.open = function (...given) {
    const request = open.apply(this, given)
    request.addEventListener("success", event => {
      if (held?.push(request)) event.stopImmediatePropagation()
    })
    return request
  }
  window.release = () => {
    const requests = held
    held = null
    for (const request of requests) request.dispatchEvent(new Event("success"))
  }
}"""

# Each way to change the auction, as an address and the buttons to press there.
CHANGES = [
    ("/", "Bid"),
    ("/", "Reopen lot 1"),
    ("/", "More > Terms of sale… > Save"),
    ("/", "More > Open the sample… > Replace"),
    ("/lots", "Go to lot 9"),
    ("/lots", "Edit lot 12 > Remove"),
    ("/absent", "Withdraw 903 from lot 9"),
    ("/buyers/33", "Take $66.00"),
]


def open_page(tab, address="/"):
    tab.visit(address)
    tab.wait_until_ready()


def key_in(tab, script):
    """A ";" stands for Enter."""
    for sign in script.replace(" ", ""):
        tab.press("Enter" if sign == ";" else sign)


@test
def a_key_as_the_page_is_drawn_loses_no_sale(tab):
    open_page(tab)
    key_in(tab, "*")
    tab.expect_text(".standing strong", "$140")
    tab.close_browser()

    tab.open_browser()
    open_page(tab)
    key_in(tab, "; 10/ 60+ 27;")
    tab.expect_text(SOLD, "$302.50 so far")
    time.sleep(2)
    tab.kill_browser()

    tab.open_browser()
    tab.run_in_each_page(PRESS_PLUS_WHEN_DRAWN)
    for _ in range(2):
        open_page(tab)
        tab.expect_text(SOLD, "$302.50 so far")
    for paddle, price in [(901, "$140.00"), (27, "$60.00")]:
        open_page(tab, f"/buyers/{paddle}")
        tab.expect_text("tbody .amount", price)


@test
def no_change_loses_a_sale_that_is_still_to_come_back(tab):
    open_page(tab)
    key_in(tab, "*")
    tab.expect_text(".standing strong", "$140")
    time.sleep(1)
    before_sales = tab.evaluate("JSON.stringify(localStorage)")
    key_in(tab, "; 10/ 60+ 27;")
    tab.expect_text(SOLD, "$302.50 so far")
    time.sleep(2)

    tab.run_in_each_page(HOLD_DATABASES)
    for i, (address, labels) in enumerate(CHANGES):
        # A crash leaves localStorage as it was a while ago, which on a first visit is empty.
        stale = before_sales if i % 2 else "{}"
        tab.evaluate(f"localStorage.clear(); void Object.assign(localStorage, {stale})")
        tab.visit(address)
        for label in labels.split(" > "):
            tab.press_button(label)
        time.sleep(0.2)
        tab.evaluate("release()")
        tab.wait_until_ready()
        time.sleep(0.5)  # A change that was taken would by now have replaced the lasting copy.
        tab.visit("/")
        tab.expect_text(SOLD, "$302.50 so far")


REFUSE = "() => { throw new DOMException('Refused', 'SecurityError') }"


def expect_a_sale(tab):
    tab.wait_until_ready()
    key_in(tab, "*;")
    tab.expect_text(SOLD, "$242.50 so far")


@test
def the_page_works_if_the_browser_allows_no_storage(tab):
    tab.run_in_each_page(f"""for (const name of ["localStorage", "indexedDB"]) {{
      Object.defineProperty(window, name, {{ get: {REFUSE} }})
    }}""")
    tab.visit("/")
    expect_a_sale(tab)
    tab.wait_for("document.querySelector('.trouble')?.textContent.includes(`isn't saving`)", True)


@test
def the_page_works_if_its_databases_never_answer(tab):
    tab.run_in_each_page(HOLD_DATABASES)
    tab.visit("/")
    tab.press_button("Bid")
    tab.expect_text(".reply", "The page was still opening, so nothing was done. Try again.")
    expect_a_sale(tab)


for run in TESTS:
    with open_tab() as fresh_tab:
        run(fresh_tab)
