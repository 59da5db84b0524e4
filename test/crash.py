#!/usr/bin/env -S python3 -B
"""Tests opening the page after a crash, when the latest sales take a moment to come back."""
import time

from support.chromium import open_tab

TESTS = []
test = TESTS.append

SOLD = ".latest h2 small"

PRESS_PLUS_WHEN_DRAWN = """
new MutationObserver((_, observer) => {
  const desk = document.querySelector("#desk")
  if (!desk) return
  observer.disconnect()
  desk.dispatchEvent(new KeyboardEvent("keydown", { key: "+", bubbles: true }))
}).observe(document, { subtree: true, childList: true })
"""


def open_page(tab, address="/"):
    tab.visit(address)
    tab.wait_until_ready()


def key_in(tab, script):
    """A ";" stands for Enter."""
    for sign in script.replace(" ", ""):
        tab.press("Enter" if sign == ";" else sign)


@test
def a_key_as_the_page_is_drawn_loses_no_sale(tab):
    open_page(tab)
    key_in(tab, "*")
    tab.expect_text(".standing strong", "$140")
    tab.close_browser()

    tab.open_browser()
    open_page(tab)
    key_in(tab, "; 10/ 60+ 27;")
    tab.expect_text(SOLD, "$302.50 so far")
    time.sleep(2)
    tab.kill_browser()

    tab.open_browser()
    tab.run_in_each_page(PRESS_PLUS_WHEN_DRAWN)
    for _ in range(2):
        open_page(tab)
        tab.expect_text(SOLD, "$302.50 so far")
    for paddle, price in [(901, "$140.00"), (27, "$60.00")]:
        open_page(tab, f"/buyers/{paddle}")
        tab.expect_text("tbody .amount", price)


for run in TESTS:
    with open_tab() as fresh_tab:
        run(fresh_tab)
