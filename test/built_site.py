#!/usr/bin/env -S python3 -B
"""Tests what a page test can't reach: a number pad, sheets of paper, and opening with no network."""
import base64
import re

from support.chromium import open_tab

TESTS = []
test = TESTS.append


def count_printed(tab, pattern):
    """Prints the page to a PDF, and counts the matches in its structure."""
    pdf = base64.b64decode(tab.call("Page.printToPDF", generateTaggedPDF=True)["data"])
    return len(re.findall(pattern, pdf))


@test
def a_number_pads_comma_is_a_point_and_the_other_marks_thousands(tab):
    for key in "132,50+":
        tab.press(key, "NumpadDecimal" if key == "," else "")
    tab.expect_text(".standing strong", "$132.50")
    for key in "1,250+":
        tab.press(key, "Comma" if key == "," else "")
    tab.expect_text(".standing strong", "$1,250")


@test
def each_bill_and_each_statement_has_a_sheet(tab):
    for address, papers in [("/buyers/bills", 2), ("/sellers/statements", 3)]:
        tab.visit(address)
        tab.wait_for("document.querySelectorAll('.paper').length", papers)
        assert (sheets := count_printed(tab, rb"/Type /Page\b")) == papers, (address, sheets)


@test
def every_unsold_item_reaches_the_paper(tab):
    tab.press("+")  # Nothing is saved until something changes.
    tab.expect_text(".standing strong", "$140")
    tab.evaluate("""{
      const key = Object.keys(localStorage).find(key => key.endsWith("/auction"))
      const auction = JSON.parse(localStorage[key])
      for (const [, lot] of auction.lots.slice(-3)) lot.listing.items = Array(99).fill("")
      localStorage[key] = JSON.stringify(auction)
    }""")
    tab.visit("/totals")
    tab.expect_text(".stats dd", "3 of 318")
    tab.evaluate("document.querySelector('.unsold').scrollTop = 5000")
    tab.wait_for("document.querySelector('.unsold').textContent.includes('pump organ')", False)
    assert (rows := count_printed(tab, rb"/S /TR\b")) == 1 + 315, rows  # The first is the heading.


@test
def the_page_opens_with_no_network(tab):
    tab.wait_for("navigator.serviceWorker.ready.then(worker => worker.active.state)", "activated")
    tab.stop_server()
    tab.visit("/totals")
    tab.expect_text(".billed strong", "$115.67")


for run in TESTS:
    with open_tab() as fresh_tab:
        fresh_tab.visit("/")
        fresh_tab.wait_until_ready()
        fresh_tab.expect_text(".standing strong", "$130")
        run(fresh_tab)
