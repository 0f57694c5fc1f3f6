#!/usr/bin/env python3
"""Prints notebooks whose weights were worked out by hand."""
import os
import sys

sys.dont_write_bytecode = True
from printer import PAPERS, Browser
from printouts import expect_equal, notebook, print_pages, read_cards, show_bucket, squeezed

NINETY_NAMES = [f"Material {corner}{number}" for corner in "ABC" for number in range(1, 31)]
NINETY = notebook([[(name, 1) for name in NINETY_NAMES[at:at + 30]] for at in (0, 30, 60)], 3, 900, "tenth")


def a_card_and_a_bucket_have_all_ninety_lines(browser, paper):
    browser.open(NINETY)
    browser.click("Weigh")
    browser.find(".sheet")
    cards = read_cards(print_pages(browser, paper), paper, across=3)
    expect_equal(len(cards), 10)
    expect_equal(cards["1-5"], [[squeezed(name), "10.0", f"{10 * number}.0"]
                                for number, name in enumerate(NINETY_NAMES, 1)])

    show_bucket(browser, 5, 4500)
    expect_equal(read_cards(print_pages(browser, paper), paper, across=1),
                 {"1-5": [[squeezed(name), "50", f"{50 * number}"]
                          for number, name in enumerate(NINETY_NAMES, 1)]})


with Browser(os.environ["SITE"]) as browser:
    for paper in PAPERS:
        a_card_and_a_bucket_have_all_ninety_lines(browser, paper)
