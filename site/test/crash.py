#!/usr/bin/env python3
"""Kills the browser soon after some painting, and expects all of it to be there afterward."""
import os
import sys
import time

sys.dont_write_bytecode = True
from browser import Browser

with Browser(os.environ["SITE"]) as browser:
    browser.open(None)
    browser.click("Lay out round 2")
    browser.click("Paint")
    for brush in ["Satin", "Crazing"]:
        browser.click(brush)
        browser.click_tile(5)

    # Left to itself, Chromium waits at least five seconds before it writes.
    time.sleep(3)
    browser.crash_and_reopen()
    browser.find(".rounds b", "Round 2")
    browser.find("[aria-label='Tile 5: no color yet, satin, crazing']")
