#!/usr/bin/env python3
"""Paints with a pen, and with a mouse whose release is never reported, which a page test can't."""
import os
import sys

sys.dont_write_bytecode = True
from browser import Browser
from checks import expect_equal

EVENTS = {"hover": "mouseMoved", "press": "mousePressed", "drag": "mouseMoved", "release": "mouseReleased"}


def expect_painted(browser, pointer, moves, wanted):
    """Makes the moves on a blank round. Each is one of EVENTS and the number of a tile."""
    browser.open(None)
    browser.click("Lay out round 2")
    browser.click("Paint")
    browser.find(".easel")
    for move, tile in moves:
        box = browser.run(f"{browser.find(f'#tile-{tile} .ring')}.getBoundingClientRect().toJSON()")
        is_down = move in ("press", "drag")
        browser.call("Input.dispatchMouseEvent", type=EVENTS[move], pointerType=pointer,
                     x=box["x"] + box["width"] / 2, y=box["y"] + box["height"] / 2,
                     button="none" if move == "hover" else "left", buttons=int(is_down), force=0.5 * is_down)
    painted = browser.run("""
        new Promise(requestAnimationFrame).then(() =>
          [...document.querySelectorAll('.tile text:not(.on-nothing)')].map(it => Number(it.textContent)))
    """)
    expect_equal((pointer, moves, painted), (pointer, moves, wanted))


with Browser(os.environ["SITE"]) as browser:
    browser.call("Emulation.setDeviceMetricsOverride", width=1280, height=800, deviceScaleFactor=1, mobile=False)
    expect_painted(browser, "pen", [("hover", 1), ("press", 11), ("drag", 13), ("release", 13), ("hover", 1)],
                   [11, 12, 13])

    # A context menu that opens during a press takes the release. Only pressed moves may paint.
    for pointer in ["mouse", "pen"]:
        for stroke, crossed in [([("press", 11)], [11]), ([("press", 11), ("drag", 12)], [11, 12])]:
            afterward = [("hover", 15), ("hover", 1), ("press", 2), ("drag", 3), ("release", 3)]
            expect_painted(browser, pointer, stroke + afterward, [2, 3] + crossed)
