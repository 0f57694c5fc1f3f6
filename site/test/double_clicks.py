#!/usr/bin/env python3
"""Double-clicks with a person's pause between the halves, which a page test doesn't have."""
import os
import sys
import time

sys.dont_write_bytecode = True
from browser import Browser
from checks import expect_equal
from notebooks import USUAL_RECIPES, notebook


def tiles(browser):
    browser.find(".easel")
    return browser.run("[...document.querySelectorAll('.tile')].map(it => it.ariaLabel)")


def canceling_paints_nothing(browser, gap):
    browser.resize(1280, 720)
    browser.open(notebook(USUAL_RECIPES, 5, 100, "tenth"))
    browser.click("Paint")
    for brush in [browser.find("[aria-label=Oxblood]"), browser.find(".brush", "Satin")]:
        browser.run(brush + ".click()")
        browser.click_tile(10)
    browser.click("Choose")
    browser.click("Paint")
    before = tiles(browser)
    expect_equal(before[9], "Tile 10: #7c252b, satin")

    browser.pick("New notebook")
    browser.press("mouse", [browser.middle("dialog button", "Cancel")] * 2, gap)
    expect_equal(browser.texts("dialog"), [])
    expect_equal(tiles(browser), before)
    browser.click("Choose")
    browser.find("p", "No tile has all three qualities yet.")


def deleting_paints_nothing(browser, gap, pointer, width, height, behind):
    browser.resize(width, height, pointer)
    browser.open(None)
    for control in ["Lay out round 2", "Round 1", "Paint"]:
        browser.click(control)
    before = tiles(browser)
    browser.pick("Delete round 2")

    # This is the part of the button that's nearest to the middle of the tile behind it.
    (x, y), (tile_x, tile_y) = browser.middle("dialog button", "Delete"), browser.middle(f"#tile-{behind}")
    delete = (min(max(tile_x, x - 25), x + 25), min(max(tile_y, y - 15), y + 15))
    browser.press(pointer, [delete] * 2, gap)
    expect_equal(browser.texts(".rounds b"), ["Round 1"])
    expect_equal((len(before), tiles(browser)), (45, before))

    def repainted():
        return [number for number, label in enumerate(tiles(browser), 1) if label != before[number - 1]]

    time.sleep(1)
    browser.press(pointer, [delete])
    expect_equal(repainted(), [behind])
    browser.press(pointer, [browser.middle("#tile-2"), browser.middle("#tile-3")], gap)
    expect_equal(repainted(), [2, 3, behind])


def removing_takes_one_row(browser, gap, removed):
    names = [f"M{number}" for number in range(1, 11)]
    browser.resize(1280, 720)
    browser.open(notebook([[(name, 1) for name in names], *USUAL_RECIPES[1:]], 5, 100, "tenth"))
    browser.click("Set up")
    browser.click("Edit glaze A")
    browser.press("mouse", [browser.middle("[aria-label='Remove material 2']")] * 2, gap)
    browser.run(browser.find("dialog button", "Save") + ".click()")
    browser.find("main:not(:has(dialog))")
    expect_equal(browser.texts("[data-corner=a] li span:first-child"),
                 [f"{name} " for name in names if name not in removed])


def a_drifting_finger_takes_only_what_was_there(browser, gap):
    browser.resize(360, 740, "touch")
    browser.open(notebook(USUAL_RECIPES, 10, 100, "tenth"))
    browser.click("Paint")

    # These tiles are closer together than the halves of a double tap may be.
    browser.press("touch", [browser.middle(f"#tile-{number}") for number in (12, 13, 14)], gap)
    expect_equal(browser.texts(".tile text:not(.on-nothing)"), ["12", "13", "14"])

    x, y = browser.middle("[aria-label=Notebook]")
    browser.press("touch", [(x, y), (x, y + 35)], gap)
    expect_equal(browser.run(f"document.elementFromPoint({x}, {y + 35}).textContent"), "New notebook")
    expect_equal(browser.texts("dialog"), [])


with Browser(os.environ["SITE"]) as browser:
    for gap in [0.08, 0.25]:
        canceling_paints_nothing(browser, gap)
        deleting_paints_nothing(browser, gap, "mouse", 1024, 768, behind=21)
        deleting_paints_nothing(browser, gap, "touch", 820, 1180, behind=27)
        removing_takes_one_row(browser, gap, ["M2"])
        a_drifting_finger_takes_only_what_was_there(browser, gap)
    removing_takes_one_row(browser, 1, ["M2", "M3"])
