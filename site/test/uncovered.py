#!/usr/bin/env python3
"""Slides each kind of control behind a question and a menu, and double-clicks what covers it.

Which control lies there depends on the window, so any of them may.
"""
import os
import sys
import time

sys.dont_write_bytecode = True
from browser import Browser
from checks import expect_equal
from notebooks import USUAL_RECIPES, from_corners, notebook

# Finds a control of each kind that no earlier step had. A tile is a new kind in each step.
FIND_CONTROLS = """
    window.kinds ??= new Set();
    window.controls = [...document.querySelectorAll('main :is(button, input, select, [role=button])')].filter(it => {
      const kind = `${it.tagName} ${it.type ?? it.closest('figure').className}`;
      return !it.disabled && !kinds.has(kind) && kinds.add(kind);
    });
    controls.map(it => it.outerHTML.slice(0, 100))
"""

# All that a press can change.
STATE = """[
    document.querySelectorAll('dialog, main :focus').length,
    [...document.querySelectorAll('main :is([aria-pressed=true], [aria-current=true])')].map(it => it.innerText),
    [...document.querySelectorAll('main input')].map(it => [it.value, it.checked]),
    [...document.querySelectorAll('.tile')].map(it => it.ariaLabel).join(),
    document.querySelector('main').innerText,
]"""

# How far a second half lands from the first.
DRIFTS = {"mouse": 0, "touch": 15}


def open_question(browser):
    browser.pick("New notebook")
    return browser.middle("dialog button", "Cancel")


def open_menu(browser):
    browser.press("mouse", [browser.middle("[aria-label=Notebook]")])
    return browser.middle("[role=menuitem]", "Save to a file")


def slide(browser, control, x, y):
    browser.run(f"""{{
        const main = document.querySelector('main');
        main.style.translate = '';
        const box = {control}.getBoundingClientRect();
        main.style.translate = `${{{x} - box.x - box.width / 2}}px ${{{y} - box.y - box.height / 2}}px`;
    }}""")


def expect_untouched(browser, name, control, pointer, cover):
    before = browser.run(STATE)
    x, y = cover(browser)
    second = (x + DRIFTS[pointer], y)
    slide(browser, control, *second)
    browser.press(pointer, [(x, y), second], gap=0.1)
    case = (name, pointer, cover.__name__)
    expect_equal((case, browser.run(STATE)), (case, before))
    assert browser.run(f"{control}.contains(document.elementFromPoint{second})"), f"not uncovered: {case}"

    # The next case's first half mustn't be taken for more of this double click.
    browser.run("document.querySelector('main').style.translate = ''")
    time.sleep(0.4)


with Browser(os.environ["SITE"]) as browser:
    browser.call("Browser.setDownloadBehavior", behavior="deny")
    browser.resize(1280, 800, "touch")
    browser.open(from_corners(notebook(USUAL_RECIPES, 5, 100, "tenth")))
    browser.run("document.documentElement.style.overflow = 'hidden'")
    for step, shown in [("Paint", ".easel"), ("Choose", ".legend"), ("Weigh", ".sheet"), ("Set up", ".base")]:
        browser.click(step)
        browser.find(shown)
        for number, name in enumerate(browser.run(FIND_CONTROLS)):
            for pointer in DRIFTS:
                for cover in [open_question, open_menu]:
                    expect_untouched(browser, name, f"controls[{number}]", pointer, cover)
