#!/usr/bin/env python3
"""Prints drawn notebooks, and expects the paper to say just what the screen does.

To try others, pass a range of seeds, as in `SITE=site/tmp/site site/test/print_any.py 100 200`.
"""
import os
import random
import re
import sys
from decimal import Decimal

sys.dont_write_bytecode = True
from browser import Browser
from checks import expect_equal
from notebooks import from_corners, notebook
from printer import PAPERS
from printouts import (expect_numbered_parts, print_pages, read_cards, read_corner_sheets, read_table,
                       show_bucket, show_table, squeezed)

WORDS = "Silica Wollastonite Nepheline syenite Frit 3134 EPK ball clay old tub, Шамот МЕЛ".split()
BATCHES = [(1, "hundredth"), (5, "five"), (100, "tenth"), (900, "one"), (100_000, "hundredth")]


def draw_text(draw, length):
    words = draw.choice([WORDS, WORDS, ["W" * 40], ["W" * length]])
    return " ".join(draw.choices(words, k=length))[:length].strip()


def draw_notebook(draw):
    lengths = draw.choice([[1, 4], [6, 12, 20], [6, 12, 20, 70], [12] * 9 + [150, 290, 600]])

    # Long names differ only at their ends, and some are in more than one base.
    starts = [draw_text(draw, draw.choice(lengths)) for _ in range(20)]
    recipes = [
        [(f"{draw.choice(starts)}{draw.randrange(10)}", draw.choice([0.01, 1, 20, 35, 10_000]))
         for _ in range(draw.choice([1, 3, 8, 14]))]
        for _ in "abc"
    ]
    return notebook(recipes, draw.choice([2, 5, 10]), *draw.choice(BATCHES))


def extreme_notebooks():
    most = [[(f"Material {corner}{number}", 10_000 / 10 ** (number % 7)) for number in range(30)]
            for corner in "ABC"]
    yield notebook(most, 10, 100_000, "hundredth")

    narrowest = [[(f"{corner}{number}", 1) for number in range(30)] for corner in "ABC"]
    yield notebook(narrowest, 2, 100, "one")

    # These names are longer than a page, and the labels are those of the 100th round.
    for corner in "ac":
        longest = notebook([[("W" * 4000 + end, 1)] for end in "12"] + [[("Silica", 1)]], 10, 100_000, "hundredth")
        longest["bases"]["a"]["name"] = "W" * 200
        longest["rounds"] += [twice_as_fine(longest["rounds"][0], corner)] * 99
        yield longest


def twice_as_fine(first_round, corner):
    """Returns a round with as many tiles as the first, laid out around one of its pure glazes."""
    full = first_round["triangle"]
    spacing, divisions = full["spacing"] // 2, full["divisions"]
    row, column = {"a": (0, 0), "b": (divisions, 0), "c": (divisions, divisions)}[corner]
    return {
        **first_round,
        "triangle": {**full, "spacing": spacing, f"least_{corner}": spacing * divisions},
        "origin": {"round": 0, "cell": {"row": row, "column": column}},
    }


def read_screen(browser):
    """Returns the names and each tile's weights. The screen has to have just one table."""
    [[(_, *names), *rows]] = browser.run("""
        [...document.querySelectorAll('table')].filter(it => it.checkVisibility()).map(table =>
          [...table.querySelectorAll('tr[aria-rowindex]')].map(row => [...row.cells].map(it => it.textContent)))
    """)
    return list(map(squeezed, names)), {label: weights for label, *weights in rows}


def tells_which(heading, name, all_text):
    """A heading is the whole name, unless that's a paragraph, which may be printed under a number."""
    if heading == name:
        return True
    parts = re.fullmatch(r"(\[\d+\])(.{100,}?)…?", heading)
    return len(name) > 200 and parts and name.startswith(parts[2]) and parts[1] + name in all_text


def lines_of(names, weights):
    lines, total = [], 0
    for name, weight in zip(names, weights):
        if weight != "–":
            total += Decimal(weight.lstrip("≈"))
            lines.append([name, weight, str(total)])
    return lines


def check(browser, paper, saved):
    batch = saved["rounds"][-1]["batch"]
    divisions = saved["rounds"][-1]["triangle"]["divisions"]
    browser.open(saved)
    show_table(browser)
    names, cups = read_screen(browser)
    expect_equal(len(cups), (divisions + 1) * (divisions + 2) // 2)

    pages = print_pages(browser, paper)
    all_text = squeezed("".join(run.text for page in pages for run in sorted(page, key=lambda it: it.y)))
    printed = read_table(pages)
    expect_equal(list(printed), list(cups))
    expect_numbered_parts(pages, next(iter(cups)))
    for label, cup in printed.items():
        weights = [weight for _, weight in cup]
        expect_equal(weights, cups[label])
        expect_equal(Decimal(lines_of(names, weights)[-1][2]), batch["size"])
    for heading, name in {(it[0], name) for cup in printed.values() for it, name in zip(cup, names)}:
        assert tells_which(heading, name, all_text), f"{name:.300} is under {heading:.300}"

    browser.click("Cards")
    browser.find(".sheet")
    cards = read_cards(print_pages(browser, paper), paper, across=3)
    expect_equal(sorted(cards), sorted(cups))
    for label, weights in cups.items():
        expect_equal(cards[label], lines_of(names, weights))

    show_bucket(browser, 5, 100_000)
    on_screen = browser.run("""
        [...document.querySelectorAll('.sheet li')].map(line => [...line.children].map(it => it.textContent))
    """)
    [bucket] = read_cards(print_pages(browser, paper), paper, across=1).values()
    expect_equal(bucket, [list(map(squeezed, line)) for line in on_screen])
    expect_equal(bucket[-1][2], "100000")


def check_corners(browser, paper, saved):
    # With 66 tiles, and the most water and spare, 750 g cups make batches of 99000 g.
    last = saved["rounds"][-1]
    smaller = {**last, "batch": {**last["batch"], "size": min(last["batch"]["size"], 750)}}
    browser.open(from_corners({**saved, "rounds": saved["rounds"][:-1] + [smaller]}, water=200, spare=100))
    show_table(browser)
    names, cups = read_screen(browser)
    batches = {label: [list(map(squeezed, line)) for line in lines] for label, lines in browser.run("""
        [...document.querySelectorAll('.sheet')].map(card => [card.querySelector('h2').textContent, [
          ...[...card.querySelectorAll('li')].map(line => [...line.children].map(it => it.textContent)),
          [card.querySelector('.water').textContent + card.querySelector('.use').textContent],
        ]])
    """)}
    expect_equal(len(batches), 3)
    expect_equal(read_corner_sheets(print_pages(browser, paper), paper, is_table=True),
                 (batches, {label: list(zip(names, weights)) for label, weights in cups.items()}))

    browser.click("Cards")
    browser.find(".sheet", "Batch")
    expect_equal(read_corner_sheets(print_pages(browser, paper), paper, is_table=False),
                 (batches, {label: lines_of(names, weights) for label, weights in cups.items()}))


seeds = range(*map(int, sys.argv[1:] or [12]))
with Browser(os.environ["SITE"]) as browser:
    for seed in seeds:
        print(f"seed {seed}", flush=True)
        draw = random.Random(seed)
        paper, saved = draw.choice(list(PAPERS)), draw_notebook(draw)
        check(browser, paper, saved)
        check_corners(browser, paper, saved)
    for paper, saved in zip(["A4", "A4", "Letter", "Letter"], extreme_notebooks(), strict=True):
        print(f"an extreme on {paper}", flush=True)
        check(browser, paper, saved)
        check_corners(browser, paper, saved)

    # In this second round, each corner has all 90 materials.
    most = next(extreme_notebooks())
    full = most["rounds"][0]["triangle"]
    inner = {**twice_as_fine(most["rounds"][0], "a"), "origin": {"round": 0, "cell": {"row": 6, "column": 3}}}
    inner["triangle"].update(least_a=full["spacing"], least_b=2 * full["spacing"], least_c=2 * full["spacing"])
    check_corners(browser, "Letter", {**most, "rounds": most["rounds"] + [inner]})
