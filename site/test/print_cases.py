#!/usr/bin/env python3
"""Prints notebooks whose weights were worked out by hand."""
import os
import sys

sys.dont_write_bytecode = True
from browser import Browser
from checks import expect_equal
from notebooks import USUAL_RECIPES, from_corners, notebook
from printer import PAPERS
from printouts import print_pages, read_cards, read_corner_sheets, read_table, show_bucket, show_table, squeezed

NINETY_NAMES = [f"Material {corner}{number}" for corner in "ABC" for number in range(1, 31)]
NINETY = notebook([[(name, 1) for name in NINETY_NAMES[at:at + 30]] for at in (0, 30, 60)], 3, 900, "tenth")


def print_table(browser, paper, saved):
    browser.open(saved)
    show_table(browser)
    return read_table(print_pages(browser, paper))


def row(names, weights):
    return list(zip(map(squeezed, names), weights.split(), strict=True))


def the_last_of_fourteen_materials_is_printed(browser, paper, cobalt):
    cups = print_table(browser, paper, notebook([
        [("Custer feldspar", 30), ("Frit 3134", 20), ("Silica", 20), ("EPK kaolin", 15),
         ("Wollastonite", 15), ("Red iron oxide", 2), ("Bentonite", 2)],
        [("Nepheline syenite", 40), ("Dolomite", 20), ("Ball clay", 15), ("Silica", 25), ("Zircopax", 8)],
        [("Custer feldspar", 35), ("Whiting", 15), ("Silica", 30), ("EPK kaolin", 20), ("Rutile", 4),
         (cobalt, 0.25)],
    ], 5, 100, "tenth"))
    names = ["Custer feldspar", "Frit 3134", "Silica", "EPK kaolin", "Wollastonite", "Red iron oxide",
             "Bentonite", "Nepheline syenite", "Dolomite", "Ball clay", "Zircopax", "Whiting", "Rutile",
             cobalt]
    expect_equal(list(cups), [f"1-{number}" for number in range(1, 22)])

    # The cobalt's exact weight is 0.24, so it has the mark of a rough one.
    expect_equal(cups["1-21"], row(names, "33.6 – 28.8 19.2 – – – – – – – 14.4 3.8 ≈0.2"))
    expect_equal([cups[label][-1] for label in ("1-3", "1-5", "1-16")], row([cobalt] * 3, "≈0.1 ≈0.0 –"))


def the_table_has_all_ninety_materials(browser, paper):
    cups = print_table(browser, paper, NINETY)
    expect_equal(cups["1-5"], row(NINETY_NAMES, "10.0 " * 90))
    expect_equal(cups["1-10"], row(NINETY_NAMES, "– " * 60 + "30.0 " * 30))


def the_example_is_one_table_with_names_on_each_page(browser, paper):
    browser.open(None)
    show_table(browser)
    pages = print_pages(browser, paper)
    labels = [f"1-{number}" for number in range(1, 46)]
    expect_equal([run.text for page in pages for run in page if run.text in labels], labels)
    names = ["Potash feldspar", "Frit 3134", "Silica", "Kaolin", "Wollastonite", "Red iron oxide",
             "Dolomite", "Copper carbonate"]
    cups = read_table(pages)
    expect_equal(cups["1-1"], row(names, "19.3 19.2 19.2 19.2 19.2 3.9 – –"))
    for cup in cups.values():
        expect_equal([name for name, _ in cup], list(map(squeezed, names)))


def a_card_and_a_bucket_have_all_ninety_lines(browser, paper):
    browser.open(NINETY)
    browser.click("Weigh")
    browser.find(".sheet")
    cards = read_cards(print_pages(browser, paper), paper, across=3)
    expect_equal(len(cards), 10)
    expect_equal(cards["1-5"], [[squeezed(name), "10.0", f"{10 * number}.0"]
                                for number, name in enumerate(NINETY_NAMES, 1)])

    show_bucket(browser, 5, 4500)
    expect_equal(read_cards(print_pages(browser, paper), paper, across=1),
                 {"1-5": [[squeezed(name), "50", f"{50 * number}"]
                          for number, name in enumerate(NINETY_NAMES, 1)]})


def bucket_page(browser, paper):
    """Returns the text of the page that has the bucket's first weight."""
    pages = (squeezed("".join(run.text for run in page)) for page in print_pages(browser, paper))
    return next(text for text in pages if "☐" in text)


def expect_once(text, words):
    assert text.count(squeezed(words)) == 1, f"{words!r} isn't once in {text:.600}"


def a_bucket_is_printed_with_its_warning(browser, paper):
    browser.open(None)
    show_bucket(browser, 37, 5000)
    expect_once(bucket_page(browser, paper), "Tile 1-37 failed: wrong color, wrong surface, crawling.")

    browser.open(None)
    for control in ["Lay out round 2", "Paint", "Crazing"]:
        browser.click(control)
    browser.click_tile(13)
    browser.click("Round 1")
    show_bucket(browser, 25, 5000)
    page = bucket_page(browser, paper)
    expect_once(page, "The same blend failed as 2-13: crazing.")
    expect_once(page, "Potash feldspar 1659")

    browser.open(notebook(USUAL_RECIPES, 5, 100, "one"))
    show_bucket(browser, 13, 5000)
    page = bucket_page(browser, paper)
    expect_once(page, "Tile 1-13 has a rough cup, so this bucket may not match it. "
                      "Rounding moved these by more than 10%: Cobalt.")
    expect_once(page, "Cobalt 10")

    # A name that didn't wrap would shrink the whole page.
    browser.open(notebook([*USUAL_RECIPES[:2], [("Clay", 199), ("W" * 300, 1)]], 5, 100, "one"))
    show_bucket(browser, 13, 5000)
    expect_once(bucket_page(browser, paper), f"by more than 10%: {'W' * 300}.")

    # This card is longer than a page.
    browser.open(NINETY)
    show_bucket(browser, 5, 4500)
    expect_once(bucket_page(browser, paper), "Tile 1-5 is untested.")


def page_texts(browser, paper):
    """Returns each page's text, from its top down."""
    return [squeezed("".join(run.text for run in sorted(page, key=lambda it: round(it.y))))
            for page in print_pages(browser, paper)]


def expect_start(browser, paper, words):
    text = page_texts(browser, paper)[0]
    assert text.startswith(squeezed(words)), f"{words!r:.100} doesn't begin {text:.600}"


def every_printout_begins_with_the_title(browser, paper, title):
    # This scale is coarse enough to be warned of, and the title has to come before that too.
    browser.open({**notebook(USUAL_RECIPES, 5, 100, "five"), "title": title})
    show_table(browser)
    expect_start(browser, paper, f"{title} Rounding moves")
    browser.click("Cards")
    browser.find(".sheet")
    expect_start(browser, paper, f"{title} Rounding moves")
    show_bucket(browser, 5, 5000)
    expect_start(browser, paper, f"{title} Mix a bucket")


def corner_batches_are_printed_before_their_cups(browser, paper, is_table):
    browser.open(from_corners({**notebook(USUAL_RECIPES, 5, 100, "tenth"), "title": "Harbor plates"}))
    browser.click("Weigh")
    browser.click("Table" if is_table else "Cards")
    browser.find("tbody b" if is_table else ".sheet")
    expect_start(browser, paper, "Harbor plates Round 1")
    expect_once(page_texts(browser, paper)[0], "Stir before each pour.")

    batches, cups = read_corner_sheets(print_pages(browser, paper), paper, is_table)
    water = [squeezed("Then add 640.0 g of water. The cups take 1260.0 g, and leave 180.0 g.")]
    expect_equal(batches, {
        "1-Top": [["Silica", "480.0", "480.0"], ["Clay", "320.0", "800.0"], water],
        "1-Left": [["Silica", "200.0", "200.0"], ["Whiting", "600.0", "800.0"], water],
        "1-Right": [["Clay", "796.0", "796.0"], ["Cobalt", "4.0", "800.0"], water],
    })
    expect_equal(set(cups), {f"1-{number}" for number in range(1, 22)})
    expect_equal([tuple(line[:2]) for line in cups["1-5"]], row(["Top", "Left", "Right"], "108.0 36.0 36.0"))


def rename_material(browser, material, name):
    browser.click("Set up")
    browser.click("Rename a material")

    # The list has the focus, and picks what's typed.
    browser.find("dialog select:focus")
    for letter in material:
        browser.call("Input.dispatchKeyEvent", type="char", text=letter)
    browser.type("dialog input", name)
    browser.run(browser.find("dialog button", "Save") + ".click()")
    browser.find(".base li", name)


def a_renamed_material_is_printed_under_its_new_name(browser, paper):
    browser.open(None)
    rename_material(browser, "Kaolin", "EPK kaolin")
    show_bucket(browser, 25, 5000)
    bucket = read_cards(print_pages(browser, paper), paper, across=1)
    expect_equal(bucket["1-25"][3][:2], [squeezed("EPK kaolin"), "796"])

    browser.open(notebook(USUAL_RECIPES, 5, 100, "tenth"))
    rename_material(browser, "Cobalt", "Cobalt carbonate")
    wanted = row(["Silica", "Clay", "Whiting", "Cobalt carbonate"], "41.0 43.9 15.0 0.1")
    show_table(browser)
    pages = print_pages(browser, paper)
    expect_equal(read_table(pages)["1-5"], wanted)
    expect_once(squeezed("".join(run.text for run in pages[0])), "Cobalt carbonate 3.5 g")
    browser.click("Cards")
    browser.find(".sheet")
    cards = read_cards(print_pages(browser, paper), paper, across=3)
    expect_equal([tuple(line[:2]) for line in cards["1-5"]], wanted)
    browser.click("From corner batches")
    browser.find(".batches")
    batches, _ = read_corner_sheets(print_pages(browser, paper), paper, is_table=False)
    expect_equal(batches["1-Right"][1], [squeezed("Cobalt carbonate"), "4.0", "800.0"])


with Browser(os.environ["SITE"]) as browser:
    for paper in PAPERS:
        for name in ["Cobalt carbonate",
                     "Cobalt carbonate, the old tub from the top shelf by the kiln room door"]:
            the_last_of_fourteen_materials_is_printed(browser, paper, name)
        the_table_has_all_ninety_materials(browser, paper)
        the_example_is_one_table_with_names_on_each_page(browser, paper)
        a_card_and_a_bucket_have_all_ninety_lines(browser, paper)
        a_bucket_is_printed_with_its_warning(browser, paper)
        a_renamed_material_is_printed_under_its_new_name(browser, paper)
        for title in ["Harbor plates", "W" * 300, ""]:
            every_printout_begins_with_the_title(browser, paper, title)
        for is_table in [False, True]:
            corner_batches_are_printed_before_their_cups(browser, paper, is_table)
