"""Reads a printout as someone weighing from it would, by where its text is on the paper."""
import re

from checks import expect_equal
from printer import MARGIN, PAPERS, print_to_pdf, read_pages

LABEL = re.compile(r"\d+-\d+")
BATCH_LABEL = re.compile(r"\d+-(Top|Left|Right)")
PART = re.compile(r"Part \d+ of \d+")
WEIGHT = re.compile(r"–|≈?\d+(\.\d+)?")


def squeezed(text):
    """A name may wrap anywhere, so names are compared without their spaces."""
    return "".join(text.split())


def show_table(browser):
    browser.click("Weigh")
    browser.click("Table")
    browser.find("tbody b")


def show_bucket(browser, tile, grams):
    browser.click("Choose")
    browser.click_tile(tile)
    browser.click("Mix a bucket")
    browser.type("dialog input", str(grams))


def print_pages(browser, paper):
    """Prints what's showing, and checks that all of it is inside the margins and large enough."""
    pages = read_pages(print_to_pdf(browser, paper))
    width, height = PAPERS[paper]
    for run in (run for page in pages for run in page):
        assert MARGIN <= run.left and run.right <= width - MARGIN, f"past a side margin: {run}"
        assert MARGIN < run.y < height - MARGIN, f"past the top or bottom margin: {run}"
        assert run.size >= 8, f"under 8 points: {run}"
    return pages


def is_card_label(run):
    return LABEL.fullmatch(run.text) or BATCH_LABEL.fullmatch(run.text)


def read_cards(pages, paper, across):
    """Returns each card's lines under its label. A line is a name, a weight and a running total."""
    runs = [(page, run) for page in pages for run in page]
    start = next(at for at, (_, run) in enumerate(runs) if is_card_label(run))
    column_width = (PAPERS[paper][0] - 2 * MARGIN) / across
    cards = {}
    for column in range(across):
        for page, run in runs[start:]:
            if (run.left - MARGIN) // column_width != column:
                continue
            if is_card_label(run):
                assert run.text not in cards, f"{run.text} is printed twice"
                lines = cards[run.text] = []
            elif run.text.startswith("☐"):
                first = (page, run.y)
                lines.append([squeezed(run.text[1:])])
            elif lines and page is first[0] and abs(run.y - first[1]) < 2:
                lines[-1].append(run.text)
            elif lines:
                lines[-1][0] += squeezed(run.text)
    return cards


def read_corner_sheets(pages, paper, is_table):
    """Returns the batches' cards and the cups. A card's last line is its water and all that follows."""
    runs = [(number, run) for number, page in enumerate(pages) for run in page]
    first_cup = next(at for at, (_, run) in enumerate(runs) if run.text == "Tile" or LABEL.fullmatch(run.text))

    def paged(part):
        return [[run for number, run in part if number == page] for page in range(len(pages))]

    batches = read_cards(paged(runs[:first_cup]), paper, across=3)
    cups = paged(runs[first_cup:])
    return batches, read_table(cups) if is_table else read_cards(cups, paper, across=3)


def read_table(pages):
    """Returns each tile's weights in the order printed, each with the heading that's above it.

    Only a label and a heading on the weight's own page count.
    """
    cups = {}
    for page in pages:
        heading, row = None, None
        for run in page:
            if run.text == "Tile":
                heading, row = [], None
            elif LABEL.fullmatch(run.text):
                assert heading, f"{run.text} has no heading on its page"
                row = run
            elif row and abs(run.y - row.y) < 2:
                assert WEIGHT.fullmatch(run.text), f"not a weight: {run}"
                name = "".join(it.text for it in heading if abs(it.right - run.right) < 4)
                cups.setdefault(row.text, []).append((squeezed(name), run.text))
            elif heading is not None and not row:
                heading.append(run)
    return cups


def expect_numbered_parts(pages, first_label):
    """Every row of a split table has to be under its part's number, on its own page."""
    count = sum(run.text == first_label for page in pages for run in page)
    part = 0
    for page in pages:
        said = None
        for run in page:
            if PART.fullmatch(run.text):
                said = run.text
            elif LABEL.fullmatch(run.text):
                part += run.text == first_label
                expect_equal(said, f"Part {part} of {count}" if count > 1 else None)
