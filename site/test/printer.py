"""Prints the built site from Chromium, and reads the text back from the PDF.

A page test can't do this, since it isn't split into sheets of paper.
"""
import base64
import functools
import re
import zlib
from dataclasses import dataclass

# All lengths are in points. The margin is Chromium's own, of a centimeter.
PAPERS = {"A4": (595.3, 841.9), "Letter": (612, 792)}
MARGIN = 28


@dataclass
class Run:
    """Text that's printed in one piece, on one line. `y` is measured from the page's top."""

    text: str
    left: float
    right: float
    y: float
    size: float


def print_to_pdf(browser, paper):
    # A dialog fades in.
    browser.run("document.getAnimations().forEach(it => it.finish())")
    width, height = PAPERS[paper]
    printed = browser.call("Page.printToPDF", paperWidth=width / 72, paperHeight=height / 72)
    return base64.b64decode(printed["data"])


def read_pages(pdf):
    """Returns each page's runs. It knows only what Chromium uses for upright text."""
    objects = dict(re.findall(r"(\d+) 0 obj\n(.*?)\nendobj", pdf.decode("latin-1"), re.S))

    def linked(source, key):
        return objects[re.search(rf"/{key} \[?(\d+) 0 R", source)[1]]

    def stream(source):
        packed = re.search(r"stream\n(.*)\nendstream", source, re.S)[1]
        if "/FlateDecode" not in source:
            return packed
        return zlib.decompress(packed.encode("latin-1")).decode("latin-1")

    @functools.cache
    def font(number):
        source = objects[number]
        return read_font(stream(linked(source, "ToUnicode")), linked(source, "DescendantFonts"))

    return [
        read_runs(stream(linked(page, "Contents")), font,
                  height=float(re.search(r"/MediaBox \[0 0 \S+ (\S+)\]", page)[1]))
        for page in objects.values() if page.startswith("<</Type /Page\n")
    ]


def read_font(character_map, description):
    """Returns each glyph's text, and its width in ems."""
    texts, widths = {}, {}
    for line in character_map.split("endcodespacerange")[1].splitlines():
        if codes := re.findall(r"<(\w+)>", line):
            first, last = int(codes[0], 16), int(codes[-2], 16)
            text = bytes.fromhex(codes[-1]).decode("utf-16-be")
            for glyph in range(first, last + 1):
                texts[glyph] = text[:-1] + chr(ord(text[-1]) + glyph - first)

    listed = "".join(re.findall(r"/W \[(.*)\]", description))
    for first, each, last, shared in re.findall(r"(\d+) (?:\[(.*?)\]|(\d+) ([\d.]+))", listed):
        widths.update(enumerate(each.split() or [shared] * (int(last) - int(first) + 1), int(first)))
    usual = re.search(r"/DW ([\d.]+)", description)[1]
    return {glyph: (text, float(widths.get(glyph, usual)) / 1000) for glyph, text in texts.items()}


def read_runs(drawing, font, height):
    runs, saved = [], []
    scale_x, scale_y, origin_x, origin_y = 1, 1, 0, 0
    for line in drawing.splitlines():
        match line.split():
            case ["q"]:
                saved.append((scale_x, scale_y, origin_x, origin_y))
            case ["Q"]:
                scale_x, scale_y, origin_x, origin_y = saved.pop()
            case [across, _, _, down, right, up, "cm"]:
                origin_x, origin_y = origin_x + scale_x * float(right), origin_y + scale_y * float(up)
                scale_x, scale_y = scale_x * float(across), scale_y * float(down)
            case [name, points, "Tf"]:
                glyphs, size = font(name.removeprefix("/F")), float(points) * scale_x
            case [*_, right, up, "Tm"]:
                x, y = origin_x + scale_x * float(right), origin_y + scale_y * float(up)
            case [*move, codes, "Tj"]:
                x += scale_x * float(move[0]) if move else 0
                drawn = [glyphs[int(code, 16)] for code in re.findall(r"\w{4}", codes)]
                run = Run("".join(text for text, _ in drawn), x,
                          x + size * sum(width for _, width in drawn), height - y, size)

                # Kerning tucks a letter under the last, as in "Top", and by more in larger type.
                kerning = max(1.5, size / 6)
                if runs and abs(runs[-1].y - run.y) < 0.1 and -kerning < run.left - runs[-1].right < 1.5:
                    runs[-1].text += run.text
                    runs[-1].right = run.right
                else:
                    runs.append(run)
    return runs
