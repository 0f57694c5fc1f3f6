"""Prints the built site from Chromium, and reads the text back from the PDF.

A page test can't do this, since it isn't split into sheets of paper.
"""
import base64
import functools
import http.server
import json
import os
import re
import shutil
import subprocess
import tempfile
import threading
import time
import zlib
from dataclasses import dataclass

# All lengths are in points. The margin is Chromium's own, of a centimeter.
PAPERS = {"A4": (595.3, 841.9), "Letter": (612, 792)}
MARGIN = 28


@dataclass
class Run:
    """Text that's printed in one piece, on one line. `y` is measured from the page's top."""

    text: str
    left: float
    right: float
    y: float
    size: float


class QuietHandler(http.server.SimpleHTTPRequestHandler):
    def log_message(self, *_):
        pass


class Browser:
    def __init__(self, site):
        handler = functools.partial(QuietHandler, directory=site)
        self.server = http.server.ThreadingHTTPServer(("127.0.0.1", 0), handler)
        threading.Thread(target=self.server.serve_forever, daemon=True).start()
        self.profile = tempfile.mkdtemp()
        program = os.environ.get("CHROME_PATH") or os.environ.get("CHROME") or "chromium"

        # Chromium takes its commands on descriptor 3, and answers on 4.
        self.process = subprocess.Popen(
            ["sh", "-c", 'exec "$@" 3<&0 4>&1 >/dev/null 2>&1', "sh", program, "--headless",
             "--no-sandbox", "--remote-debugging-pipe", f"--user-data-dir={self.profile}"],
            stdin=subprocess.PIPE, stdout=subprocess.PIPE)
        self.unread, self.calls, self.session = b"", 0, {}
        tab = self.call("Target.createTarget", url="about:blank")
        self.session = self.call("Target.attachToTarget", **tab, flatten=True)

    def __enter__(self):
        return self

    def __exit__(self, *_):
        self.process.stdin.close()
        self.process.wait()
        self.server.shutdown()
        shutil.rmtree(self.profile, ignore_errors=True)

    def call(self, method, **params):
        self.calls += 1
        command = {"id": self.calls, "method": method, "params": params, **self.session}
        self.process.stdin.write(json.dumps(command).encode() + b"\0")
        self.process.stdin.flush()
        while True:
            while b"\0" not in self.unread:
                more = self.process.stdout.read1()
                assert more, "Chromium has stopped"
                self.unread += more
            message, self.unread = self.unread.split(b"\0", 1)
            reply = json.loads(message)
            if reply.get("id") == self.calls:
                assert "result" in reply, reply
                return reply["result"]

    def run(self, script):
        reply = self.call("Runtime.evaluate", expression=script, returnByValue=True, awaitPromise=True)
        assert "exceptionDetails" not in reply, reply
        return reply["result"].get("value")

    def find(self, selector, text=""):
        """Waits for an element that has this text, and returns a script for it."""
        script = (f"[...document.querySelectorAll({json.dumps(selector)})]"
                  f".find(it => it.textContent.includes({json.dumps(text)}))")
        deadline = time.monotonic() + 60
        while not self.run(f"Boolean({script})"):
            assert time.monotonic() < deadline, f"there's no {selector} with {text!r}"
            time.sleep(0.05)
        return script

    def open(self, notebook):
        """Opens the page on a saved notebook, or with None on the example."""
        address = f"http://127.0.0.1:{self.server.server_port}"
        self.call("Page.navigate", url=f"{address}/logo.svg")
        self.find("svg:root")
        self.run("localStorage.clear(); sessionStorage.clear()")
        if notebook:
            self.run(f"localStorage.setItem('notebook', {json.dumps(json.dumps(notebook))})")
        self.call("Page.navigate", url=address)
        self.find("main")

    def click(self, text):
        self.run(self.find("button", text) + ".click()")

    def type(self, selector, text):
        self.run(f"{self.find(selector)}.select()")
        self.call("Input.insertText", text=text)

    def pdf(self, paper):
        # A dialog fades in.
        self.run("document.getAnimations().forEach(it => it.finish())")
        width, height = PAPERS[paper]
        printed = self.call("Page.printToPDF", paperWidth=width / 72, paperHeight=height / 72)
        return base64.b64decode(printed["data"])


def read_pages(pdf):
    """Returns each page's runs. It knows only what Chromium uses for upright text."""
    objects = dict(re.findall(r"(\d+) 0 obj\n(.*?)\nendobj", pdf.decode("latin-1"), re.S))

    def linked(source, key):
        return objects[re.search(rf"/{key} \[?(\d+) 0 R", source)[1]]

    def stream(source):
        packed = re.search(r"stream\n(.*)\nendstream", source, re.S)[1]
        if "/FlateDecode" not in source:
            return packed
        return zlib.decompress(packed.encode("latin-1")).decode("latin-1")

    @functools.cache
    def font(number):
        source = objects[number]
        return read_font(stream(linked(source, "ToUnicode")), linked(source, "DescendantFonts"))

    return [
        read_runs(stream(linked(page, "Contents")), font,
                  height=float(re.search(r"/MediaBox \[0 0 \S+ (\S+)\]", page)[1]))
        for page in objects.values() if page.startswith("<</Type /Page\n")
    ]


def read_font(character_map, description):
    """Returns each glyph's text, and its width in ems."""
    texts, widths = {}, {}
    for line in character_map.split("endcodespacerange")[1].splitlines():
        if codes := re.findall(r"<(\w+)>", line):
            first, last = int(codes[0], 16), int(codes[-2], 16)
            text = bytes.fromhex(codes[-1]).decode("utf-16-be")
            for glyph in range(first, last + 1):
                texts[glyph] = text[:-1] + chr(ord(text[-1]) + glyph - first)

    listed = "".join(re.findall(r"/W \[(.*)\]", description))
    for first, each, last, shared in re.findall(r"(\d+) (?:\[(.*?)\]|(\d+) ([\d.]+))", listed):
        widths.update(enumerate(each.split() or [shared] * (int(last) - int(first) + 1), int(first)))
    usual = re.search(r"/DW ([\d.]+)", description)[1]
    return {glyph: (text, float(widths.get(glyph, usual)) / 1000) for glyph, text in texts.items()}


def read_runs(drawing, font, height):
    runs, saved = [], []
    scale_x, scale_y, origin_x, origin_y = 1, 1, 0, 0
    for line in drawing.splitlines():
        match line.split():
            case ["q"]:
                saved.append((scale_x, scale_y, origin_x, origin_y))
            case ["Q"]:
                scale_x, scale_y, origin_x, origin_y = saved.pop()
            case [across, _, _, down, right, up, "cm"]:
                origin_x, origin_y = origin_x + scale_x * float(right), origin_y + scale_y * float(up)
                scale_x, scale_y = scale_x * float(across), scale_y * float(down)
            case [name, points, "Tf"]:
                glyphs, size = font(name.removeprefix("/F")), float(points) * scale_x
            case [*_, right, up, "Tm"]:
                x, y = origin_x + scale_x * float(right), origin_y + scale_y * float(up)
            case [*move, codes, "Tj"]:
                x += scale_x * float(move[0]) if move else 0
                drawn = [glyphs[int(code, 16)] for code in re.findall(r"\w{4}", codes)]
                run = Run("".join(text for text, _ in drawn), x,
                          x + size * sum(width for _, width in drawn), height - y, size)
                if runs and abs(runs[-1].y - run.y) < 0.1 and abs(runs[-1].right - run.left) < 1.5:
                    runs[-1].text += run.text
                    runs[-1].right = run.right
                else:
                    runs.append(run)
    return runs
