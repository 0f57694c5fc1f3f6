"""Drives the built site in Chromium, for what a page test can't do."""
import functools
import http.server
import json
import os
import shutil
import signal
import subprocess
import tempfile
import threading
import time


class QuietHandler(http.server.SimpleHTTPRequestHandler):
    def log_message(self, *_):
        pass


class Browser:
    def __init__(self, site):
        handler = functools.partial(QuietHandler, directory=site)
        self.server = http.server.ThreadingHTTPServer(("127.0.0.1", 0), handler)
        threading.Thread(target=self.server.serve_forever, daemon=True).start()
        self.address = f"http://127.0.0.1:{self.server.server_port}"
        self.profile = tempfile.mkdtemp()
        self.launch()

    def launch(self):
        program = os.environ.get("CHROME_PATH") or os.environ.get("CHROME") or "chromium"

        # Chromium takes its commands on descriptor 3, and answers on 4.
        self.process = subprocess.Popen(
            ["sh", "-c", 'exec "$@" 3<&0 4>&1 >/dev/null 2>&1', "sh", program, "--headless",
             "--no-sandbox", "--remote-debugging-pipe", f"--user-data-dir={self.profile}"],
            stdin=subprocess.PIPE, stdout=subprocess.PIPE, start_new_session=True)
        self.unread, self.calls, self.session = b"", 0, {}
        tab = self.call("Target.createTarget", url="about:blank")
        self.session = self.call("Target.attachToTarget", **tab, flatten=True)

    def crash_and_reopen(self):
        """Gives Chromium no chance to write anything out, and opens the page in a new one."""
        os.killpg(self.process.pid, signal.SIGKILL)
        self.process.wait()
        self.launch()
        self.call("Page.navigate", url=self.address)
        self.find("main")

    def __enter__(self):
        return self

    def __exit__(self, *_):
        self.process.stdin.close()
        self.process.wait()
        self.server.shutdown()
        shutil.rmtree(self.profile, ignore_errors=True)

    def call(self, method, **params):
        self.calls += 1
        command = {"id": self.calls, "method": method, "params": params, **self.session}
        self.process.stdin.write(json.dumps(command).encode() + b"\0")
        self.process.stdin.flush()
        while True:
            while b"\0" not in self.unread:
                more = self.process.stdout.read1()
                assert more, "Chromium has stopped"
                self.unread += more
            message, self.unread = self.unread.split(b"\0", 1)
            reply = json.loads(message)
            if reply.get("id") == self.calls:
                assert "result" in reply, reply
                return reply["result"]

    def run(self, script):
        reply = self.call("Runtime.evaluate", expression=script, returnByValue=True, awaitPromise=True)
        assert "exceptionDetails" not in reply, reply
        return reply["result"].get("value")

    def find(self, selector, text=""):
        """Waits for an element that has this text, and returns a script for it."""
        script = (f"[...document.querySelectorAll({json.dumps(selector)})]"
                  f".find(it => it.textContent.includes({json.dumps(text)}))")
        deadline = time.monotonic() + 60
        while not self.run(f"Boolean({script})"):
            assert time.monotonic() < deadline, f"there's no {selector} with {text!r}"
            time.sleep(0.05)
        return script

    def open(self, notebook):
        """Opens the page on a saved notebook, or with None on the example."""
        self.call("Page.navigate", url=f"{self.address}/logo.svg")
        self.find("svg:root")
        self.call("Storage.clearDataForOrigin", origin=self.address, storageTypes="indexeddb")
        self.run("localStorage.clear(); sessionStorage.clear()")
        if notebook:
            # The page reads this key until it has saved a change of its own.
            self.run(f"localStorage.setItem('notebook', {json.dumps(json.dumps(notebook))})")
        self.call("Page.navigate", url=self.address)
        self.find("main")

    def click(self, text):
        self.run(self.find("button", text) + ".click()")

    def click_tile(self, number):
        """A tile is drawn in SVG, whose elements have no click()."""
        self.run(self.find(f"#tile-{number}") + ".dispatchEvent(new MouseEvent('click', {bubbles: true}))")

    def type(self, selector, text):
        self.run(f"{self.find(selector)}.select()")
        self.call("Input.insertText", text=text)

    def resize(self, width, height, pointer="mouse"):
        self.call("Emulation.setDeviceMetricsOverride", width=width, height=height, deviceScaleFactor=1, mobile=False)
        self.call("Emulation.setTouchEmulationEnabled", enabled=pointer == "touch")

    def middle(self, selector, text=""):
        """Returns where an element is in the window, once it has stopped moving."""
        element = self.find(selector, text)
        self.run("document.getAnimations().forEach(it => it.finish())")
        box = self.run(f"{element}.getBoundingClientRect().toJSON()")
        return box["x"] + box["width"] / 2, box["y"] + box["height"] / 2

    def press(self, pointer, points, gap=0):
        """Clicks or taps each point of the window, `gap` seconds apart, whatever is there by then."""
        start = time.time()
        for number, (x, y) in enumerate(points):
            # The events say when they were due, so a busy machine doesn't stretch the gap.
            due = start + number * gap
            time.sleep(max(0, due - time.time()))
            if pointer == "touch":
                self.call("Input.dispatchTouchEvent", type="touchStart", touchPoints=[{"x": x, "y": y}], timestamp=due)
                self.call("Input.dispatchTouchEvent", type="touchEnd", touchPoints=[], timestamp=due)
            else:
                count = 2 if number and gap < 0.5 and points[number - 1] == (x, y) else 1
                for event, buttons in [("mousePressed", 1), ("mouseReleased", 0)]:
                    self.call("Input.dispatchMouseEvent", type=event, x=x, y=y, button="left", buttons=buttons,
                              force=0.5 * buttons, clickCount=count, timestamp=due)
        self.run("new Promise(done => setTimeout(() => requestAnimationFrame(done), 50))")

    def pick(self, item):
        """Picks from the Notebook menu. Its questions are withdrawn after a script's click."""
        self.press("mouse", [self.middle("[aria-label=Notebook]")])
        self.press("mouse", [self.middle("[role=menuitem]", item)])

    def texts(self, selector):
        return self.run(f"[...document.querySelectorAll({json.dumps(selector)})].map(it => it.textContent)")
