"""Drives Chromium, for the scripts that ask what a real browser shows."""
import base64
import json
import os
import pathlib
import shutil
import struct
import subprocess
import sys
import zlib


class Browser:
    """One tab of Chromium, driven by its DevTools protocol, which lasts as long as a `with` block.

    Where there's no Chromium, making one ends the script, which then counts as skipped.
    """

    def __init__(self):
        if not shutil.which("chromium"):
            pathlib.Path(os.environ["SKIP_FILE"]).write_text("chromium isn't installed")
            sys.exit(0)

        command = """exec timeout 300 chromium --headless --no-sandbox --user-data-dir=profile \
            --remote-debugging-pipe 3<&0 4>&1 >/dev/null 2>&1"""
        self.process = subprocess.Popen(command, shell=True, stdin=subprocess.PIPE, stdout=subprocess.PIPE)
        self.session, self.unread = {}, b""
        tab = self.call("Target.createTarget", url="about:blank")
        self.session = self.call("Target.attachToTarget", **tab, flatten=True)
        self.call("Page.enable")
        self.call("Emulation.setDefaultBackgroundColorOverride", color=dict(r=0, g=0, b=0, a=0))

    def __enter__(self):
        return self

    def __exit__(self, *_):
        self.process.communicate()

    def send(self, method, **params):
        message = {"id": 1, "method": method, "params": params, **self.session}
        self.process.stdin.write(json.dumps(message).encode() + b"\0")
        self.process.stdin.flush()

    def receive(self):
        while b"\0" not in self.unread:
            more = self.process.stdout.read1()
            assert more, "the browser has gone"
            self.unread += more
        message, self.unread = self.unread.split(b"\0", 1)
        return json.loads(message)

    def call(self, method, **params):
        self.send(method, **params)
        while "id" not in (reply := self.receive()):
            pass
        assert "result" in reply and "exceptionDetails" not in reply["result"], reply
        return reply["result"]

    def open_svg(self, svg, width, height):
        self.open("drawing.svg", svg, width, height)

    def open_html(self, html):
        self.open("page.html", html, 800, 600)

    def open(self, name, text, width, height):
        file = pathlib.Path(name).resolve()
        file.write_text(text)
        self.call("Emulation.setDeviceMetricsOverride", width=width, height=height, deviceScaleFactor=1, mobile=False)
        self.send("Page.navigate", url=file.as_uri())
        while self.receive().get("method") != "Page.loadEventFired":
            pass

    def evaluate(self, script):
        """The outer element's members are in scope. That's slow, so put heavy work in the page's own script."""
        expression = f"with (document.documentElement) {{ {script} }}"
        return self.call("Runtime.evaluate", expression=expression, returnByValue=True)["result"].get("value")

    def picture_at(self, seconds, **options):
        """Returns the window's rows of pixels, each as #rrggbbaa. A `clip` gives just part of it."""
        self.evaluate(f"pauseAnimations(); setCurrentTime({seconds})")
        return read_png(base64.b64decode(self.call("Page.captureScreenshot", optimizeForSpeed=True, **options)["data"]))


def read_png(png):
    width, height, depth, kind = struct.unpack(">IIBB", png[16:26])
    assert depth == 8 and kind in (2, 6), "expected RGB or RGBA"
    at, packed = 8, b""
    while at < len(png):
        size, name = struct.unpack(">I4s", png[at : at + 8])
        packed += png[at + 8 : at + 8 + size] if name == b"IDAT" else b""
        at += size + 12

    step = 4 if kind == 6 else 3
    data, stride = zlib.decompress(packed), 1 + width * step
    rows, row = [], bytes(stride - 1)
    for at in range(0, height * stride, stride):
        method, line = data[at], data[at + 1 : at + stride]
        assert method in (0, 2), "expected each row as it is, or as its change from the last"
        if method == 0 or any(line) or not rows:
            row = bytes((a + b) % 256 for a, b in zip(line, row)) if method else line
            pixels = ["#" + row[x : x + step].hex().ljust(8, "f") for x in range(0, len(row), step)]
        rows.append(pixels)
    return rows
