"""Drives the built site in Chromium, for what Stet's page tests can't set, such as forced colors."""
import base64
import contextlib
import functools
import http.server
import json
import os
import shutil
import struct
import subprocess
import tempfile
import threading
import time
import zlib


class QuietHandler(http.server.SimpleHTTPRequestHandler):
    def log_message(self, *_):
        pass


@contextlib.contextmanager
def open_tab():
    program = os.environ.get("CHROME_PATH") or shutil.which("chromium")
    assert program, "put chromium on PATH, or set CHROME_PATH"
    handler = functools.partial(QuietHandler, directory=os.environ["SITE"])
    server = http.server.ThreadingHTTPServer(("127.0.0.1", 0), handler)
    threading.Thread(target=server.serve_forever, daemon=True).start()
    with tempfile.TemporaryDirectory(ignore_cleanup_errors=True) as profile:
        flags = ["--headless", "--remote-debugging-pipe", f"--user-data-dir={profile}"]
        if os.geteuid() == 0:
            flags.append("--no-sandbox")

        # Chromium reads commands from file 3, and replies on file 4.
        command = ["sh", "-c", 'exec "$@" 3<&0 4>&1 >/dev/null 2>&1', "sh", program, *flags]
        with subprocess.Popen(command, stdin=subprocess.PIPE, stdout=subprocess.PIPE) as browser:
            try:
                yield Tab(browser, f"http://127.0.0.1:{server.server_port}")
            finally:
                browser.terminate()


class Tab:
    def __init__(self, browser, origin):
        self.browser, self.origin, self.session, self.unread = browser, origin, {}, b""

    def call(self, method, **params):
        request = {"id": 1, "method": method, "params": params, **self.session}
        self.browser.stdin.write(json.dumps(request).encode() + b"\0")
        self.browser.stdin.flush()
        while True:
            while b"\0" not in self.unread:
                more = self.browser.stdout.read1()
                assert more, "Chromium has stopped"
                self.unread += more
            message, self.unread = self.unread.split(b"\0", 1)
            reply = json.loads(message)
            if "id" in reply:
                assert "result" in reply, reply
                return reply["result"]

    def evaluate(self, expression):
        reply = self.call("Runtime.evaluate", expression=expression,
                          returnByValue=True, awaitPromise=True)
        assert "exceptionDetails" not in reply, reply
        return reply["result"].get("value")

    def wait_for(self, condition):
        deadline = time.monotonic() + 60
        while not self.evaluate(condition):
            assert time.monotonic() < deadline, f"timed out waiting for {condition}"
            time.sleep(0.05)

    def start(self, job, theme):
        """Opens a job with nothing saved. The high-contrast theme is "light", "dark" or None."""
        self.session = {}
        context = self.call("Target.createBrowserContext")
        target = self.call("Target.createTarget", url="about:blank", **context)
        self.session = self.call("Target.attachToTarget", flatten=True, **target)
        self.call("Emulation.setDeviceMetricsOverride",
                  width=1280, height=800, deviceScaleFactor=1, mobile=False)
        self.call("Emulation.setEmulatedMedia", features=[
            {"name": "forced-colors", "value": "active" if theme else "none"},
            {"name": "prefers-color-scheme", "value": theme or "dark"},
            {"name": "prefers-reduced-motion", "value": "reduce"},
        ])
        self.call("Page.navigate", url=f"{self.origin}/?job={job}")
        self.wait_for("document.querySelector('.socket') !== null")

    def box(self, selector):
        return self.evaluate(f"document.querySelector({selector!r}).getBoundingClientRect().toJSON()")

    def type(self, keys):
        for key in keys:
            for kind in ("keyDown", "keyUp"):
                self.call("Input.dispatchKeyEvent", type=kind, key=key)

    def click(self, selector):
        box = self.box(selector)
        for kind in ("mousePressed", "mouseReleased"):
            self.call("Input.dispatchMouseEvent", type=kind, button="left", clickCount=1,
                      x=box["x"] + box["width"] / 2, y=box["y"] + box["height"] / 2)

    def become_phone(self):
        self.call("Emulation.setDeviceMetricsOverride",
                  width=390, height=800, deviceScaleFactor=1, mobile=True)
        self.call("Emulation.setTouchEmulationEnabled", enabled=True)
        self.wait_for("document.querySelector('.board.narrow') !== null")

    def tap(self, selector, radius):
        """Touches an element's middle with a fingertip of this radius, in pixels."""
        box = self.box(selector)
        finger = {"x": box["x"] + box["width"] / 2, "y": box["y"] + box["height"] / 2,
                  "radiusX": radius, "radiusY": radius}
        self.call("Input.dispatchTouchEvent", type="touchStart", touchPoints=[finger])
        self.call("Input.dispatchTouchEvent", type="touchEnd", touchPoints=[])

    def picture(self, name):
        """Saves tmp/screenshots/NAME.png, and returns its rows of red, green and blue bytes."""
        for _ in range(4):  # Even with reduced motion, the cables take a few frames to be combed.
            self.evaluate("new Promise(requestAnimationFrame)")
        self.wait_for("document.getAnimations().length === 0")
        png = base64.b64decode(self.call("Page.captureScreenshot", optimizeForSpeed=True)["data"])
        os.makedirs("tmp/screenshots", exist_ok=True)
        with open(f"tmp/screenshots/{name}.png", "wb") as file:
            file.write(png)
        return read_png(png)


def read_png(png):
    width, _, depth, color_type = struct.unpack(">IIBB", png[16:26])
    assert (depth, color_type) == (8, 2), "the picture isn't 8-bit RGB"
    packed, at = b"", 8
    while at < len(png):
        size, kind = struct.unpack(">I4s", png[at:at + 8])
        if kind == b"IDAT":
            packed += png[at + 8:at + 8 + size]
        at += size + 12

    data, size = zlib.decompress(packed), width * 3
    rows = [bytes(size)]
    for start in range(0, len(data), size + 1):
        row, above = bytearray(data[start + 1:start + 1 + size]), rows[-1]
        if data[start] == 2:  # Most rows are like this, and can be done in one go.
            rows.append(bytes([(a + b) % 256 for a, b in zip(row, above)]))
            continue
        for at in range(size):
            left, corner = (row[at - 3], above[at - 3]) if at >= 3 else (0, 0)
            row[at] = (row[at] + predict(data[start], left, above[at], corner)) % 256
        rows.append(row)
    return rows[1:]


def predict(row_filter, left, above, corner):
    if row_filter < 4:
        return (0, left, above, (left + above) // 2)[row_filter]
    return min(left, above, corner, key=lambda near: abs(left + above - corner - near))
