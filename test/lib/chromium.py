"""Drives the built site in Chromium, for what a page test can't do.

Time is real here, so a check waits for what it expects, and never counts on a machine's speed.
"""
import contextlib
import functools
import http.server
import json
import os
import shutil
import subprocess
import sys
import tempfile
import threading
import time

NEW = {"seed": 11}
PATIENCE_SECONDS = 90

HELPERS = """
const find = selector => document.querySelector(selector)
const button = words => [...document.querySelectorAll("button")].find(it => it.innerText.includes(words))
const clock = () => find("progress")?.value
const heading = () => find(".prompt h2")?.innerText
const record = () => JSON.parse(localStorage.record)

// In the screen's pixels, which a pinch makes differ from the page's.
const onScreen = target => {
  const box = target.getBoundingClientRect(), { offsetLeft, offsetTop, scale } = visualViewport
  return [box.left - offsetLeft, box.top - offsetTop, box.right - offsetLeft, box.bottom - offsetTop]
    .map(edge => edge * scale)
}

// A page scrolls by whole pixels, so an edge may be out by less than one.
const isOnScreen = target => {
  const [left, top, right, bottom] = onScreen(target), { width, height, scale } = visualViewport
  return Math.max(-left, -top, right - width * scale, bottom - height * scale) < scale
}

// The words about waiting, if they're all on the screen at a size that can be read.
const notice = () => {
  const words = find(".waiting > *")
  if (!words || !isOnScreen(words) || words.scrollWidth > words.clientWidth) return ""
  const [, top, , bottom] = onScreen(words)
  return bottom - top >= 20 ? words.innerText : ""
}
"""


class QuietFiles(http.server.SimpleHTTPRequestHandler):
    def log_message(self, *_):
        pass


class Tab:
    def __init__(self, process, address):
        self.process, self.address = process, address
        self.last_id, self.unread, self.session = 0, b"", None
        target = self.send("Target.createTarget", url="about:blank")["targetId"]
        self.session = self.send("Target.attachToTarget", targetId=target, flatten=True)["sessionId"]
        self.send("Page.enable")
        self.send("Page.addScriptToEvaluateOnNewDocument", source=HELPERS)

    def send(self, method, **params):
        self.last_id += 1
        message = {"id": self.last_id, "method": method, "params": params}
        if self.session and not method.startswith("Browser."):
            message["sessionId"] = self.session
        self.process.stdin.write(json.dumps(message).encode() + b"\0")
        self.process.stdin.flush()
        while True:
            while b"\0" not in self.unread:
                more = self.process.stdout.read1()
                assert more, "Chromium has ended"
                self.unread += more
            text, self.unread = self.unread.split(b"\0", 1)
            reply = json.loads(text)
            if reply.get("id") == self.last_id:
                assert "error" not in reply, reply
                return reply["result"]

    def ask(self, script):
        reply = self.send("Runtime.evaluate", expression=script, returnByValue=True, awaitPromise=True)
        assert "exceptionDetails" not in reply, reply
        return reply["result"].get("value")

    def expect(self, script):
        assert self.ask(script), script

    def wait_until(self, script):
        deadline = time.monotonic() + PATIENCE_SECONDS
        while not self.ask(script):
            assert time.monotonic() < deadline, f"never true: {script}"
            time.sleep(0.05)

    def wait_frames(self, count):
        self.ask(f"(async () => {{ for (let i = 0; i < {count}; i++) await new Promise(requestAnimationFrame) }})()")

    def settle(self):
        self.wait_frames(5)

    def is_storm_moving(self):
        before = self.ask("clock()")
        self.wait_frames(3)
        return self.ask("clock()") > before

    def resize(self, width, height):
        is_phone = width < 500
        self.send("Emulation.setDeviceMetricsOverride", width=width, height=height, deviceScaleFactor=1, mobile=is_phone)

    def open(self, record, width, height):
        self.resize(width, height)
        self.send("Page.navigate", url=f"{self.address}/icon.svg")
        self.wait_until("location.pathname == '/icon.svg'")
        self.ask(f"localStorage.record = {json.dumps(json.dumps(record))}")
        self.send("Page.navigate", url=f"{self.address}/")
        self.wait_until("location.pathname == '/' && !!heading()")
        self.send("Emulation.setPageScaleFactor", pageScaleFactor=1)
        self.settle()

    def press(self, key):
        for kind in ["keyDown", "keyUp"]:
            self.send("Input.dispatchKeyEvent", type=kind, key=key)
        self.settle()

    def click(self, words):
        left, top, right, bottom = self.ask(f"onScreen(button({json.dumps(words)}))")
        spot = self.on_page((max(left, 0) + right) / 2, (top + bottom) / 2)
        for kind in ["mousePressed", "mouseReleased"]:
            self.send("Input.dispatchMouseEvent", type=kind, button="left", clickCount=1, **spot)
        self.settle()

    def pinch(self, factor, x, y):
        spot = self.on_page(x, y)
        self.send("Input.synthesizePinchGesture", scaleFactor=factor, gestureSourceType="mouse", relativeSpeed=4000, **spot)
        self.settle()

    def scroll(self, right, down):
        self.send("Input.synthesizeScrollGesture", x=5, y=5, xDistance=-right, yDistance=-down, gestureSourceType="mouse", speed=8000)
        self.settle()

    def on_page(self, x, y):
        scale = self.ask("visualViewport.scale")
        return {"x": x / scale, "y": y / scale}


@contextlib.contextmanager
def open_tab(flags=()):
    names = [os.environ.get("CHROME"), os.environ.get("CHROME_PATH"), "chromium", "chromium-browser", "google-chrome"]
    program = next(filter(None, (name and shutil.which(name) for name in names)), None)
    if not program:
        sys.exit("This needs Chromium, on PATH or in CHROME_PATH.")

    files = functools.partial(QuietFiles, directory=os.environ["SITE"])
    server = http.server.ThreadingHTTPServer(("127.0.0.1", 0), files)
    threading.Thread(target=server.serve_forever, daemon=True).start()
    with tempfile.TemporaryDirectory(ignore_cleanup_errors=True) as profile:
        # Chromium reads commands from descriptor 3 and answers on 4. It has no sandbox as root.
        command = [program, "--headless", "--remote-debugging-pipe", f"--user-data-dir={profile}", "--mute-audio"]
        command += ["--no-sandbox"] if os.geteuid() == 0 else []
        process = subprocess.Popen(
            ["sh", "-c", 'exec "$@" 3<&0 4>&1 </dev/null >/dev/null 2>&1', "sh", *command, *flags],
            stdin=subprocess.PIPE,
            stdout=subprocess.PIPE,
        )
        try:
            yield Tab(process, f"http://127.0.0.1:{server.server_port}")
        finally:
            process.terminate()
            process.wait()
            server.shutdown()
