#!/usr/bin/env python3
"""The garden comes back as it was when the browser restarts its graphics.

A page test can't take a 2D canvas away, so this drives Chromium through its DevTools pipe.
"""
import functools
import http.server
import json
import os
import shutil
import signal
import subprocess
import sys
import tempfile
import threading
import time

CHROMIUM = os.environ.get("CHROME_PATH") or shutil.which("chromium")

# Canvases are drawn by the GPU process, on a GPU that's made of software.
FLAGS = """--headless --no-sandbox --remote-debugging-pipe --window-size=1280,900
  --force-prefers-reduced-motion --enable-gpu --use-gl=angle --use-angle=swiftshader
  --enable-unsafe-swiftshader --ignore-gpu-blocklist --enable-gpu-rasterization""".split()

# It runs before the page. The garden is read through a small copy, since Chromium takes a canvas
# off the GPU once its pixels have been read.
PROBE = """
window.losses = 0
addEventListener("contextlost", () => losses++, true)
const reader = new OffscreenCanvas(60, 60).getContext("2d", { willReadFrequently: true })
window.picture = () => {
  reader.reset()
  reader.imageSmoothingQuality = "high"
  reader.drawImage(document.querySelector("canvas"), 0, 0, 60, 60)
  return [...reader.getImageData(0, 0, 60, 60).data]
}

const pens = new Set()
for (const { prototype } of [HTMLCanvasElement, OffscreenCanvas]) {
  const getContext = prototype.getContext
  prototype.getContext = function (...options) {
    const pen = getContext.apply(this, options)
    pens.add(pen)
    return pen
  }
}
window.wipe = kind => pens.forEach(pen => pen.canvas instanceof kind && pen.reset())
window.tell = kind => pens.forEach(({ canvas }) =>
  canvas instanceof kind && canvas.dispatchEvent(new Event("contextrestored")))
"""


class Site(http.server.SimpleHTTPRequestHandler):
    def log_message(self, *_):
        pass


class Tab:
    """The one tab of a browser of its own."""

    def __init__(self, origin):
        self.origin, self.sent, self.unread, self.session = origin, 0, b"", None
        self.profile = tempfile.mkdtemp()
        pipes = 'exec "$@" 3<&0 4>&1 >/dev/null 2>&1'
        command = ["sh", "-c", pipes, "sh", CHROMIUM, *FLAGS, f"--user-data-dir={self.profile}"]
        self.browser = subprocess.Popen(command, stdin=subprocess.PIPE, stdout=subprocess.PIPE)

    def __enter__(self):
        target = self.send("Target.createTarget", url="about:blank")["targetId"]
        attached = self.send("Target.attachToTarget", targetId=target, flatten=True)
        self.session = attached["sessionId"]
        self.send("Page.enable")
        self.send("Page.addScriptToEvaluateOnNewDocument", source=PROBE)
        return self

    def __exit__(self, *_):
        self.browser.terminate()
        self.browser.wait()
        shutil.rmtree(self.profile, ignore_errors=True)

    def send(self, method, **params):
        self.sent += 1
        message = {"id": self.sent, "method": method, "params": params}
        if self.session and not method.startswith("Browser."):
            message["sessionId"] = self.session
        self.browser.stdin.write(json.dumps(message).encode() + b"\0")
        self.browser.stdin.flush()
        while True:
            while b"\0" not in self.unread:
                self.unread += self.browser.stdout.read1() or sys.exit("Chromium has gone")
            text, self.unread = self.unread.split(b"\0", 1)
            reply = json.loads(text)
            if reply.get("id") == self.sent:
                assert "error" not in reply, reply
                return reply["result"]

    def run(self, script):
        reply = self.send("Runtime.evaluate", expression=script, returnByValue=True,
                          awaitPromise=True)
        assert "exceptionDetails" not in reply, reply
        return reply["result"].get("value")

    def visit(self, address):
        self.run("window.picture = null")
        self.send("Page.navigate", url=self.origin + address)
        is_drawn = "window.picture && document.querySelector('canvas') && picture().at(-1) == 255"
        wait_for("the garden to be drawn", lambda: self.run(is_drawn))

    def click(self, label):
        self.run(f"document.querySelector('[aria-label=\"{label}\"]').click()")

    def click_garden(self, across, down):
        box = self.run("document.querySelector('canvas').getBoundingClientRect().toJSON()")
        x, y = box["x"] + across * box["width"], box["y"] + down * box["height"]
        for kind in ["mousePressed", "mouseReleased"]:
            self.send("Input.dispatchMouseEvent", type=kind, x=x, y=y, button="left", clickCount=1)

    def picture(self):
        return self.run("new Promise(requestAnimationFrame).then(picture)")

    # Edges are smoothed a little differently off the GPU.
    def shows(self, picture):
        return max(abs(a - b) for a, b in zip(picture, self.picture())) <= 24


def wait_for(what, is_true):
    deadline = time.monotonic() + 60
    while not is_true():
        if time.monotonic() > deadline:
            sys.exit(f"Gave up waiting for {what}.")
        time.sleep(0.1)


def after_a_real_restart(tab):
    tab.visit("/?puzzle=week-12")
    tab.click("Toad’s bed on day 5")
    toads_bed = tab.picture()
    tab.visit("/?puzzle=week-12")
    first_sighting = tab.picture()
    assert not tab.shows(toads_bed)

    tab.send("Browser.crashGpuProcess")
    wait_for("the canvas to be taken away", lambda: tab.run("losses") > 0)
    wait_for("the garden to come back", lambda: tab.shows(first_sighting))
    tab.click("Toad’s bed on day 5")
    wait_for("Toad’s bed", lambda: tab.shows(toads_bed))

    # The bed lies along the east hedge, in the south-east quarter.
    tab.click_garden(0.88, 0.7)
    tab.click("Write in")
    picked = tab.run("document.querySelector('.mark[aria-pressed=true]').ariaLabel")
    assert picked == "Day 5, Butterhead", picked


# Each has an address, the clicks that set the scene, and a move that changes the picture.
SCREENS = [
    ("/", [], "Tempt the snail with Lollo"),
    ("/?puzzle=week-12", ["Toad’s bed on day 5", "Zoom toward Butterhead"], "Zoom toward Iceberg"),
    ("/?puzzle=lesson-1", ["Day 1, Iceberg", "Day 2, Romaine"], "Day 3, Lollo"),
]

# A browser gives canvases back one by one, and may only have taken some.
RESTARTS = [
    ["HTMLCanvasElement"],
    ["OffscreenCanvas"],
    ["HTMLCanvasElement", "OffscreenCanvas"],
    ["OffscreenCanvas", "HTMLCanvasElement"],
]


def after_any_restart(tab, address, clicks, move):
    def set_scene():
        tab.send("Storage.clearDataForOrigin", origin=tab.origin, storageTypes="local_storage")
        tab.visit(address)
        for label in clicks:
            tab.click(label)

    set_scene()
    scene = tab.picture()
    tab.click(move)
    next_scene = tab.picture()
    assert not tab.shows(scene)

    set_scene()
    for kinds in RESTARTS:
        tab.run(f"[{', '.join(kinds)}].forEach(wipe)")
        for kind in kinds:
            tab.run(f"tell({kind})")
            tab.picture()
        wait_for(f"{address} after losing {kinds}", lambda: tab.shows(scene))

    # Not every browser tells the page.
    tab.run("wipe(HTMLCanvasElement); wipe(OffscreenCanvas)")
    tab.click(move)
    wait_for(f"{address} after the next move", lambda: tab.shows(next_scene))


def main():
    if not CHROMIUM:
        with open(os.environ["SKIP_FILE"], "w") as reason:
            return reason.write("Chromium wasn't found.")

    signal.signal(signal.SIGALRM, lambda *_: sys.exit("Chromium stopped answering."))
    signal.alarm(540)
    files = functools.partial(Site, directory=os.environ["SITE"])
    server = http.server.ThreadingHTTPServer(("127.0.0.1", 0), files)
    threading.Thread(target=server.serve_forever, daemon=True).start()
    with Tab(f"http://127.0.0.1:{server.server_port}") as tab:
        for screen in SCREENS:
            after_any_restart(tab, *screen)
        after_a_real_restart(tab)


main()
