"""A tab in Chromium on the built site, for what Stet's page tests can't do: forcing colors,
reading the pixels that are painted, and telling an element from one that has replaced it."""
import contextlib
import functools
import http.server
import json
import os
import shutil
import signal
import subprocess
import sys
import tempfile
import threading
import time

# The browser decodes its own picture, and gives the pixels in each box as rows of [r, g, b].
CUT_PICTURE = """async (png, boxes) => {
  const picture = await createImageBitmap(new Blob([Uint8Array.from(atob(png), c => c.charCodeAt(0))]))
  const pen = new OffscreenCanvas(picture.width, picture.height).getContext("2d")
  pen.drawImage(picture, 0, 0)
  return boxes.map(box => {
    const [x, y, width, height] = box.map(side => Math.round(side * devicePixelRatio))
    const bytes = pen.getImageData(x, y, width, height).data
    return Array.from({ length: height }, (_, row) => Array.from({ length: width }, (_, column) => {
      const at = 4 * (row * width + column)
      return [...bytes.slice(at, at + 3)]
    }))
  })
}"""


class Tab:
    def __init__(self, browser, site_address):
        self.browser, self.site_address = browser, site_address
        self.calls, self.unread, self.context, self.session = 0, b"", {}, {}

    def call(self, method, **params):
        self.calls += 1
        request = {"id": self.calls, "method": method, "params": params, **self.session}
        self.browser.stdin.write(json.dumps(request).encode() + b"\0")
        self.browser.stdin.flush()
        while True:
            while b"\0" not in self.unread:
                more = self.browser.stdout.read1(1 << 20)
                assert more, "Chromium has gone"
                self.unread += more
            message, self.unread = self.unread.split(b"\0", 1)
            reply = json.loads(message)
            if reply.get("id") == self.calls:
                assert "error" not in reply, reply
                return reply["result"]

    def run(self, function, *arguments):
        """Calls a JavaScript function in the page."""
        reply = self.call(
            "Runtime.evaluate",
            expression=f"({function})(...{json.dumps(arguments)})",
            awaitPromise=True, returnByValue=True,
        )
        assert "exceptionDetails" not in reply, reply
        return reply["result"].get("value")

    def open_empty(self, machine, theme=None):
        """Starts afresh, with no storage. A theme is a light or a dark contrast theme."""
        self.session = {}
        if self.context:
            self.call("Target.disposeBrowserContext", **self.context)
        self.context = self.call("Target.createBrowserContext")
        target = self.call("Target.createTarget", url="about:blank", **self.context)
        self.session = self.call("Target.attachToTarget", flatten=True, **target)
        self.call("Emulation.setFocusEmulationEnabled", enabled=True)

        # At twice the size, even the thinnest letter has pixels that are wholly of its own color.
        self.call(
            "Emulation.setDeviceMetricsOverride",
            width=1280, height=900, deviceScaleFactor=2, mobile=False,
        )
        features = {"forced-colors": "active", "prefers-color-scheme": theme} if theme else {}
        self.call(
            "Emulation.setEmulatedMedia",
            features=[{"name": name, "value": value} for name, value in features.items()],
        )
        self.call("Page.navigate", url=f"{self.site_address}/?machine={machine}")
        while not self.boxes(".seat"):
            time.sleep(0.05)

    def boxes(self, selector):
        return self.run(
            """selector => [...document.querySelectorAll(selector)]
              .map(element => element.getBoundingClientRect())
              .map(box => [box.x, box.y, box.width, box.height])""",
            selector,
        )

    def mouse(self, kind, selector):
        """Goes to the middle of the first match."""
        x, y, width, height = self.boxes(selector)[0]
        self.call(
            "Input.dispatchMouseEvent",
            type=kind, x=x + width / 2, y=y + height / 2, button="left", clickCount=1,
        )
        self.run("() => new Promise(requestAnimationFrame)")

    def click(self, *selectors):
        for selector in selectors:
            self.mouse("mousePressed", selector)
            self.mouse("mouseReleased", selector)

    def press(self, *keys):
        for key in keys:
            for kind in ["keyDown", "keyUp"]:
                self.call("Input.dispatchKeyEvent", type=kind, key=key)
            self.run("() => new Promise(requestAnimationFrame)")

    def pixels(self, boxes):
        self.run("() => Promise.allSettled(document.getAnimations()"
                 ".filter(it => it instanceof CSSTransition).map(it => it.finished))")
        picture = self.call("Page.captureScreenshot", optimizeForSpeed=True)["data"]
        return self.run(CUT_PICTURE, picture, boxes)


class QuietFiles(http.server.SimpleHTTPRequestHandler):
    def log_message(self, *_):
        pass


@contextlib.contextmanager
def open_tab(seconds_allowed):
    signal.signal(signal.SIGALRM, lambda *_: sys.exit("Chromium took too long"))
    signal.alarm(seconds_allowed)
    program = os.environ.get("CHROME_PATH") or os.environ.get("CHROME") or shutil.which("chromium")
    assert program, "Chromium has to be on PATH, or named by CHROME_PATH"
    files = functools.partial(QuietFiles, directory=os.environ["SITE"])
    with http.server.ThreadingHTTPServer(("127.0.0.1", 0), files) as server:
        threading.Thread(target=server.serve_forever, daemon=True).start()
        with tempfile.TemporaryDirectory(ignore_cleanup_errors=True) as profile:
            # It takes its orders on descriptor 3, and answers on 4. It won't run as root in its
            # own sandbox.
            browser = subprocess.Popen(
                ["sh", "-c", 'exec "$@" 3<&0 4>&1 </dev/null >/dev/null 2>&1', "sh", program,
                 "--headless", "--remote-debugging-pipe", f"--user-data-dir={profile}"]
                + (["--no-sandbox"] if os.geteuid() == 0 else []),
                stdin=subprocess.PIPE, stdout=subprocess.PIPE,
            )
            try:
                yield Tab(browser, f"http://127.0.0.1:{server.server_port}")
            finally:
                browser.terminate()
                browser.wait()
                server.shutdown()
