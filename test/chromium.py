"""Drives the built site in Chromium, for what test_tabs can't do, which is to force the colors."""
import functools
import http.server
import json
import os
import subprocess
import tempfile
import threading
import time

# Chromium takes its commands on descriptor 3, and answers on 4.
LAUNCH = 'exec "$@" 3<&0 4>&1 </dev/null >/dev/null 2>&1'

READ_PIXELS = """async (png, points) => {
  const bytes = Uint8Array.from(atob(png), letter => letter.charCodeAt(0))
  const picture = await createImageBitmap(new Blob([bytes]))
  const pen = new OffscreenCanvas(picture.width, picture.height).getContext("2d")
  pen.drawImage(picture, 0, 0)
  return points.map(([x, y]) => pen.getImageData(x, y, 1, 1).data.slice(0, 3).join())
}"""


class QuietFiles(http.server.SimpleHTTPRequestHandler):
    def log_message(self, *_):
        pass


class Tab:
    def __enter__(self):
        files = functools.partial(QuietFiles, directory=os.environ["SITE"])
        self.server = http.server.ThreadingHTTPServer(("127.0.0.1", 0), files)
        threading.Thread(target=self.server.serve_forever, daemon=True).start()
        self.profile = tempfile.TemporaryDirectory(ignore_cleanup_errors=True)
        program = os.environ.get("CHROME_PATH") or os.environ.get("CHROME") or "chromium"
        flags = ["--headless", "--no-sandbox", "--remote-debugging-pipe"]
        self.browser = subprocess.Popen(
            ["sh", "-c", LAUNCH, "sh", program, *flags, f"--user-data-dir={self.profile.name}"],
            stdin=subprocess.PIPE,
            stdout=subprocess.PIPE,
        )
        self.last_id, self.unread, self.session = 0, b"", {}
        target = self.call("Target.createTarget", url="about:blank")
        self.session = self.call("Target.attachToTarget", flatten=True, **target)
        self.call("Page.enable")
        return self

    def __exit__(self, *_):
        self.browser.terminate()
        self.browser.wait()
        self.server.shutdown()
        self.profile.cleanup()

    def call(self, method, **params):
        self.last_id += 1
        command = {"id": self.last_id, "method": method, "params": params, **self.session}
        self.browser.stdin.write(json.dumps(command).encode() + b"\0")
        self.browser.stdin.flush()
        while True:
            while b"\0" not in self.unread:
                more = self.browser.stdout.read1()
                assert more, "Chromium has stopped"
                self.unread += more
            text, self.unread = self.unread.split(b"\0", 1)
            reply = json.loads(text)
            if reply.get("id") == self.last_id:
                assert "result" in reply, reply
                return reply["result"]

    def run(self, function, *arguments):
        """Calls a JavaScript function in the page."""
        expression = f"({function})(...{json.dumps(arguments)})"
        reply = self.call(
            "Runtime.evaluate", expression=expression, returnByValue=True, awaitPromise=True
        )
        assert "exceptionDetails" not in reply, reply
        return reply["result"].get("value")

    def wait_for(self, selector):
        deadline = time.monotonic() + 60
        while not self.run("selector => !!document.querySelector(selector)", selector):
            assert time.monotonic() < deadline, f"nothing matches {selector}"
            time.sleep(0.05)

    def resize(self, width, height):
        size = {"width": width, "height": height, "deviceScaleFactor": 1, "mobile": False}
        self.call("Emulation.setDeviceMetricsOverride", **size)

    def force_colors(self, theme):
        """The theme is "dark", "light", or None for the page's own colors."""
        features = {
            "forced-colors": "active" if theme else "none",
            "prefers-color-scheme": theme or "dark",
            "prefers-reduced-motion": "reduce",
        }
        features = [{"name": name, "value": value} for name, value in features.items()]
        self.call("Emulation.setEmulatedMedia", features=features)
        self.run("() => { for (const it of document.getAnimations()) it.finish() }")

    def open_game(self, seed, steps):
        """A step that can't be taken is passed over."""
        steps = [step if step == "go_on" else {"play": step} for step in steps]
        save = json.dumps({"edition": 4, "seed": seed, "steps": steps})
        source = f"localStorage.game = {json.dumps(save)}"
        script = self.call("Page.addScriptToEvaluateOnNewDocument", source=source)
        self.run("() => document.documentElement.classList.add('old')")
        self.call("Page.navigate", url=f"http://127.0.0.1:{self.server.server_port}/")
        self.wait_for("html:not(.old) #chart[width]")
        self.call("Page.removeScriptToEvaluateOnNewDocument", **script)

    def boxes(self, selector):
        """The left, top, width and height of each match."""
        return self.run(
            """selector => [...document.querySelectorAll(selector)]
              .map(it => it.getBoundingClientRect()).map(it => [it.x, it.y, it.width, it.height])""",
            selector,
        )

    def pixels(self, points):
        """The color that's on the screen at each point."""
        return self.run(READ_PIXELS, self.call("Page.captureScreenshot")["data"], points)
