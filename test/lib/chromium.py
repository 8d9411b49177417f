"""Plays the built site in Chromium and reads its pixels, which a page test can't."""
import functools
import http.server
import json
import os
import shutil
import subprocess
import tempfile
import threading
import time

# The page gets a frame only when it's asked for, and each frame is one tick.
SETUP = """
localStorage.setItem("sound", "false")
let frameTime = 0, waiting = new Map(), lastId = 0
window.requestAnimationFrame = call => (waiting.set(++lastId, call), lastId)
window.cancelAnimationFrame = id => waiting.delete(id)
window.runFrames = async count => {
  for (let i = 0; i < count; i++) {
    const due = waiting
    waiting = new Map()
    frameTime += 10
    due.forEach(call => call(frameTime))
    await scheduler.yield()
  }
}
window.decode = async base64 => {
  const bytes = Uint8Array.from(atob(base64), c => c.charCodeAt(0))
  const bitmap = await createImageBitmap(new Blob([bytes]))
  const pen = new OffscreenCanvas(bitmap.width, bitmap.height).getContext("2d")
  pen.drawImage(bitmap, 0, 0)
  return [bitmap.width, [...new Uint32Array(pen.getImageData(0, 0, bitmap.width, bitmap.height).data.buffer)]]
}
"""


class QuietHandler(http.server.SimpleHTTPRequestHandler):
    def log_message(self, *_):
        pass


class Tab:
    """A fresh visit, in a light or a dark system, with or without forced colors."""

    def __init__(self, width, height, scheme, is_forced):
        handler = functools.partial(QuietHandler, directory=os.environ["SITE"])
        self.server = http.server.ThreadingHTTPServer(("127.0.0.1", 0), handler)
        threading.Thread(target=self.server.serve_forever, daemon=True).start()

        # Chromium takes its commands on descriptor 3, and answers on 4.
        self.profile = tempfile.mkdtemp()
        program = os.environ.get("CHROME_PATH") or os.environ.get("CHROME") or "chromium"
        self.process = subprocess.Popen(
            ["sh", "-c", 'exec "$@" 3<&0 4>&1 </dev/null >/dev/null 2>&1', "sh", program, "--headless",
             "--no-sandbox", "--remote-debugging-pipe", f"--user-data-dir={self.profile}"],
            stdin=subprocess.PIPE, stdout=subprocess.PIPE,
        )
        self.unread, self.last_id, self.session = b"", 0, {}
        target = self.send("Target.createTarget", url="about:blank")
        self.session = self.send("Target.attachToTarget", flatten=True, **target)

        self.send("Page.enable")
        self.send("Page.addScriptToEvaluateOnNewDocument", source=SETUP)
        self.send("Emulation.setFocusEmulationEnabled", enabled=True)
        self.send("Emulation.setDeviceMetricsOverride",
                  width=width, height=height, deviceScaleFactor=2, mobile=False)
        self.send("Emulation.setEmulatedMedia", features=[
            {"name": "prefers-color-scheme", "value": scheme},
            {"name": "prefers-reduced-motion", "value": "reduce"},
            {"name": "forced-colors", "value": "active" if is_forced else "none"},
        ])
        self.send("Page.navigate", url=f"http://127.0.0.1:{self.server.server_port}/")
        self.wait_for(".board")
        self.wait(1)

    def __enter__(self):
        return self

    def __exit__(self, *_):
        # Chromium ends when its pipe is closed.
        self.process.stdin.close()
        self.process.wait()
        self.server.shutdown()
        shutil.rmtree(self.profile, ignore_errors=True)

    def send(self, method, **params):
        self.last_id += 1
        command = {"id": self.last_id, "method": method, "params": params, **self.session}
        self.process.stdin.write(json.dumps(command).encode() + b"\0")
        self.process.stdin.flush()
        while True:
            while b"\0" not in self.unread:
                more = self.process.stdout.read1()
                assert more, "Chromium has gone"
                self.unread += more
            message, self.unread = self.unread.split(b"\0", 1)
            reply = json.loads(message)
            if reply.get("id") == self.last_id:
                assert "result" in reply, reply
                return reply["result"]

    def run(self, script):
        reply = self.send("Runtime.evaluate", expression=script, returnByValue=True, awaitPromise=True)
        assert "exceptionDetails" not in reply, reply
        return reply["result"].get("value")

    def wait_for(self, selector):
        deadline = time.monotonic() + 30
        while not self.run(f"document.querySelector({selector!r}) != null"):
            assert time.monotonic() < deadline, f"{selector} never came"
            time.sleep(0.05)

    def wait(self, ticks):
        self.run(f"runFrames({ticks})")

    def key(self, key, event):
        code = "Space" if key == " " else f"Key{key.upper()}"
        self.send("Input.dispatchKeyEvent", type=event, key=key, code=code)

    def press(self, keys):
        for key in keys:
            self.key(key, "keyDown")
            self.key(key, "keyUp")

    def fire(self, after, hold):
        self.wait(after)
        self.key(" ", "keyDown")
        self.wait(hold)
        self.key(" ", "keyUp")

    def click(self, label):
        self.run(f"""[...document.querySelectorAll("button")]
          .find(it => (it.ariaLabel ?? it.textContent) == {label!r}).click()""")

    def box(self, selector):
        return self.run(f"document.querySelector({selector!r}).getBoundingClientRect().toJSON()")

    def pixels(self, box):
        """The rows of a box on the screen, as (red, green, blue), with two each way to a CSS pixel."""
        clip = {"x": box["x"], "y": box["y"] + self.run("scrollY"),
                "width": box["width"], "height": box["height"], "scale": 1}
        picture = self.send("Page.captureScreenshot", clip=clip)["data"]
        width, words = self.run(f"decode({picture!r})")
        colors = [(word & 255, word >> 8 & 255, word >> 16 & 255) for word in words]
        return [colors[at:at + width] for at in range(0, len(colors), width)]
