"""Drives the built site through Chromium's own protocol, for the scripts beside this."""
import functools, http.server, json, os, shutil, subprocess, tempfile, threading, time

KEYS = {" ": ("Space", 32), "Escape": ("Escape", 27), "s": ("KeyS", 83), "S": ("KeyS", 83),
        "1": ("Digit1", 49)}

# The page gets a frame only when the test gives it one.
FRAMES = """
  let waiting = [], now = 0
  requestAnimationFrame = draw => waiting.push(draw)
  async function boil(frames, milliseconds = 50) {
    for (; frames > 0; frames--) {
      now += milliseconds
      waiting.splice(0).forEach(draw => draw(now))
      await new Promise(setTimeout)
    }
  }
"""

PIXELS = """
  async function readPixels(png, points) {
    const bytes = Uint8Array.from(atob(png), letter => letter.charCodeAt(0))
    const picture = await createImageBitmap(new Blob([bytes]))
    const { width, height } = picture
    const pen = new OffscreenCanvas(width, height).getContext("2d", { willReadFrequently: true })
    pen.drawImage(picture, 0, 0)
    const { data } = pen.getImageData(0, 0, width, height)
    return points.map(({ x, y }) => {
      const at = 4 * (Math.floor(y) * width + Math.floor(x))
      return [...data.subarray(at, at + 3)]
    })
  }
"""


class Site(http.server.SimpleHTTPRequestHandler):
    def log_message(self, *_):
        pass


class Tab:
    def __init__(self, profile, flags):
        program = os.getenv("CHROME") or os.getenv("CHROME_PATH") or shutil.which("chromium")
        self.browser = subprocess.Popen(
            ["sh", "-c", 'exec "$@" 3<&0 4>&1 >/dev/null 2>&1', "sh", program or "google-chrome",
             "--headless", "--no-sandbox", "--remote-debugging-pipe", f"--user-data-dir={profile}",
             *flags],
            stdin=subprocess.PIPE, stdout=subprocess.PIPE)
        self.session = {}
        target = self.call("Target.createTarget", url="about:blank")
        self.session = self.call("Target.attachToTarget", flatten=True, **target)
        self.resize(900, 600)
        self.call("Page.enable")
        self.call("Page.addScriptToEvaluateOnNewDocument", source=FRAMES + PIXELS)

    def call(self, method, **params):
        request = {"id": 1, "method": method, "params": params, **self.session}
        self.browser.stdin.write(json.dumps(request).encode() + b"\0")
        self.browser.stdin.flush()
        while True:
            message = bytearray()
            while (byte := self.browser.stdout.read(1)) != b"\0":
                assert byte, "Chromium has stopped"
                message += byte
            reply = json.loads(message)
            if "id" in reply:
                assert "result" in reply, reply
                return reply["result"]

    def run(self, script):
        reply = self.call("Runtime.evaluate", expression=script, awaitPromise=True,
                          returnByValue=True)
        return reply["result"].get("value")

    def resize(self, width, height, is_phone=False):
        self.call("Emulation.setDeviceMetricsOverride", width=width, height=height,
                  mobile=is_phone, deviceScaleFactor=1)
        self.call("Emulation.setTouchEmulationEnabled", enabled=is_phone, maxTouchPoints=5)

    def expect(self, script, wanted):
        deadline = time.monotonic() + 30
        while (found := self.run(script)) != wanted:
            assert time.monotonic() < deadline, f"{script} gave {found!r}, and not {wanted!r}"
            time.sleep(0.05)

    def expect_hint(self, hint):
        self.expect("!document.querySelector('dialog')", True)
        self.run("boil(1)")
        self.expect("document.querySelector('.hint').textContent", hint)

    def point(self, selector, across=0.5, down=0.5):
        box = self.run(f"document.querySelector({selector!r}).getBoundingClientRect().toJSON()")
        return {"x": box["x"] + across * box["width"], "y": box["y"] + down * box["height"]}

    def mouse(self, point, *steps):
        for step in steps:
            button = {} if step == "Moved" else {"button": "left", "clickCount": 1}
            self.call("Input.dispatchMouseEvent", type=f"mouse{step}", **button, **point)

    def click(self, selector):
        self.mouse(self.point(selector), "Moved", "Pressed", "Released")

    def swipe(self, start, end, fingers=1):
        for step in range(7):
            x, y = (a + (b - a) * step / 6 for a, b in zip(start, end))
            points = [{"x": x + 10 * i, "y": y + 10 * i, "id": i} for i in range(fingers)]
            self.call("Input.dispatchTouchEvent", type="touchMove" if step else "touchStart",
                      touchPoints=points)
        self.call("Input.dispatchTouchEvent", type="touchEnd", touchPoints=[])

    def key(self, key, *steps):
        code, number = KEYS[key]
        for step in steps:
            self.call("Input.dispatchKeyEvent", type=f"key{step}", key=key, code=code,
                      windowsVirtualKeyCode=number)

    def pixels(self, points):
        """The red, green and blue that the window shows at each point."""
        picture = self.call("Page.captureScreenshot")["data"]
        return self.run(f"readPixels({picture!r}, {json.dumps(points)})")

    def visit(self, address):
        self.run("window.isOld = true")
        self.call("Page.navigate", url=address)
        self.expect("!window.isOld && waiting.length > 0", True)
        self.run("boil(2)")

    def begin_meal(self, address):
        """Plays four seconds on Boil, which brings up 3, 6, 6. Returns the middle of the pot."""
        self.visit(address)
        for button in ["#boil", ".welcome .primary"]:
            self.click(button)
        self.expect("!document.querySelector('.welcome')", True)
        self.run("boil(80)")
        return self.point("#play", across=350 / 1280)

    def finish_meal(self):
        """Scoops and tips in the middle of the pot, and stirs, until the tally comes."""
        while not self.run("!!document.querySelector('.tally')"):
            self.key(" ", "Down")
            self.run("boil(30)")
            self.key(" ", "Up")
            for key in "1s":
                self.key(key, "Down", "Up")


def play(check, flags=()):
    site = functools.partial(Site, directory=os.environ["SITE"])
    server = http.server.ThreadingHTTPServer(("127.0.0.1", 0), site)
    threading.Thread(target=server.serve_forever, daemon=True).start()
    with tempfile.TemporaryDirectory(ignore_cleanup_errors=True) as profile:
        tab = Tab(profile, flags)
        try:
            check(tab, f"http://127.0.0.1:{server.server_port}/?pot=7")
        finally:
            tab.browser.terminate()
            tab.browser.wait()
