#!/usr/bin/env python3
"""Presses that are let go in another window, so that the page never hears of it.

A page test can't do that, since its tab delivers every release. So this drives the built site
through Chromium's own protocol, and just leaves the release out.
"""
import functools, http.server, json, os, shutil, subprocess, tempfile, threading, time

KEYS = {" ": ("Space", 32), "Escape": ("Escape", 27)}

# The page gets a frame only when the test gives it one.
FRAMES = """
  let waiting = [], now = 0
  requestAnimationFrame = draw => waiting.push(draw)
  async function boil(frames) {
    for (; frames > 0; frames--) {
      now += 50
      waiting.splice(0).forEach(draw => draw(now))
      await new Promise(setTimeout)
    }
  }
"""


class Site(http.server.SimpleHTTPRequestHandler):
    def log_message(self, *_):
        pass


class Tab:
    def __init__(self, profile):
        program = os.getenv("CHROME") or os.getenv("CHROME_PATH") or shutil.which("chromium")
        self.browser = subprocess.Popen(
            ["sh", "-c", 'exec "$@" 3<&0 4>&1 >/dev/null 2>&1', "sh", program or "google-chrome",
             "--headless", "--no-sandbox", "--remote-debugging-pipe", f"--user-data-dir={profile}"],
            stdin=subprocess.PIPE, stdout=subprocess.PIPE)
        self.session = {}
        target = self.call("Target.createTarget", url="about:blank")
        self.session = self.call("Target.attachToTarget", flatten=True, **target)
        self.call("Emulation.setDeviceMetricsOverride", width=900, height=600, mobile=False,
                  deviceScaleFactor=1)
        self.call("Page.enable")
        self.call("Page.addScriptToEvaluateOnNewDocument", source=FRAMES)

    def call(self, method, **params):
        request = {"id": 1, "method": method, "params": params, **self.session}
        self.browser.stdin.write(json.dumps(request).encode() + b"\0")
        self.browser.stdin.flush()
        while True:
            message = b""
            while (byte := self.browser.stdout.read(1)) != b"\0":
                assert byte, "Chromium has stopped"
                message += byte
            reply = json.loads(message)
            if "id" in reply:
                assert "result" in reply, reply
                return reply["result"]

    def run(self, script):
        reply = self.call("Runtime.evaluate", expression=script, awaitPromise=True,
                          returnByValue=True)
        return reply["result"].get("value")

    def expect(self, script, wanted):
        deadline = time.monotonic() + 30
        while (found := self.run(script)) != wanted:
            assert time.monotonic() < deadline, f"{script} gave {found!r}, and not {wanted!r}"
            time.sleep(0.05)

    def expect_hint(self, hint):
        self.expect("!document.querySelector('dialog')", True)
        self.run("boil(1)")
        self.expect("document.querySelector('.hint').textContent", hint)

    def point(self, selector, across=0.5):
        box = self.run(f"document.querySelector('{selector}').getBoundingClientRect().toJSON()")
        return {"x": box["x"] + across * box["width"], "y": box["y"] + box["height"] / 2}

    def mouse(self, point, *steps):
        for step in steps:
            button = {} if step == "Moved" else {"button": "left", "clickCount": 1}
            self.call("Input.dispatchMouseEvent", type=f"mouse{step}", **button, **point)

    def key(self, key, *steps):
        code, number = KEYS[key]
        for step in steps:
            self.call("Input.dispatchKeyEvent", type=f"key{step}", key=key, code=code,
                      windowsVirtualKeyCode=number)


IDLE, SCOOPED = "Press and let go to scoop 3, 6, 6", "Choose a bowl for 3, 6, 6"


def lose_release(tab, address, holder):
    """Dips the ladle over 3, 6, 6 and leaves the window. Returns the middle of the pot."""
    tab.run("window.isOld = true")
    tab.call("Page.navigate", url=address)
    tab.expect("!window.isOld && waiting.length > 0", True)
    tab.run("boil(2)")
    for button in ["#boil", ".welcome .primary"]:
        tab.mouse(tab.point(button), "Moved", "Pressed", "Released")
    tab.expect("!document.querySelector('.welcome')", True)
    tab.run("boil(80)")
    middle = tab.point("#play", across=350 / 1280)
    if holder == "mouse":
        tab.mouse(middle, "Moved", "Pressed")
    else:
        tab.key(" ", "Down")
    tab.expect_hint("Let go to scoop 3, 6, 6")
    tab.run("dispatchEvent(new Event('blur'))")
    tab.expect("!!document.querySelector('dialog[open]')", True)
    return middle


def check(tab, address):
    # The mouse comes back with its button up.
    middle = lose_release(tab, address, "mouse")
    tab.key("Escape", "Down", "Up")
    tab.expect("!document.querySelector('dialog')", True)
    tab.mouse({**middle, "x": middle["x"] + 1}, "Moved")
    tab.expect_hint(IDLE)
    tab.mouse(middle, "Pressed", "Released")
    tab.expect_hint(SCOOPED)

    # The same mouse ends the pause.
    lose_release(tab, address, "mouse")
    tab.mouse(tab.point("dialog .primary"), "Moved", "Pressed", "Released")
    tab.expect_hint(IDLE)
    tab.key(" ", "Down", "Up")
    tab.expect_hint(SCOOPED)

    # Space is pressed afresh under the lid, and comes up once the lid is off.
    lose_release(tab, address, "space")
    tab.key(" ", "Down")
    tab.key("Escape", "Down", "Up")
    tab.expect_hint(IDLE)
    tab.key(" ", "Up")
    tab.expect_hint(IDLE)
    tab.key(" ", "Down", "Up")
    tab.expect_hint(SCOOPED)

    # Space is pressed afresh once the lid is off.
    lose_release(tab, address, "space")
    tab.mouse(tab.point("dialog .primary"), "Moved", "Pressed", "Released")
    tab.expect("!document.querySelector('dialog')", True)
    tab.key(" ", "Down", "Up")
    tab.expect_hint(SCOOPED)


site = functools.partial(Site, directory=os.environ["SITE"])
server = http.server.ThreadingHTTPServer(("127.0.0.1", 0), site)
threading.Thread(target=server.serve_forever, daemon=True).start()
with tempfile.TemporaryDirectory(ignore_cleanup_errors=True) as profile:
    tab = Tab(profile)
    try:
        check(tab, f"http://127.0.0.1:{server.server_port}/?pot=7")
    finally:
        tab.browser.terminate()
        tab.browser.wait()
