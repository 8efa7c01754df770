"""Opens the built site in Chromium, for what a Stet page test can't do: force colors, set the
browser's font size, hold the right mouse button, or read a word's color. `stet test --scripts` names
that site in SITE."""
import contextlib
import functools
import http.server
import json
import os
import pathlib
import shutil
import subprocess
import tempfile
import threading

MOUSE_BUTTON_BITS = {"left": 1, "right": 2}


class Site(http.server.SimpleHTTPRequestHandler):
    def log_message(self, *_):
        pass


class Tab:
    def __init__(self, process, origin):
        self.process, self.origin = process, origin
        self.session, self.last_id, self.unread = {}, 0, b""
        self.mouse_at, self.held_buttons = {"x": 0, "y": 0}, set()
        target = self.send("Target.createTarget", url="about:blank")
        self.session = self.send("Target.attachToTarget", flatten=True, **target)
        self.send("Page.enable")
        self.send("Emulation.setFocusEmulationEnabled", enabled=True)
        self.add_script("page.js")

    def send(self, method, **params):
        self.last_id += 1
        message = {"id": self.last_id, "method": method, "params": params, **self.session}
        self.process.stdin.write(json.dumps(message).encode() + b"\0")
        self.process.stdin.flush()
        reply = self.receive(lambda reply: reply.get("id") == self.last_id)
        assert "error" not in reply, (method, reply)
        return reply["result"]

    def receive(self, is_wanted):
        while True:
            while b"\0" not in self.unread:
                more = self.process.stdout.read1()
                assert more, "Chromium has stopped"
                self.unread += more
            text, self.unread = self.unread.split(b"\0", 1)
            if is_wanted(message := json.loads(text)):
                return message

    def add_script(self, name):
        """Has every later page run this file from test/helpers before its own code."""
        source = (pathlib.Path(__file__).parent / name).read_text()
        self.send("Page.addScriptToEvaluateOnNewDocument", source=source)

    def call(self, function, *arguments):
        """Calls a function of those scripts, and waits for its answer."""
        expression = f"{function}(...{json.dumps(arguments)})"
        reply = self.send("Runtime.evaluate", expression=expression, awaitPromise=True, returnByValue=True)
        assert "exceptionDetails" not in reply, (expression[:200], reply["result"])
        return reply["result"].get("value")

    def visit(self, address):
        self.send("Page.navigate", url=self.origin + address)
        self.call("loaded")

    def resize(self, width, height):
        self.send("Emulation.setDeviceMetricsOverride", width=width, height=height, deviceScaleFactor=1, mobile=False)

    def set_touch_screen(self, has_one):
        self.send("Emulation.setTouchEmulationEnabled", enabled=has_one)

    def set_font_size(self, pixels):
        self.send("Page.setFontSizes", fontSizes={"standard": pixels})

    def force_colors(self, theme):
        features = {"forced-colors": "active", "prefers-color-scheme": theme}
        self.send("Emulation.setEmulatedMedia", features=[{"name": n, "value": v} for n, v in features.items()])

    def point_at(self, selector, text=""):
        self.move_mouse(self.call("middleOf", selector, text))

    def move_mouse(self, point):
        self.mouse_at = point
        self.send("Input.dispatchMouseEvent", type="mouseMoved", **point)

    def mouse_down(self, button):
        self.held_buttons.add(button)
        self.send_mouse_button("mousePressed", button)

    def mouse_up(self, button):
        self.held_buttons.remove(button)
        self.send_mouse_button("mouseReleased", button)

    def send_mouse_button(self, kind, button):
        held = sum(MOUSE_BUTTON_BITS[name] for name in self.held_buttons)
        self.send("Input.dispatchMouseEvent", type=kind, button=button, buttons=held, clickCount=1, **self.mouse_at)

    def click(self, selector, text="", button="left"):
        """Clicks the first match that has this text in it, and then takes the mouse away."""
        self.point_at(selector, text)
        self.mouse_down(button)
        self.mouse_up(button)
        self.move_mouse({"x": 0, "y": 0})

    def key_down(self, key):
        self.send("Input.dispatchKeyEvent", type="keyDown", key=key)

    def key_up(self, key):
        self.send("Input.dispatchKeyEvent", type="keyUp", key=key)

    def press(self, key):
        self.key_down(key)
        self.key_up(key)

    def screenshot(self):
        """A PNG of the window, in Base64."""
        self.call("settle")
        return self.send("Page.captureScreenshot", optimizeForSpeed=True)["data"]


@contextlib.contextmanager
def open_tab():
    server = http.server.ThreadingHTTPServer(("127.0.0.1", 0), functools.partial(Site, directory=os.environ["SITE"]))
    threading.Thread(target=server.serve_forever, daemon=True).start()
    program = os.environ.get("CHROME_PATH") or shutil.which("chromium") or "google-chrome"
    with tempfile.TemporaryDirectory(ignore_cleanup_errors=True) as profile:
        flags = ["--headless", "--remote-debugging-pipe", f"--user-data-dir={profile}"]
        if os.environ.get("STET_NO_BROWSER_SANDBOX") == "1":
            flags.append("--no-sandbox")

        # Chromium takes commands on descriptor 3 and answers on 4. It ends when they're closed.
        command = ["sh", "-c", 'exec "$@" 3<&0 4>&1 >/dev/null 2>&1', "sh", program, *flags]
        with subprocess.Popen(command, stdin=subprocess.PIPE, stdout=subprocess.PIPE) as process:
            yield Tab(process, f"http://127.0.0.1:{server.server_port}")
