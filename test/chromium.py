"""Drives a real Chromium, for what a page test can't do. The scripts beside this import it."""
import contextlib
import functools
import http.server
import json
import os
import shutil
import signal
import subprocess
import tempfile
import threading
import time

# Stet brings the save back from IndexedDB. This keeps every database shut until `release()`.
hold_databases = """{
  const open = IDBFactory.prototype.open;
  let held = [];
  window.release = () => {
    const requests = held;
    held = null;
    for (const request of requests) request.dispatchEvent(new Event("success"));
  };
  window.isHolding = () => held.length > 0;
  IDBFactory.prototype.open = function (...names) {
    const request = open.apply(this, names);
    request.addEventListener("success", event => {
      if (held) { event.stopImmediatePropagation(); held.push(request); }
    });
    return request;
  };
}"""


class QuietHandler(http.server.SimpleHTTPRequestHandler):
    def log_message(self, *_):
        pass


def serve_site():
    """Serves the built site until the script ends, and returns its address."""
    handler = functools.partial(QuietHandler, directory=os.environ["SITE"])
    server = http.server.ThreadingHTTPServer(("127.0.0.1", 0), handler)
    threading.Thread(target=server.serve_forever, daemon=True).start()
    return f"http://127.0.0.1:{server.server_port}/"


def new_profile():
    return tempfile.TemporaryDirectory(ignore_cleanup_errors=True)


@contextlib.contextmanager
def open_tab(address, profile):
    with open_blank_tab(profile) as tab:
        tab.call("Page.navigate", url=address)
        tab.wait_for("document.querySelector('.sheet canvas')?.width > 0")
        yield tab


@contextlib.contextmanager
def open_blank_tab(profile):
    """Starts a browser. It's killed afterward, with no chance to save."""
    program = os.environ.get("CHROME_PATH") or shutil.which("chromium") or "google-chrome"
    flags = ["--headless", "--remote-debugging-pipe", "--disable-background-networking",
             "--window-size=1280,900", f"--user-data-dir={profile}"]
    if os.geteuid() == 0:
        flags.append("--no-sandbox")

    # Chromium takes its commands on descriptor 3, and answers on 4.
    browser = subprocess.Popen(
        ["sh", "-c", 'exec "$@" 3<&0 4>&1 >/dev/null 2>&1', "sh", program, *flags],
        stdin=subprocess.PIPE, stdout=subprocess.PIPE, start_new_session=True)
    try:
        yield Tab(browser)
    finally:
        with contextlib.suppress(ProcessLookupError):
            os.killpg(browser.pid, signal.SIGKILL)
        browser.wait()


class Tab:
    def __init__(self, browser):
        self.browser, self.unread, self.calls, self.session = browser, b"", 0, {}
        target = self.call("Target.createTarget", url="about:blank")["targetId"]
        self.session = self.call("Target.attachToTarget", targetId=target, flatten=True)

    def send(self, method, **params):
        """Gives a command, and doesn't wait for its answer."""
        self.calls += 1
        command = {"id": self.calls, "method": method, "params": params, **self.session}
        self.browser.stdin.write(json.dumps(command).encode() + b"\0")
        self.browser.stdin.flush()

    def call(self, method, **params):
        self.send(method, **params)
        while True:
            while b"\0" not in self.unread:
                more = self.browser.stdout.read1()
                assert more, "Chromium has stopped"
                self.unread += more
            text, self.unread = self.unread.split(b"\0", 1)
            reply = json.loads(text)
            if reply.get("id") == self.calls:
                return reply.get("result", {})

    def ask(self, script):
        reply = self.call("Runtime.evaluate", expression=script, returnByValue=True)
        assert "exceptionDetails" not in reply, reply
        return reply.get("result", {}).get("value")

    def wait_for(self, condition, complaint=None):
        deadline = time.monotonic() + 20
        while time.monotonic() < deadline:
            if self.ask(f"Boolean({condition})"):
                return
            time.sleep(0.005)
        raise SystemExit(complaint or f"This never came true: {condition}")

    def visit_with_databases_held(self, address):
        self.call("Page.enable")
        self.call("Page.addScriptToEvaluateOnNewDocument", source=hold_databases)
        self.call("Page.navigate", url=address)
        self.wait_for("window.isHolding?.()")

    def click(self, selector):
        find = f"document.querySelector({json.dumps(selector)})"
        self.wait_for(find)
        self.ask(f"{find}.click()")

    def box(self, selector):
        """Where an element is in the window, as soon as it's there."""
        find = f"document.querySelector({json.dumps(selector)})"
        self.wait_for(find)
        return self.ask(f"{find}.getBoundingClientRect().toJSON()")

    def click_at(self, x, y, button="left"):
        for event in ["mousePressed", "mouseReleased"]:
            self.call("Input.dispatchMouseEvent", type=event, x=x, y=y, button=button, clickCount=1)

    def tap_at(self, x, y):
        self.call("Input.dispatchTouchEvent", type="touchStart", touchPoints=[{"x": x, "y": y}])
        self.call("Input.dispatchTouchEvent", type="touchEnd", touchPoints=[])

    def press(self, key):
        text = "\r" if key == "Enter" else key if len(key) == 1 else ""
        self.call("Input.dispatchKeyEvent", type="keyDown", key=key, text=text)
        self.call("Input.dispatchKeyEvent", type="keyUp", key=key)

    def cells(self, layer):
        """A layer's rows, with the first letter of each color and a dot for each blank."""
        label = self.ask(f"document.querySelector('.{layer} canvas').ariaLabel")
        return " ".join(
            "".join("." if word == "blank" else word[0].upper() for word in row.split())
            for row in label.split(";"))

    def paint(self, layer, drawing):
        """Paints the cells that have letters in the drawing, which is as `cells` gives it."""
        box, rows = self.box(f".{layer} .sheet"), drawing.split()
        pitch = box["width"] / len(rows)
        for row, letters in enumerate(rows):
            for column, letter in enumerate(letters):
                if letter != ".":
                    self.press(str("GBRY".index(letter) + 1))
                    self.click_at(box["x"] + (column + 0.5) * pitch, box["y"] + (row + 0.5) * pitch)

    def take_hint(self):
        self.click(".ask")
        self.click(".hint ~ button")
        self.wait_for("!document.querySelector('.hint')")
