"""Drives a real Chromium, for what a page test can't do. The scripts beside this import it."""
import contextlib
import functools
import http.server
import json
import os
import shutil
import signal
import subprocess
import tempfile
import threading
import time


class QuietHandler(http.server.SimpleHTTPRequestHandler):
    def log_message(self, *_):
        pass


def serve_site():
    """Serves the built site until the script ends, and returns its address."""
    handler = functools.partial(QuietHandler, directory=os.environ["SITE"])
    server = http.server.ThreadingHTTPServer(("127.0.0.1", 0), handler)
    threading.Thread(target=server.serve_forever, daemon=True).start()
    return f"http://127.0.0.1:{server.server_port}/"


def new_profile():
    return tempfile.TemporaryDirectory(ignore_cleanup_errors=True)


@contextlib.contextmanager
def open_tab(address, profile):
    """Starts a browser with the game open. It's killed afterward, with no chance to save."""
    program = os.environ.get("CHROME_PATH") or shutil.which("chromium") or "google-chrome"
    flags = ["--headless", "--remote-debugging-pipe", "--disable-background-networking",
             "--window-size=1280,900", f"--user-data-dir={profile}"]
    if os.geteuid() == 0:
        flags.append("--no-sandbox")

    # Chromium takes its commands on descriptor 3, and answers on 4.
    browser = subprocess.Popen(
        ["sh", "-c", 'exec "$@" 3<&0 4>&1 >/dev/null 2>&1', "sh", program, *flags],
        stdin=subprocess.PIPE, stdout=subprocess.PIPE, start_new_session=True)
    try:
        yield Tab(browser, address)
    finally:
        os.killpg(browser.pid, signal.SIGKILL)
        browser.wait()


class Tab:
    def __init__(self, browser, address):
        self.browser, self.unread, self.calls, self.session = browser, b"", 0, {}
        target = self.call("Target.createTarget", url=address)["targetId"]
        self.session = self.call("Target.attachToTarget", targetId=target, flatten=True)
        self.wait_for("document.querySelector('.sheet canvas')?.width > 0")

    def call(self, method, **params):
        self.calls += 1
        command = {"id": self.calls, "method": method, "params": params, **self.session}
        self.browser.stdin.write(json.dumps(command).encode() + b"\0")
        self.browser.stdin.flush()
        while True:
            while b"\0" not in self.unread:
                more = self.browser.stdout.read1()
                assert more, "Chromium has stopped"
                self.unread += more
            text, self.unread = self.unread.split(b"\0", 1)
            reply = json.loads(text)
            if reply.get("id") == self.calls:
                return reply.get("result", {})

    def ask(self, script):
        reply = self.call("Runtime.evaluate", expression=script, returnByValue=True)
        assert "exceptionDetails" not in reply, reply
        return reply.get("result", {}).get("value")

    def wait_for(self, condition, complaint=None):
        for _ in range(200):
            if self.ask(f"Boolean({condition})"):
                return
            time.sleep(0.1)
        raise SystemExit(complaint or f"This never came true: {condition}")

    def click(self, selector):
        find = f"document.querySelector({json.dumps(selector)})"
        self.wait_for(find)
        self.ask(f"{find}.click()")

    def take_hint(self):
        self.click(".ask")
        self.click(".advice ~ button")
        self.wait_for("!document.querySelector('.advice')")
