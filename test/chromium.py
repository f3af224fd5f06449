"""Serves the built page and drives a real Chromium, for the scripts beside this file."""
import contextlib
import http.server
import json
import os
import shutil
import signal
import subprocess
import sys
import tempfile
import threading
import time

FOLDER = "/guild/"
ANSWER = "[...document.querySelectorAll('.answer .words > *')].map(line => line.textContent)"


class Site(http.server.SimpleHTTPRequestHandler):
    def __init__(self, *args):
        super().__init__(*args, directory=os.environ["SITE"])

    def do_GET(self):
        if not self.path.startswith(FOLDER):
            return self.send_error(404)
        self.path = "/" + self.path.removeprefix(FOLDER)
        super().do_GET()

    def end_headers(self):
        self.send_header("Cache-Control", "no-store")
        super().end_headers()

    def log_message(self, *_):
        pass


@contextlib.contextmanager
def serving():
    with http.server.ThreadingHTTPServer(("127.0.0.1", 0), Site) as server:
        threading.Thread(target=server.serve_forever, daemon=True).start()
        try:
            yield f"http://127.0.0.1:{server.server_port}{FOLDER}"
        finally:
            server.shutdown()


class Browser:
    """Chromium with one tab. It reads DevTools commands on descriptor 3, and answers on 4."""

    def __init__(self, profile):
        names = [os.environ.get("CHROME"), os.environ.get("CHROME_PATH"), "chromium",
                 "chromium-browser", "google-chrome", "chrome-headless-shell"]
        program = next((name for name in names if name and shutil.which(name)), None)
        if program is None:
            sys.exit("This test needs Chromium.")
        flags = ["--headless", "--remote-debugging-pipe", "--disable-background-networking",
                 "--no-proxy-server", f"--user-data-dir={profile}"]
        if os.geteuid() == 0:
            flags.append("--no-sandbox")  # Chromium has no sandbox for root.
        self.process = subprocess.Popen(
            ["sh", "-c", 'exec "$@" 3<&0 4>&1 </dev/null >/dev/null 2>&1', "sh", program, *flags],
            stdin=subprocess.PIPE, stdout=subprocess.PIPE)
        self.unread, self.last_id, self.session = b"", 0, {}

    def __enter__(self):
        target = self.call("Target.createTarget", url="about:blank")
        self.session = self.call("Target.attachToTarget", flatten=True, **target)
        return self

    def __exit__(self, *_):
        self.session = {}
        try:
            self.send("Browser.close")
            self.process.wait(60)
        finally:
            self.process.kill()

    def send(self, method, **params):
        self.last_id += 1
        command = {"id": self.last_id, "method": method, "params": params, **self.session}
        self.process.stdin.write(json.dumps(command).encode() + b"\0")
        self.process.stdin.flush()

    def call(self, method, **params):
        self.send(method, **params)
        while True:
            while b"\0" not in self.unread:
                self.unread += self.process.stdout.read1() or sys.exit("Chromium has stopped.")
            message, self.unread = self.unread.split(b"\0", 1)
            reply = json.loads(message)
            if reply.get("id") == self.last_id:
                return reply.get("result", reply)

    def evaluate(self, expression):
        reply = self.call("Runtime.evaluate", expression=expression, returnByValue=True)
        if "result" not in reply or "exceptionDetails" in reply:
            sys.exit(f"{expression}\n  gave {reply}")
        return reply["result"].get("value")

    def expect(self, expression, wanted):
        deadline = time.monotonic() + 60
        while True:
            reply = self.call("Runtime.evaluate", expression=expression, awaitPromise=True,
                              returnByValue=True)
            if reply.get("result", {}).get("value") == wanted:
                return
            if time.monotonic() > deadline:
                sys.exit(f"{expression}\n  should be {wanted}\n  but gave {reply}")
            time.sleep(0.05)

    def open(self, address):
        if error := self.call("Page.navigate", url=address).get("errorText"):
            sys.exit(f"The page didn't open: {error}")

    def press(self, key):
        """Presses a key by its name, as a laptop's keyboard does."""
        text = key if len(key) == 1 else ""
        code = {"Backspace": 8, "Tab": 9, "Enter": 13, "Escape": 27, "ArrowLeft": 37}.get(key, 0)
        self.call("Input.dispatchKeyEvent", type="keyDown", key=key, text=text,
                  windowsVirtualKeyCode=code)
        self.call("Input.dispatchKeyEvent", type="keyUp", key=key, windowsVirtualKeyCode=code)

    def hand_in(self, **fields):
        for field, text in fields.items():
            self.expect("document.activeElement.id", field)
            self.call("Input.insertText", text=text)
            for kind in ["keyDown", "keyUp"]:
                self.call("Input.dispatchKeyEvent", type=kind, key="Enter", code="Enter")


@contextlib.contextmanager
def fresh_page(address):
    with tempfile.TemporaryDirectory(ignore_cleanup_errors=True) as profile:
        with Browser(profile) as browser:
            browser.open(address)
            browser.expect("document.activeElement.id", "maker")
            yield browser


def limit_time(seconds):
    signal.signal(signal.SIGALRM, lambda *_: sys.exit("The test ran out of time."))
    signal.alarm(seconds)
