"""Opens the built site in Chromium, for the few checks that a page test has no step for."""
import contextlib
import functools
import http.server
import json
import os
import shutil
import subprocess
import sys
import tempfile
import threading


class QuietHandler(http.server.SimpleHTTPRequestHandler):
    def log_message(self, *_):
        pass


class Tab:
    """Talks to Chromium's one tab by the DevTools protocol, whose messages end in a zero byte."""

    def __init__(self, browser, origin):
        self.browser, self.origin = browser, origin
        self.calls, self.unread, self.session = 0, b"", {}
        target = self.call("Target.createTarget", url="about:blank")
        self.session = self.call("Target.attachToTarget", flatten=True, **target)
        self.call("Page.enable")

    def receive(self, is_wanted):
        while True:
            while b"\0" not in self.unread:
                self.unread += self.browser.stdout.read(65536) or sys.exit("Chromium has gone")
            text, self.unread = self.unread.split(b"\0", 1)
            message = json.loads(text)
            if is_wanted(message):
                return message

    def call(self, method, **params):
        self.calls += 1
        request = {"id": self.calls, "method": method, "params": params, **self.session}
        self.browser.stdin.write(json.dumps(request).encode() + b"\0")
        reply = self.receive(lambda message: message.get("id") == self.calls)
        assert "error" not in reply, reply
        return reply["result"]

    def run(self, function, *arguments):
        """Calls a JavaScript function in the page, and gives its result."""
        code = f"({function})(...{json.dumps(arguments)})"
        reply = self.call("Runtime.evaluate", expression=code, awaitPromise=True, returnByValue=True)
        assert "exceptionDetails" not in reply, reply
        return reply["result"].get("value")

    def settle(self):
        self.run("() => new Promise(done => requestAnimationFrame(() => setTimeout(done)))")

    def visit(self, address):
        self.call("Page.navigate", url=self.origin + address)
        self.receive(lambda message: message.get("method") == "Page.loadEventFired")
        self.settle()

    def resize(self, width, height):
        size = {"width": width, "height": height, "deviceScaleFactor": 1, "mobile": False}
        self.call("Emulation.setDeviceMetricsOverride", **size)

    def press(self, keys):
        for key in keys.split():
            for kind in ["keyDown", "keyUp"]:
                self.call("Input.dispatchKeyEvent", type=kind, key=key)
        self.settle()

    def text(self, selector):
        return self.run("selector => document.querySelector(selector)?.textContent", selector)

    def click(self, label):
        self.run("""label => [...document.querySelectorAll("button")]
            .find(it => (it.ariaLabel ?? it.textContent) == label).click()""", label)
        self.settle()


@contextlib.contextmanager
def open_tab():
    program = os.environ.get("CHROME") or os.environ.get("CHROME_PATH")
    program = program or shutil.which("chromium") or shutil.which("google-chrome")
    if not program:
        sys.exit("Chromium wasn't found. Put it on PATH, or name it in CHROME_PATH.")

    handler = functools.partial(QuietHandler, directory=os.environ["SITE"])
    server = http.server.ThreadingHTTPServer(("127.0.0.1", 0), handler)
    threading.Thread(target=server.serve_forever, daemon=True).start()
    with tempfile.TemporaryDirectory(ignore_cleanup_errors=True) as profile:
        flags = ["--headless", "--remote-debugging-pipe", f"--user-data-dir={profile}"]
        # As on a phone, a scroll bar takes up no room.
        flags += ["--hide-scrollbars", "--disable-background-networking"]
        if os.geteuid() == 0:
            flags += ["--no-sandbox"]  # Chromium won't start as root without it.

        # Chromium reads file 3 and writes file 4, and stops when they're closed.
        command = ["sh", "-c", 'exec "$@" 3<&0 4>&1 >/dev/null 2>&1', "sh", program, *flags]
        pipes = {"stdin": subprocess.PIPE, "stdout": subprocess.PIPE, "bufsize": 0}
        with subprocess.Popen(command, **pipes) as browser:
            yield Tab(browser, f"http://127.0.0.1:{server.server_port}")
