"""Opens the built site in Chromium, for what a page test can't set: the size of the browser's type."""
import contextlib
import functools
import http.server
import json
import os
import shutil
import subprocess
import tempfile
import threading
import time


class Files(http.server.SimpleHTTPRequestHandler):
    def log_message(self, *_):
        pass


class Tab:
    """Speaks the DevTools protocol, whose messages are JSON with a zero byte after each."""

    def __init__(self, browser, origin):
        self.browser, self.origin = browser, origin
        self.sent, self.unread, self.session = 0, b"", {}
        target = self.call("Target.createTarget", url="about:blank")
        self.session = self.call("Target.attachToTarget", flatten=True, **target)

    def call(self, method, **params):
        self.sent += 1
        request = {"id": self.sent, "method": method, "params": params, **self.session}
        self.browser.stdin.write(json.dumps(request).encode() + b"\0")
        self.browser.stdin.flush()
        while True:
            while b"\0" not in self.unread:
                more = self.browser.stdout.read1()
                assert more, "Chromium has stopped"
                self.unread += more
            message, self.unread = self.unread.split(b"\0", 1)
            reply = json.loads(message)
            if reply.get("id") == self.sent:
                assert "error" not in reply, reply
                return reply["result"]

    def evaluate(self, script):
        reply = self.call("Runtime.evaluate", expression=script, returnByValue=True, awaitPromise=True)
        assert "exceptionDetails" not in reply, reply
        return reply["result"].get("value")

    def wait_for(self, selector):
        deadline = time.monotonic() + 60
        while not self.evaluate(f"!!document.querySelector({json.dumps(selector)})"):
            assert time.monotonic() < deadline, f"nothing matches {selector}"
            time.sleep(0.02)
        self.evaluate("Promise.allSettled(document.getAnimations().map(it => it.finished))")

    def resize(self, width, height):
        self.call(
            "Emulation.setDeviceMetricsOverride", width=width, height=height, deviceScaleFactor=1, mobile=False
        )

    def set_type_size(self, pixels):
        self.call("Page.setFontSizes", fontSizes={"standard": pixels})
        size = "getComputedStyle(document.documentElement).fontSize"
        assert self.evaluate(size) == f"{pixels}px"

    def visit(self, address):
        self.evaluate("document.body.replaceChildren()")
        self.call("Page.navigate", url=self.origin + address)
        self.wait_for("h1")

    def click(self, selector, then):
        """Clicks the first match, and waits for something to match `then`."""
        self.evaluate(f"document.querySelector({json.dumps(selector)}).click()")
        self.wait_for(then)


@contextlib.contextmanager
def open_tab():
    files = functools.partial(Files, directory=os.environ["SITE"])
    with http.server.ThreadingHTTPServer(("127.0.0.1", 0), files) as server:
        threading.Thread(target=server.serve_forever, daemon=True).start()
        with tempfile.TemporaryDirectory(ignore_cleanup_errors=True) as folder:
            program = os.environ.get("CHROME_PATH") or shutil.which("chromium") or "google-chrome"
            flags = ["--headless", "--hide-scrollbars", "--remote-debugging-pipe", f"--user-data-dir={folder}"]
            if os.geteuid() == 0:
                flags.append("--no-sandbox")  # Chromium won't start as root without it.

            # Chromium reads from descriptor 3, writes to 4, and quits when they're closed.
            command = ["sh", "-c", 'exec "$@" 3<&0 4>&1 >/dev/null 2>&1', "sh", program, *flags]
            with subprocess.Popen(command, stdin=subprocess.PIPE, stdout=subprocess.PIPE) as browser:
                yield Tab(browser, f"http://127.0.0.1:{server.server_port}")
