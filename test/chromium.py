"""Serves the built page, and drives it in Chromium, for printout.py."""
import base64
import contextlib
import functools
import http.server
import json
import os
import subprocess
import tempfile
import threading
import time


class QuietHandler(http.server.SimpleHTTPRequestHandler):
    def log_message(self, *_):
        pass


class Tab:
    """One tab, over the DevTools protocol."""

    def __init__(self, commands, replies):
        self.commands, self.replies, self.unread, self.sent, self.session = commands, replies, b"", 0, None
        target = self.call("Target.createTarget", url="about:blank")["targetId"]
        self.session = self.call("Target.attachToTarget", targetId=target, flatten=True)["sessionId"]

    def call(self, method, **params):
        self.sent += 1
        message = {"id": self.sent, "method": method, "params": params}
        if self.session:
            message["sessionId"] = self.session
        self.commands.write(json.dumps(message).encode() + b"\0")
        self.commands.flush()
        while True:
            while b"\0" not in self.unread:
                more = self.replies.read1(1 << 20)
                assert more, "Chromium has gone"
                self.unread += more
            text, self.unread = self.unread.split(b"\0", 1)
            reply = json.loads(text)
            if reply.get("id") == self.sent:
                assert "error" not in reply, reply
                return reply["result"]

    def evaluate(self, code):
        reply = self.call("Runtime.evaluate", expression=code, returnByValue=True, awaitPromise=True)
        assert "exceptionDetails" not in reply, reply
        return reply["result"].get("value")

    def wait_for(self, selector):
        deadline = time.monotonic() + 60
        while not self.evaluate(f"!!document.querySelector({json.dumps(selector)})"):
            assert time.monotonic() < deadline, f"{selector} never came"
            time.sleep(0.05)

    def print(self, inches):
        """Prints with the default settings, which leave out backgrounds."""
        return base64.b64decode(self.call("Page.printToPDF", paperWidth=inches[0], paperHeight=inches[1])["data"])


@contextlib.contextmanager
def open_tab(program, site, address):
    """Opens an address of the site in a new browser."""
    server = http.server.ThreadingHTTPServer(("127.0.0.1", 0), functools.partial(QuietHandler, directory=site))
    threading.Thread(target=server.serve_forever, daemon=True).start()
    with tempfile.TemporaryDirectory(ignore_cleanup_errors=True) as profile:
        # Chromium reads commands from file 3, and replies to file 4. Its sandbox won't start in a
        # container, and it only loads this site.
        browser = subprocess.Popen(
            ["sh", "-c", 'exec "$@" 3<&0 4>&1 >/dev/null 2>&1', "sh", program, "--headless"]
            + ["--no-sandbox", "--remote-debugging-pipe", f"--user-data-dir={profile}", "--window-size=1280,800"],
            stdin=subprocess.PIPE,
            stdout=subprocess.PIPE,
        )
        try:
            tab = Tab(browser.stdin, browser.stdout)
            tab.call("Page.navigate", url=f"http://127.0.0.1:{server.server_port}{address}")
            yield tab
        finally:
            browser.terminate()
            browser.wait()
            server.shutdown()
