"""Drives the built site in a real Chromium, for the faults that a page test can't cause."""
import contextlib
import functools
import http.server
import json
import os
import shutil
import signal
import subprocess
import tempfile
import threading
import time


class Site(http.server.SimpleHTTPRequestHandler):
    def log_message(self, *_):
        pass


@contextlib.contextmanager
def fresh_browser(*flags):
    """Serves the site, and gives a browser that has never seen it."""
    handler = functools.partial(Site, directory=os.environ["SITE"])
    server = http.server.ThreadingHTTPServer(("127.0.0.1", 0), handler)
    threading.Thread(target=server.serve_forever, daemon=True).start()
    with tempfile.TemporaryDirectory(ignore_cleanup_errors=True) as profile:
        browser = Browser(f"http://127.0.0.1:{server.server_port}", profile, flags)
        try:
            browser.start()
            yield browser
        finally:
            browser.kill()
            server.shutdown()


class Browser:
    """One tab, and the DevTools pipe to it. The profile outlasts a kill."""

    def __init__(self, address, profile, flags):
        self.address, self.profile, self.flags = address, profile, flags
        self.process, self.session, self.unread, self.calls = None, None, b"", 0

    def start(self):
        program = os.environ.get("CHROME_PATH") or shutil.which("chromium")

        # Chromium reads its commands from descriptor 3, and answers on 4.
        self.process = subprocess.Popen(
            ["sh", "-c", 'exec "$@" 3<&0 4>&1 </dev/null >/dev/null 2>&1', "sh", program,
             "--headless", "--no-sandbox", "--remote-debugging-pipe", "--window-size=1280,800",
             "--disable-background-networking", f"--user-data-dir={self.profile}", *self.flags],
            stdin=subprocess.PIPE, stdout=subprocess.PIPE, start_new_session=True,
        )
        self.unread, self.session = b"", None
        tab = self.call("Target.createTarget", url="about:blank")["targetId"]
        self.session = self.call("Target.attachToTarget", targetId=tab, flatten=True)["sessionId"]

    def kill(self):
        """Ends all of this browser's processes at once, so that none can tidy up."""
        if self.process:
            os.killpg(self.process.pid, signal.SIGKILL)
            self.process.communicate()
            self.process = None

    def call(self, method, **params):
        self.calls += 1
        message = {"id": self.calls, "method": method, "params": params}
        if self.session and not method.startswith("Browser."):
            message["sessionId"] = self.session
        self.process.stdin.write(json.dumps(message).encode() + b"\0")
        self.process.stdin.flush()
        while True:
            while b"\0" not in self.unread:
                more = self.process.stdout.read1()
                assert more, "Chromium has gone"
                self.unread += more
            text, self.unread = self.unread.split(b"\0", 1)
            reply = json.loads(text)
            if reply.get("id") == self.calls:
                assert "error" not in reply, reply
                return reply["result"]

    def evaluate(self, script):
        reply = self.call(
            "Runtime.evaluate", expression=script, awaitPromise=True, returnByValue=True
        )
        assert "exceptionDetails" not in reply, reply
        return reply["result"].get("value")

    def visit(self, path="/"):
        self.call("Page.navigate", url=self.address + path)
        ready = "document.querySelector('#night')" if path == "/" else "location.protocol == 'http:'"
        expect_soon(lambda: self.evaluate(f"!!({ready})"), True)

    def open_game(self, save):
        self.visit("/icon.svg")
        self.evaluate(f"localStorage.setItem('tower', {json.dumps(save)})")
        self.visit()

    def texts(self, selector):
        return self.evaluate(
            f"[...document.querySelectorAll({json.dumps(selector)})].map(it => it.textContent)"
        )

    def click(self, label):
        script = f"""(() => {{
            const button = [...document.querySelectorAll('button:enabled')]
                .find(it => (it.ariaLabel ?? it.textContent.trim()) == {json.dumps(label)})
            button?.click()
            return !!button
        }})()"""
        expect_soon(lambda: self.evaluate(script), True)


def expect_soon(look, expected, seconds=30):
    deadline = time.monotonic() + seconds
    while (seen := look()) != expected:
        assert time.monotonic() < deadline, f"expected {expected}, but saw {seen}"
        time.sleep(0.1)


def save_of(sets, frame="crates", columns=3):
    """The morning of night 5, with $0. Each set is a Pop, given by the wear of its worn parts."""
    kinds = ["power", "tube", "sweep", "signal"]
    stock = {
        "cabinets": [{"model": "pop", "is_stripped": False} for _ in sets],
        "parts": [
            {"kind": kind, "model": "pop", "wear": worn.get(kind, 0)}
            for worn in sets for kind in kinds
        ],
        "places": [{"in_set": i} for i in range(len(sets)) for _ in kinds],
    }
    mounts = [
        {"set": i, "cell": {"column": i % columns, "row": i // columns}} for i in range(len(sets))
    ]
    wall = {"frame": frame, "mounts": mounts}
    return json.dumps({"stock": stock, "wall": wall, "lots": [], "cash": 0, "night": 5, "seed": 1})
