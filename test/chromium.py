"""Drives Chromium through its DevTools pipe, for the scripts here. It needs nothing but Python."""

import contextlib
import fcntl
import functools
import http.server
import json
import os
import shutil
import signal
import subprocess
import sys
import tempfile
import threading
import time
from pathlib import Path

NAMES = ["chromium", "chromium-browser", "google-chrome", "chrome-headless-shell"]


def find():
    for name in [os.environ.get("CHROME_PATH"), os.environ.get("CHROME"), *NAMES]:
        if name and shutil.which(name):
            return shutil.which(name)
    raise SystemExit("Chromium wasn't found. Put it on PATH, or set CHROME_PATH.")


def wait_for(what, condition):
    deadline = time.monotonic() + 30
    while not (answer := condition()):
        if time.monotonic() > deadline:
            raise SystemExit(f"Gave up waiting for {what}.")
        time.sleep(0.05)
    return answer


@contextlib.contextmanager
def start(profile):
    (its_input, requests), (replies, its_output) = os.pipe(), os.pipe()

    # Chromium reads from descriptor 3, and writes to 4.
    def connect():
        spares = [fcntl.fcntl(end, fcntl.F_DUPFD_CLOEXEC, 10) for end in (its_input, its_output)]
        os.dup2(spares[0], 3)
        os.dup2(spares[1], 4)

    command = [
        find(),
        "--headless",
        "--remote-debugging-pipe",
        f"--user-data-dir={profile}",
        # Its sandbox won't start in a container, and it only opens this project's own files.
        "--no-sandbox",
        "--disable-background-networking",
        "--disable-dev-shm-usage",
        "--hide-scrollbars",
        # Without a screen it would say that it has no mouse.
        "--blink-settings=primaryHoverType=2,availableHoverTypes=2",
    ]
    process = subprocess.Popen(
        command, preexec_fn=connect, close_fds=False, stderr=subprocess.DEVNULL
    )
    os.close(its_input)
    os.close(its_output)
    try:
        yield Browser(open(requests, "wb"), open(replies, "rb", buffering=0))
    finally:
        process.terminate()
        process.wait()


class QuietHandler(http.server.SimpleHTTPRequestHandler):
    def log_message(self, *_):
        pass


@contextlib.contextmanager
def open_site():
    """Serves the built site. Gives a browser, the site's address and the folder for downloads."""
    signal.signal(signal.SIGALRM, lambda *_: sys.exit("This took too long."))
    signal.alarm(240)
    handler = functools.partial(QuietHandler, directory=os.environ["SITE"])
    server = http.server.ThreadingHTTPServer(("127.0.0.1", 0), handler)

    with tempfile.TemporaryDirectory(ignore_cleanup_errors=True) as folder:
        with start(Path(folder, "profile")) as browser:
            threading.Thread(target=server.serve_forever, daemon=True).start()
            browser.call("Browser.setDownloadBehavior", behavior="allow", downloadPath=folder)
            yield browser, f"http://127.0.0.1:{server.server_port}/", Path(folder)


class Browser:
    def __init__(self, requests, replies):
        self.requests, self.replies, self.unread, self.last_id = requests, replies, b"", 0

    def call(self, method, session=None, **params):
        self.last_id += 1
        request = {"id": self.last_id, "method": method, "params": params}
        if session:
            request["sessionId"] = session
        self.requests.write(json.dumps(request).encode() + b"\0")
        self.requests.flush()
        while (reply := self.next_message()).get("id") != self.last_id:
            pass
        if "error" in reply:
            raise RuntimeError(f"{method}: {reply['error']}")
        return reply["result"]

    def next_message(self):
        while b"\0" not in self.unread:
            more = self.replies.read(1 << 20)
            if not more:
                raise RuntimeError("Chromium has stopped.")
            self.unread += more
        message, self.unread = self.unread.split(b"\0", 1)
        return json.loads(message)


class Tab:
    def __init__(self, browser, address, width=1280, height=1600, scheme="light", forced=False):
        self.browser = browser
        target = browser.call("Target.createTarget", url="about:blank", newWindow=True)
        self.session = browser.call("Target.attachToTarget", flatten=True, **target)["sessionId"]
        size = {"width": width, "height": height, "deviceScaleFactor": 1, "mobile": False}
        self.call("Emulation.setDeviceMetricsOverride", **size)
        features = [
            {"name": "prefers-color-scheme", "value": scheme},
            {"name": "forced-colors", "value": "active" if forced else "none"},
            {"name": "prefers-reduced-motion", "value": "no-preference"},
        ]
        self.call("Emulation.setEmulatedMedia", features=features)
        self.call("Page.navigate", url=address)

    def call(self, method, **params):
        return self.browser.call(method, self.session, **params)

    def run(self, function, *arguments):
        """Calls a JavaScript function in the page, and returns its answer."""
        expression = f"({function})(...{json.dumps(arguments)})"
        reply = self.call(
            "Runtime.evaluate", expression=expression, awaitPromise=True, returnByValue=True
        )
        if "exceptionDetails" in reply:
            raise RuntimeError(reply["exceptionDetails"])
        return reply["result"].get("value")

    def wait_for(self, selector):
        wait_for(selector, lambda: self.run("s => !!document.querySelector(s)", selector))

    def click(self, label):
        self.run(
            """label => [...document.querySelectorAll("button")]
                .find(button => (button.ariaLabel ?? button.textContent) == label).click()""",
            label,
        )

    def save(self, button, file):
        file.unlink(missing_ok=True)
        self.click(button)
        wait_for(file.name, lambda: file.exists() and file.stat().st_size > 0)
        return file

    def box(self, selector):
        return self.run("s => document.querySelector(s).getBoundingClientRect().toJSON()", selector)

    def screenshot(self, **clip):
        """A part of the window, as an address that an image can load."""
        return "data:image/png;base64," + self.call("Page.captureScreenshot", clip=clip)["data"]
