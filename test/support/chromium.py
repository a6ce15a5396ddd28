"""Drives the built page in a Chromium of its own, for what a page test can't do to a browser."""
import fcntl
import json
import os
import socket
import subprocess
import tempfile
import threading
import time
from contextlib import contextmanager
from functools import partial
from http.server import SimpleHTTPRequestHandler, ThreadingHTTPServer

# These put the canvases on a GPU that's drawn in software, so that any machine has one.
GPU_FLAGS = [
    "--enable-gpu",
    "--use-gl=angle",
    "--use-angle=swiftshader",
    "--enable-unsafe-swiftshader",
    "--ignore-gpu-blocklist",
    "--enable-gpu-rasterization",
]

PATIENCE_SECONDS = 60


def until(what, is_so):
    deadline = time.monotonic() + PATIENCE_SECONDS
    while not is_so():
        assert time.monotonic() < deadline, f"It never came true that {what}."
        time.sleep(0.1)


class QuietFiles(SimpleHTTPRequestHandler):
    def log_message(self, *_):
        pass


class Browser:
    def __init__(self, profile, flags):
        self.pipe, far_end = socket.socketpair()
        self.pipe.settimeout(PATIENCE_SECONDS)
        self.unread = b""
        self.sent = 0

        # Chromium reads DevTools commands from descriptor 3, and answers on 4.
        def attach_pipe():
            spare = fcntl.fcntl(far_end, fcntl.F_DUPFD_CLOEXEC, 5)
            os.dup2(spare, 3)
            os.dup2(spare, 4)

        program = os.environ.get("CHROME_PATH") or os.environ.get("CHROME") or "chromium"

        # Its sandbox won't start for root.
        sandbox = ["--no-sandbox"] if os.getuid() == 0 else []
        self.process = subprocess.Popen(
            [program, "--headless", "--remote-debugging-pipe", f"--user-data-dir={profile}"]
            + sandbox
            + flags,
            preexec_fn=attach_pipe,
            close_fds=False,
            stdout=subprocess.DEVNULL,
            stderr=subprocess.DEVNULL,
        )
        far_end.close()

    def command(self, method, params=None, **session):
        self.sent += 1
        message = {"id": self.sent, "method": method, "params": params or {}, **session}
        self.pipe.sendall(json.dumps(message).encode() + b"\0")
        while (answer := self.next_message()).get("id") != self.sent:
            pass

        assert "error" not in answer, f"{method}: {answer['error']}"
        return answer["result"]

    def next_message(self):
        while b"\0" not in self.unread:
            more = self.pipe.recv(1 << 20)
            assert more, "Chromium ended too soon."
            self.unread += more

        message, self.unread = self.unread.split(b"\0", 1)
        return json.loads(message)

    def close(self):
        # Chromium quits when its pipe is closed.
        self.pipe.close()
        try:
            self.process.wait(PATIENCE_SECONDS)
        finally:
            self.process.kill()


class Page:
    """A tab of 1440 by 900, in which the sun is at rest as soon as the sunset opens."""

    def __init__(self, browser, address):
        self.browser = browser
        self.target = browser.command("Target.createTarget", {"url": "about:blank"})
        session = browser.command("Target.attachToTarget", {**self.target, "flatten": True})
        self.send = partial(browser.command, **session)
        screen = {"width": 1440, "height": 900, "deviceScaleFactor": 1, "mobile": False}
        self.send("Emulation.setDeviceMetricsOverride", screen)
        stillness = {"name": "prefers-reduced-motion", "value": "reduce"}
        self.send("Emulation.setEmulatedMedia", {"features": [stillness]})
        self.address = address
        self.load()

    def load(self):
        self.send("Page.navigate", {"url": self.address})

    def run(self, script):
        options = {"expression": script, "awaitPromise": True, "returnByValue": True}
        answer = self.send("Runtime.evaluate", options)
        assert "exceptionDetails" not in answer, answer["exceptionDetails"]
        return answer["result"].get("value")

    def press(self, key):
        for kind in ["keyDown", "keyUp"]:
            self.send("Input.dispatchKeyEvent", {"type": kind, "key": key})

    def click(self, label):
        self.run(f"""[...document.querySelectorAll("button")]
            .find(it => (it.ariaLabel ?? it.textContent) === {json.dumps(label)}).click()""")


@contextmanager
def open_page(flags):
    """Opens the site that SITE names in a new browser."""
    files = partial(QuietFiles, directory=os.environ["SITE"])
    with (
        ThreadingHTTPServer(("127.0.0.1", 0), files) as server,
        tempfile.TemporaryDirectory(ignore_cleanup_errors=True) as profile,
    ):
        browser = Browser(profile, flags)
        threading.Thread(target=server.serve_forever, daemon=True).start()
        try:
            yield Page(browser, f"http://127.0.0.1:{server.server_port}/")
        finally:
            browser.close()
            server.shutdown()
