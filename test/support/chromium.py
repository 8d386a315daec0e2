"""Drives the built site in a real Chromium, for what test_tabs can't do."""
import contextlib
import functools
import http.server
import json
import os
import shutil
import subprocess
import tempfile
import threading
import time

KEY_CODES = {"ArrowLeft": 37, "ArrowUp": 38, "ArrowRight": 39, "ArrowDown": 40, "Escape": 27}


class QuietHandler(http.server.SimpleHTTPRequestHandler):
    def log_message(self, *_):
        pass


@contextlib.contextmanager
def browser():
    """Serves the site that SITE names, and starts a Chromium with nothing saved."""
    program = os.environ.get("CHROME_PATH") or shutil.which("chromium") or "google-chrome"
    handler = functools.partial(QuietHandler, directory=os.environ["SITE"])
    server = http.server.ThreadingHTTPServer(("127.0.0.1", 0), handler)
    server.handle_error = lambda *_: None  # A tab that moves on drops its requests.
    threading.Thread(target=server.serve_forever, daemon=True).start()
    with tempfile.TemporaryDirectory(ignore_cleanup_errors=True) as profile:
        flags = ["--headless", "--remote-debugging-pipe", f"--user-data-dir={profile}"]
        if os.geteuid() == 0:
            flags.append("--no-sandbox")  # Chromium won't start as root without it.

        # Chromium takes its orders on descriptor 3, and answers on 4.
        process = subprocess.Popen(
            ["sh", "-c", 'exec "$@" 3<&0 4>&1 >/dev/null 2>&1', "sh", program, *flags],
            stdin=subprocess.PIPE,
            stdout=subprocess.PIPE,
        )
        try:
            yield Browser(process, f"http://127.0.0.1:{server.server_port}")
        finally:
            process.stdin.close()  # That has it quit.
            process.wait(60)
            server.shutdown()


class Browser:
    """Threads may share one, each with a tab of its own."""

    def __init__(self, process, origin):
        self.process, self.origin = process, origin
        self.last_id, self.replies, self.turn = 0, {}, threading.Condition()
        threading.Thread(target=self.listen, daemon=True).start()

    def listen(self):
        unread = b""
        while chunk := self.process.stdout.read1():
            *messages, unread = (unread + chunk).split(b"\0")
            with self.turn:
                self.replies.update((m["id"], m) for m in map(json.loads, messages) if "id" in m)
                self.turn.notify_all()

    def send(self, method, params, **session):
        with self.turn:
            id = self.last_id = self.last_id + 1
            order = {"id": id, "method": method, "params": params, **session}
            self.process.stdin.write(json.dumps(order).encode() + b"\0")
            self.process.stdin.flush()
            assert self.turn.wait_for(lambda: id in self.replies, 120), f"no answer to {method}"
            reply = self.replies.pop(id)

        assert "error" not in reply, (method, reply)
        return reply["result"]


class Tab:
    def __init__(self, browser):
        self.browser = browser
        target = browser.send("Target.createTarget", {"url": "about:blank", "newWindow": True})
        self.session = browser.send("Target.attachToTarget", {**target, "flatten": True})
        self.send("Emulation.setFocusEmulationEnabled", enabled=True)
        self.resize(1280, 1000)

    def send(self, method, **params):
        return self.browser.send(method, params, **self.session)

    def resize(self, width, height):
        size = {"width": width, "height": height, "deviceScaleFactor": 1, "mobile": False}
        self.send("Emulation.setDeviceMetricsOverride", **size)

    def run(self, function, *arguments):
        """Calls a JavaScript function in the page, and waits for its result."""
        call = f"({function})(...{json.dumps(arguments)})"
        reply = self.send("Runtime.evaluate", expression=call, returnByValue=True, awaitPromise=True)
        assert "exceptionDetails" not in reply, reply
        return reply["result"].get("value")

    def visit(self, roster):
        self.run("() => { window.isLeft = true }")
        self.send("Page.navigate", url=f"{self.browser.origin}/?roster={roster}")
        deadline = time.monotonic() + 120
        while not self.run("() => !window.isLeft && !!document.querySelector('.board')"):
            assert time.monotonic() < deadline, f"roster {roster} didn't open"
            time.sleep(0.005)

    def click(self, selector):
        self.run("selector => document.querySelector(selector).click()", selector)

    def press(self, key):
        code = KEY_CODES.get(key) or ord(key.upper())
        for kind in ["keyDown", "keyUp"]:
            self.send("Input.dispatchKeyEvent", type=kind, key=key, windowsVirtualKeyCode=code)

    def attribute(self, selector, name):
        return self.run("(at, name) => document.querySelector(at).getAttribute(name)", selector, name)

    def text(self, selector):
        return self.run("selector => document.querySelector(selector)?.textContent", selector)
