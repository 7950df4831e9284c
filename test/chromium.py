"""Drives the built site in Chromium, in real time, for the scripts beside this file."""
import contextlib
import functools
import http.server
import json
import os
import select
import shutil
import signal
import subprocess
import tempfile
import threading


class QuietHandler(http.server.SimpleHTTPRequestHandler):
    def log_message(self, *_):
        pass


class Tab:
    """Speaks the DevTools protocol, whose messages each end in a zero byte."""

    def __init__(self, commands, replies, address):
        self.commands, self.replies, self.address = commands, replies, address
        self.unread, self.last_id, self.session = b"", 0, {}
        self.errors = []
        target = self.call("Target.createTarget", url="about:blank")
        self.session = self.call("Target.attachToTarget", flatten=True, **target)
        self.call("Runtime.enable")
        still = {"name": "prefers-reduced-motion", "value": "reduce"}
        self.call("Emulation.setEmulatedMedia", features=[still])

    def send(self, method, **params):
        """Doesn't wait for the page, as a hand doesn't."""
        self.last_id += 1
        message = {"id": self.last_id, "method": method, "params": params, **self.session}
        self.commands.write(json.dumps(message).encode() + b"\0")
        self.commands.flush()

    def call(self, method, **params):
        self.send(method, **params)
        while True:
            while b"\0" not in self.unread:
                if not select.select([self.replies], [], [], 60)[0]:
                    raise TimeoutError("the tab was frozen for a minute")
                self.unread += os.read(self.replies, 1 << 20) or exit("Chromium has quit")
            text, self.unread = self.unread.split(b"\0", 1)
            reply = json.loads(text)
            if reply.get("method") == "Runtime.exceptionThrown":
                self.errors.append(reply["params"])
            if reply.get("id") == self.last_id:
                assert "result" in reply, reply
                return reply["result"]

    def run(self, script):
        reply = self.call("Runtime.evaluate", expression=script, awaitPromise=True, returnByValue=True)
        assert "exceptionDetails" not in reply, reply
        return reply["result"].get("value")

    def settle(self):
        """Returns once the sheet is there and all that's due has been painted."""
        self.run("""(async () => {
            do await new Promise(requestAnimationFrame); while (!document.querySelector("#sheet"));
            for (let i = 0; i < 3; i++) await new Promise(requestAnimationFrame);
        })()""")

    def visit(self, egg=""):
        self.call("Page.navigate", url="about:blank")
        self.call("Page.navigate", url=self.address + (egg and "#" + egg))
        self.settle()

    def resize(self, width, height, density, is_phone=False):
        size = {"width": width, "height": height, "deviceScaleFactor": density}
        self.call("Emulation.setDeviceMetricsOverride", mobile=is_phone, **size)
        self.call("Emulation.setTouchEmulationEnabled", enabled=is_phone)

    def text(self, selector):
        return self.run(f"document.querySelector('{selector}').textContent")

    def click(self, label):
        self.run(f"[...document.querySelectorAll('button')].find(it => it.textContent == '{label}').click()")
        self.settle()

    def saved_strokes(self):
        drawing = json.loads(self.run("localStorage.getItem('drawing')"))
        return [[(point["x"], point["y"]) for point in stroke["points"]] for stroke in drawing["strokes"]]


@contextlib.contextmanager
def open_tab():
    """A tab of a new browser, with the site served on the loopback address."""
    handler = functools.partial(QuietHandler, directory=os.environ["SITE"])
    server = http.server.ThreadingHTTPServer(("127.0.0.1", 0), handler)
    threading.Thread(target=server.serve_forever, daemon=True).start()
    program = os.environ.get("CHROME_PATH") or shutil.which("chromium") or exit("Chromium is needed")
    with tempfile.TemporaryDirectory(ignore_cleanup_errors=True) as profile:
        flags = ["--headless", "--remote-debugging-pipe", f"--user-data-dir={profile}"]
        if os.getuid() == 0:
            flags.append("--no-sandbox")  # Chromium won't start as root otherwise.

        # It takes commands on descriptor 3, and replies on 4.
        browser = subprocess.Popen(
            ["sh", "-c", 'exec "$@" 3<&0 4>&1 </dev/null >/dev/null 2>&1', "sh", program, *flags],
            stdin=subprocess.PIPE,
            stdout=subprocess.PIPE,
            start_new_session=True,
        )
        try:
            tab = Tab(browser.stdin, browser.stdout.fileno(), f"http://127.0.0.1:{server.server_port}/")
            yield tab
            assert not tab.errors, tab.errors
        finally:
            os.killpg(browser.pid, signal.SIGKILL)
            browser.wait()
            server.shutdown()
