"""Opens the built site in Chromium, for the settings that a page test can't change.

Those are the browser's font size, whether it has WebAssembly, and the host's content policy.
"""
import contextlib
import http.server
import json
import os
import subprocess
import tempfile
import threading
import time


@contextlib.contextmanager
def serve():
    """Serves the site on the loopback address. `host.policy` is sent as its content policy."""

    class Handler(http.server.SimpleHTTPRequestHandler):
        def __init__(self, *args):
            super().__init__(*args, directory=os.environ["SITE"])

        def end_headers(self):
            self.send_header("Cache-Control", "no-store")
            if host.policy:
                self.send_header("Content-Security-Policy", host.policy)
            super().end_headers()

        def log_message(self, *args):
            pass

    with http.server.ThreadingHTTPServer(("127.0.0.1", 0), Handler) as host:
        host.policy = None
        host.address = f"http://127.0.0.1:{host.server_port}/"
        threading.Thread(target=host.serve_forever, daemon=True).start()
        yield host
        host.shutdown()


@contextlib.contextmanager
def open_tab(*flags, profile=None):
    """Starts Chromium with one tab. What it saves is kept in the folder `profile`, if there's one."""
    program = os.environ.get("CHROME") or os.environ.get("CHROME_PATH") or "chromium"
    with tempfile.TemporaryDirectory(ignore_cleanup_errors=True) as scratch:
        # Chromium reads commands from file 3, and answers on file 4.
        command = ["sh", "-c", 'exec "$@" 3<&0 4>&1 >/dev/null 2>&1', "sh", program, *flags]
        command += ["--headless", "--no-sandbox", "--remote-debugging-pipe"]
        command += ["--force-prefers-reduced-motion", f"--user-data-dir={profile or scratch}"]
        with subprocess.Popen(command, stdin=subprocess.PIPE, stdout=subprocess.PIPE) as browser:
            tab = Tab(browser)
            try:
                yield tab
            finally:
                tab.session = {}
                tab.send("Browser.close")


class Tab:
    def __init__(self, browser):
        self.browser, self.unread, self.calls, self.session = browser, b"", 0, {}
        target = self.send("Target.createTarget", url="about:blank")
        self.session = self.send("Target.attachToTarget", flatten=True, **target)
        self.send("Page.enable")

    def send(self, method, **params):
        self.calls += 1
        call = {"id": self.calls, "method": method, "params": params, **self.session}
        self.browser.stdin.write(json.dumps(call).encode() + b"\0")
        self.browser.stdin.flush()
        reply = self.wait_for(lambda message: message.get("id") == self.calls)
        assert "result" in reply, reply
        return reply["result"]

    def wait_for(self, is_wanted):
        while True:
            while b"\0" not in self.unread:
                more = self.browser.stdout.read1()
                assert more, "Chromium has quit"
                self.unread += more
            text, self.unread = self.unread.split(b"\0", 1)
            if is_wanted(message := json.loads(text)):
                return message

    def run(self, script):
        reply = self.send("Runtime.evaluate", expression=script, returnByValue=True, awaitPromise=True)
        assert "exceptionDetails" not in reply, reply
        return reply["result"].get("value")

    def wait_until(self, script):
        deadline = time.monotonic() + 30
        while not self.run(f"Boolean({script})"):
            assert time.monotonic() < deadline, f"it never came true that {script}"
            time.sleep(0.02)

    def visit(self, address):
        self.send("Page.navigate", url=address)
        self.wait_for(lambda message: message.get("method") == "Page.loadEventFired")

    def draw(self):
        self.run("new Promise(done => requestAnimationFrame(() => requestAnimationFrame(done)))")

    def resize(self, width, height, font_size=16):
        self.send("Page.setFontSizes", fontSizes={"standard": font_size})
        self.send("Emulation.setDeviceMetricsOverride", width=width, height=height, deviceScaleFactor=1, mobile=False)
        self.wait_until(f"""innerWidth == {width} && innerHeight == {height}
            && getComputedStyle(document.documentElement).fontSize == "{font_size}px" """)
        self.draw()

    def texts(self, selector):
        return self.run(f"[...document.querySelectorAll({json.dumps(selector)})].map(it => it.textContent)")

    def reach(self, selector, where=""):
        """Scrolls to each match, and returns its middle. It fails if one is always covered or cut off."""
        self.wait_until(f"document.querySelector({json.dumps(selector)})")
        points = self.run(f"""[...document.querySelectorAll({json.dumps(selector)})].map(it => {{
            for (let lift = 0; lift < innerHeight / 2; lift += 20) {{
                it.scrollIntoView({{ block: "center" }})
                scrollBy(0, lift)  // A small window's counter can reach its middle.
                const box = it.getBoundingClientRect()
                const [x, y] = [box.x + box.width / 2, box.y + box.height / 2]
                if (scrollX == 0 && it.contains(document.elementFromPoint(x, y))) return {{ x, y }}
            }}
            return it.ariaLabel ?? it.textContent
        }})""")
        hidden = [point for point in points if isinstance(point, str)]
        assert not hidden, f"{hidden} can't be reached {where}"
        return points

    def click(self, selector):
        time.sleep(0.5)  # The page ignores a quick second press in the same place.
        [point] = self.reach(selector)
        for kind in ["mousePressed", "mouseReleased"]:
            self.send("Input.dispatchMouseEvent", type=kind, button="left", clickCount=1, **point)
        self.draw()

    def feed(self, trouble, diner):
        self.click(f'[aria-label="Scrape off {trouble}"]')
        self.click(f'[aria-label="Serve {diner}"]')
        self.click(".comic footer button")
