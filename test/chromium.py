"""Serves the built site on the loopback address, and drives Chromium through it.

The scripts beside this are for what a page test can't see: real time, a real quota, and the calls
that are made on a canvas.
"""
import contextlib
import functools
import http.server
import json
import os
import pathlib
import shutil
import signal
import subprocess
import sys
import tempfile
import threading
import time

from voyages import shelf_text

HERE = pathlib.Path(__file__).parent

DAMAGE_NOTICE = "A saved chart couldn't be read"
FAILURE_NOTICE = "Your changes couldn't be saved on this device."


def wait_until(condition):
    while not condition():
        time.sleep(0.02)


class Tab:
    def __init__(self, browser, address):
        self.browser, self.address = browser, address
        self.sent, self.unread, self.session = 0, b"", {}
        target = self.send("Target.createTarget", url="about:blank")
        self.session = self.send("Target.attachToTarget", flatten=True, **target)
        self.send("Page.enable")
        self.send("Page.setDownloadBehavior", behavior="deny")
        self.resize(1280, 800)
        still = {"name": "prefers-reduced-motion", "value": "reduce"}
        self.send("Emulation.setEmulatedMedia", features=[still])

    def send(self, method, **params):
        self.sent += 1
        request = {"id": self.sent, "method": method, "params": params, **self.session}
        self.browser.stdin.write(json.dumps(request).encode() + b"\0")
        self.browser.stdin.flush()
        while True:
            while b"\0" not in self.unread:
                more = self.browser.stdout.read1()
                assert more, "Chromium has gone"
                self.unread += more
            text, self.unread = self.unread.split(b"\0", 1)
            reply = json.loads(text)
            if reply.get("id") == self.sent:
                assert "error" not in reply, reply
                return reply["result"]

    def run(self, script):
        reply = self.send("Runtime.evaluate", expression=script, awaitPromise=True, returnByValue=True)
        assert "exceptionDetails" not in reply, reply
        return reply["result"].get("value")

    def wait_for(self, script):
        wait_until(lambda: self.run(f"Boolean({script})"))

    def draw(self):
        """Waits until the page has painted what has been done so far."""
        for _ in range(3):
            self.run("new Promise(requestAnimationFrame)")

    def resize(self, width, height):
        self.send("Emulation.setDeviceMetricsOverride",
                  width=width, height=height, deviceScaleFactor=1, mobile=False)

    def before_each_page(self, script):
        self.send("Page.addScriptToEvaluateOnNewDocument", source=script.read_text())

    def open(self, journals):
        """Opens delta no. 1, with just these voyages saved."""
        self.store(shelf_text(journals))
        self.visit(1)

    def store(self, text):
        """Leaves the page, and puts just this text in the storage."""
        self.send("Page.navigate", url=f"{self.address}/missing")
        self.wait_for("location.pathname == '/missing'")

        # Stet's own key stays, or it would take some of the room that a script leaves.
        self.run(f"""for (const key of Object.keys(localStorage)) {{
                if (!key.startsWith('stet:')) localStorage.removeItem(key)
            }}
            localStorage.voyages = {json.dumps(text)}; 0""")

    def fill_storage(self, room=0):
        """Leaves room for just so many more characters."""
        self.run(f"""localStorage.filler = 'x'.repeat({room})
            for (let size = 1 << 22; size >= 1; size >>= 1) {{
                try {{ localStorage.filler += 'x'.repeat(size) }} catch {{}}
            }}
            localStorage.filler = localStorage.filler.slice({room}); 0""")

    def visit(self, number):
        self.run("window.is_left = true")
        self.send("Page.navigate", url=f"{self.address}/?delta={number}")
        self.wait_for("!window.is_left && document.querySelector('.chart canvas')")
        self.draw()

    def click(self, label):
        """Clicks the button whose label starts with this."""
        self.run(f"""[...document.querySelectorAll('button')]
            .find(button => (button.ariaLabel ?? button.textContent).startsWith({json.dumps(label)}))
            .click()""")
        self.draw()

    def tear_up(self):
        """Starts delta no. 1 again."""
        for button in ["Another delta", "Start no. 1 again", "Tear it up"]:
            self.click(button)

    def text(self, selector):
        return self.run(f"document.querySelector({json.dumps(selector)}).innerText")

    def shows(self, notice):
        return notice in self.text("body")

    def stored_text(self):
        return self.run("localStorage.voyages")

    def stored_journals(self):
        return json.loads(self.stored_text())["journals"]

    def unread_text(self):
        return self.run("localStorage['voyages.unread'] ?? ''")


class QuietHandler(http.server.SimpleHTTPRequestHandler):
    def log_message(self, *_):
        pass


def give_up(*_):
    raise TimeoutError("the script has run for five minutes")


@contextlib.contextmanager
def open_tab():
    program = os.getenv("CHROME") or os.getenv("CHROME_PATH") or shutil.which("chromium")
    if not program:
        pathlib.Path(os.environ["SKIP_FILE"]).write_text("Chromium wasn't found.")
        sys.exit()

    signal.signal(signal.SIGALRM, give_up)
    signal.alarm(300)
    handler = functools.partial(QuietHandler, directory=os.environ["SITE"])
    server = http.server.ThreadingHTTPServer(("127.0.0.1", 0), handler)
    threading.Thread(target=server.serve_forever, daemon=True).start()
    with tempfile.TemporaryDirectory(ignore_cleanup_errors=True) as profile:
        # Chromium takes requests on descriptor 3, and answers on 4. As root, it has no sandbox.
        command = ["sh", "-c", 'exec "$@" 3<&0 4>&1 >/dev/null 2>&1', "sh", program, "--headless",
                   "--disable-gpu", "--disable-background-networking", "--disable-dev-shm-usage",
                   "--remote-debugging-pipe", f"--user-data-dir={profile}"]
        command += ["--no-sandbox"] if os.getuid() == 0 else []
        browser = subprocess.Popen(command, stdin=subprocess.PIPE, stdout=subprocess.PIPE)
        try:
            yield Tab(browser, f"http://127.0.0.1:{server.server_port}")
        finally:
            browser.terminate()
            browser.wait()
