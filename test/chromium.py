"""Drives the built site in Chromium, for the scripts beside this file."""
import contextlib
import functools
import http.server
import json
import os
import shutil
import signal
import subprocess
import sys
import tempfile
import threading
import time

# Each frame is given the time in `clock`, so a play moves only when a script says, on any machine.
HELD_CLOCK = """
  window.clock = 0;
  const requestFrame = window.requestAnimationFrame.bind(window);
  window.requestAnimationFrame = callback => requestFrame(() => callback(window.clock));
  window.nextFrame = () => new Promise(done => requestFrame(() => setTimeout(done)));
"""


def expect_equal(found, wanted):
    assert found == wanted, f"found {found}, but wanted {wanted}"


class Tab:
    def __init__(self, commands, replies):
        self.commands, self.replies = commands, replies
        self.sent, self.unread, self.session = 0, b"", None
        target = self.call("Target.createTarget", url="about:blank")["targetId"]
        self.session = self.call("Target.attachToTarget", targetId=target, flatten=True)["sessionId"]

    def call(self, method, **params):
        self.sent += 1
        message = {"id": self.sent, "method": method, "params": params}
        if self.session:
            message["sessionId"] = self.session
        self.commands.write(json.dumps(message).encode() + b"\0")
        self.commands.flush()
        while True:
            while b"\0" not in self.unread:
                more = self.replies.read1()
                assert more, "Chromium has stopped"
                self.unread += more
            text, self.unread = self.unread.split(b"\0", 1)
            reply = json.loads(text)
            if reply.get("id") == self.sent:
                assert "error" not in reply, reply
                return reply["result"]

    def evaluate(self, code):
        reply = self.call("Runtime.evaluate", expression=code, awaitPromise=True, returnByValue=True)
        assert "exceptionDetails" not in reply, reply
        return reply["result"].get("value")

    def wait_until(self, code):
        deadline = time.monotonic() + 30
        while not self.evaluate(f"Boolean({code})"):
            assert time.monotonic() < deadline, f"this never became true: {code}"
            time.sleep(0.05)

    def click(self, selector):
        self.evaluate(f"document.querySelector({json.dumps(selector)}).click()")
        self.run_for(0)

    def key_down(self, key, code):
        self.call("Input.dispatchKeyEvent", type="keyDown", key=key, code=code)

    def key_up(self, key, code):
        self.call("Input.dispatchKeyEvent", type="keyUp", key=key, code=code)

    def run_for(self, milliseconds):
        """Moves the clock on by a tenth of a second a frame, which is the most that a play takes."""
        self.evaluate(f"""(async () => {{
          await nextFrame();
          for (let left = {milliseconds}; left > 0; left -= 100) {{
            clock += Math.min(left, 100);
            await nextFrame();
          }}
          await nextFrame();
        }})()""")


class Files(http.server.SimpleHTTPRequestHandler):
    def log_message(self, *_):
        pass


@contextlib.contextmanager
def open_page(before_loading=""):
    """Opens the site that's in SITE, with Schools 1 ready to start."""
    signal.signal(signal.SIGALRM, lambda *_: sys.exit("the script ran out of time"))
    signal.alarm(240)
    files = functools.partial(Files, directory=os.environ["SITE"])
    server = http.server.ThreadingHTTPServer(("127.0.0.1", 0), files)
    threading.Thread(target=server.serve_forever, daemon=True).start()

    names = ["chromium", "chromium-browser", "google-chrome", "chrome-headless-shell"]
    found = [os.environ.get("CHROME"), os.environ.get("CHROME_PATH"), *map(shutil.which, names)]
    program = next(filter(None, found), None) or sys.exit("Chromium isn't on PATH or in CHROME_PATH")
    with tempfile.TemporaryDirectory(ignore_cleanup_errors=True) as profile:
        flags = ["--headless", "--remote-debugging-pipe", "--disable-background-networking"]
        flags += [f"--user-data-dir={profile}", "--window-size=1280,800"]
        if os.environ.get("STET_NO_BROWSER_SANDBOX"):
            flags.append("--no-sandbox")

        # Chromium reads its commands from descriptor 3, and replies on 4.
        command = ["sh", "-c", 'exec "$0" "$@" 3<&0 4>&1 >/dev/null 2>&1', program, *flags]
        variables = {**os.environ, "TMPDIR": profile}
        with subprocess.Popen(command, stdin=subprocess.PIPE, stdout=subprocess.PIPE, env=variables) as browser:
            try:
                tab = Tab(browser.stdin, browser.stdout)
                tab.call("Page.enable")
                tab.call("Page.addScriptToEvaluateOnNewDocument", source=HELD_CLOCK + before_loading)
                tab.call("Page.navigate", url=f"http://127.0.0.1:{server.server_port}/")
                tab.wait_until("document.querySelector('button.start')")
                yield tab
            finally:
                browser.terminate()
