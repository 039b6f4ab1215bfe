"""Opens the built page in Chromium, for the scripts."""
import contextlib
import functools
import http.server
import json
import os
import shutil
import subprocess
import sys
import tempfile
import threading
import time

PATIENCE_SECONDS = 180


class QuietHandler(http.server.SimpleHTTPRequestHandler):
    def log_message(self, *_):
        pass


class Tab:
    """A Chromium tab, driven through the DevTools protocol on a pair of pipes."""

    def __init__(self, chromium, folder, address):
        flags = ["--headless", "--no-sandbox", "--remote-debugging-pipe", f"--user-data-dir={folder}"]
        self.browser = subprocess.Popen(
            ["sh", "-c", 'exec "$@" 3<&0 4>&1 >/dev/null 2>&1', "sh", chromium, *flags],
            stdin=subprocess.PIPE, stdout=subprocess.PIPE)
        self.unread, self.calls, self.session = b"", 0, {}
        target = self.call("Target.createTarget", url=address)
        self.session = self.call("Target.attachToTarget", flatten=True, **target)

    def call(self, method, **params):
        self.calls += 1
        request = {"id": self.calls, "method": method, "params": params, **self.session}
        self.browser.stdin.write(json.dumps(request).encode() + b"\0")
        self.browser.stdin.flush()
        while True:
            while b"\0" not in self.unread:
                self.unread += self.browser.stdout.read1() or sys.exit("Chromium has gone.")
            message, self.unread = self.unread.split(b"\0", 1)
            reply = json.loads(message)
            if reply.get("id") == self.calls:
                return reply.get("result", {})

    def texts(self, selector):
        script = f"[...document.querySelectorAll({selector!r})].map(it => it.textContent)"
        return self.call("Runtime.evaluate", expression=script, returnByValue=True).get("result", {}).get("value")

    def wait_for(self, selector, texts):
        deadline = time.monotonic() + PATIENCE_SECONDS
        while (shown := self.texts(selector)) != texts:
            if time.monotonic() > deadline or self.texts(".alert.danger"):
                sys.exit(f"{selector} shows {shown}, and not {texts}. {self.texts('.alert.danger')}")
            time.sleep(0.1)

    def click(self, label):
        button = f"[...document.querySelectorAll('button')].find(it => it.textContent == {label!r})"
        self.call("Runtime.evaluate", expression=f"{button}.click()")

    def choose_file(self, path, within="body"):
        field = self.call("Runtime.evaluate", expression=f"document.querySelector('{within} input[type=file]')")
        self.call("DOM.setFileInputFiles", files=[path], objectId=field["result"]["objectId"])

    def close(self):
        self.browser.stdin.close()  # Chromium exits when its pipe closes.
        self.browser.wait(timeout=30)


@contextlib.contextmanager
def built_page():
    """Gives a tab, and a folder for its files. Without Chromium, the script is skipped."""
    chromium = os.environ.get("CHROME_PATH") or shutil.which("chromium") or shutil.which("google-chrome")
    if not chromium:
        with open(os.environ["SKIP_FILE"], "w") as reason:
            reason.write("Chromium isn't installed.")
        sys.exit(0)

    handler = functools.partial(QuietHandler, directory=os.environ["SITE"])
    server = http.server.ThreadingHTTPServer(("127.0.0.1", 0), handler)
    threading.Thread(target=server.serve_forever, daemon=True).start()
    with tempfile.TemporaryDirectory(ignore_cleanup_errors=True) as folder:
        tab = Tab(chromium, folder, f"http://127.0.0.1:{server.server_port}/")
        try:
            yield tab, folder
        finally:
            tab.close()
