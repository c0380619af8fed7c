"""Serves the built site, and drives it in Chromium."""
import contextlib
import functools
import http.server
import json
import os
import pathlib
import shutil
import signal
import subprocess
import sys
import tempfile
import threading


class QuietFiles(http.server.SimpleHTTPRequestHandler):
    def log_message(self, *_):
        pass


class Chromium:
    """Talks to Chromium over its debugging pipes, which it expects as files 3 and 4."""

    def __init__(self, profile):
        program = (os.environ.get("CHROME") or os.environ.get("CHROME_PATH")
                   or shutil.which("chromium") or shutil.which("google-chrome"))
        if not program:
            sys.exit("This needs Chromium on the PATH, or in CHROME_PATH.")

        flags = ["--headless", "--remote-debugging-pipe", f"--user-data-dir={profile}",
                 "--disable-background-networking"]
        if os.geteuid() == 0:
            flags.append("--no-sandbox")  # Chromium can't make its sandbox as root.

        self.process = subprocess.Popen(
            ["sh", "-c", 'exec "$@" 3<&0 4>&1 </dev/null >/dev/null 2>&1', "sh", program, *flags],
            stdin=subprocess.PIPE, stdout=subprocess.PIPE, start_new_session=True,
            env={**os.environ, "TMPDIR": profile})
        self.last_id = 0

    def next_byte(self):
        return self.process.stdout.read(1) or sys.exit("Chromium quit.")

    def receive(self, is_wanted):
        while True:
            message = json.loads(b"".join(iter(self.next_byte, b"\0")))
            if is_wanted(message):
                return message

    def send(self, session, method, **params):
        """Doesn't wait for the reply."""
        self.last_id += 1
        request = {"id": self.last_id, "method": method, "params": params}
        if session:
            request["sessionId"] = session
        self.process.stdin.write(json.dumps(request).encode() + b"\0")
        self.process.stdin.flush()

    def call(self, session, method, **params):
        self.send(session, method, **params)
        reply = self.receive(lambda message: message.get("id") == self.last_id)
        if "error" in reply or "exceptionDetails" in reply["result"]:
            sys.exit(f"{method} failed: {reply}")
        return reply["result"]

    def open(self, address, *scripts):
        """Loads a page in a new tab, running this folder's files `scripts` before its own."""
        target = self.call(None, "Target.createTarget", url="about:blank")
        tab = self.call(None, "Target.attachToTarget", flatten=True, **target)["sessionId"]
        source = "".join((pathlib.Path(__file__).parent / name).read_text() for name in scripts)
        self.call(tab, "Page.enable")
        self.call(tab, "Page.addScriptToEvaluateOnNewDocument", source=source)
        self.call(tab, "Page.navigate", url=address)
        self.receive(lambda message: message.get("method") == "Page.loadEventFired")
        return tab

    def evaluate(self, tab, expression):
        return self.call(tab, "Runtime.evaluate", awaitPromise=True, returnByValue=True,
                         userGesture=True, expression=expression)["result"].get("value")

    def close_tab(self, tab):
        self.call(tab, "Page.close")

    def close(self):
        # Its helpers would go on writing to the profile for a moment.
        os.killpg(self.process.pid, signal.SIGKILL)
        self.process.wait()


@contextlib.contextmanager
def browser(seconds):
    """Gives a fresh Chromium and the site's address, for so many seconds at most."""
    signal.signal(signal.SIGALRM, lambda *_: sys.exit("Chromium took too long."))
    signal.alarm(seconds)
    files = functools.partial(QuietFiles, directory=os.environ["SITE"])
    server = http.server.ThreadingHTTPServer(("127.0.0.1", 0), files)
    threading.Thread(target=server.serve_forever, daemon=True).start()
    with tempfile.TemporaryDirectory(ignore_cleanup_errors=True) as profile:
        chromium = Chromium(profile)
        try:
            yield chromium, f"http://127.0.0.1:{server.server_port}/"
        finally:
            chromium.close()
