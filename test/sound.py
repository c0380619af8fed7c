#!/usr/bin/env python3
"""Hears the built page: its drums strike on the beats, and never reach full scale.

A page test can't get at the sound, so this opens the site in Chromium with sound/recorder.js.
"""
import functools
import http.server
import json
import os
import pathlib
import shutil
import signal
import subprocess
import sys
import tempfile
import threading

BEATS = [0, 592, 1168, 1729, 2276, 2809]
LENGTH = 3000
COUNT_IN = 2700

# One late step puts off the silence, whose sound would pass for a strike on beat 3.
TAP = 1168 + 100


class QuietFiles(http.server.SimpleHTTPRequestHandler):
    def log_message(self, *_):
        pass


class Chromium:
    """Talks to Chromium over its debugging pipes, which it expects as files 3 and 4."""

    def __init__(self, profile):
        program = (os.environ.get("CHROME") or os.environ.get("CHROME_PATH")
                   or shutil.which("chromium") or shutil.which("google-chrome"))
        if not program:
            sys.exit("This needs Chromium on the PATH, or in CHROME_PATH.")

        flags = ["--headless", "--remote-debugging-pipe", f"--user-data-dir={profile}",
                 "--disable-background-networking"]
        if os.geteuid() == 0:
            flags.append("--no-sandbox")  # Chromium can't make its sandbox as root.

        self.process = subprocess.Popen(
            ["sh", "-c", 'exec "$@" 3<&0 4>&1 </dev/null >/dev/null 2>&1', "sh", program, *flags],
            stdin=subprocess.PIPE, stdout=subprocess.PIPE, start_new_session=True,
            env={**os.environ, "TMPDIR": profile})

    def next_byte(self):
        return self.process.stdout.read(1) or sys.exit("Chromium quit.")

    def receive(self, is_wanted):
        while True:
            message = json.loads(b"".join(iter(self.next_byte, b"\0")))
            if is_wanted(message):
                return message

    def call(self, session, method, **params):
        request = {"id": 1, "method": method, "params": params}
        if session:
            request["sessionId"] = session
        self.process.stdin.write(json.dumps(request).encode() + b"\0")
        self.process.stdin.flush()
        reply = self.receive(lambda message: "id" in message)
        if "error" in reply or "exceptionDetails" in reply["result"]:
            sys.exit(f"{method} failed: {reply}")
        return reply["result"]

    def record(self, address, latency):
        target = self.call(None, "Target.createTarget", url="about:blank")
        tab = self.call(None, "Target.attachToTarget", flatten=True, **target)["sessionId"]
        recorder = (pathlib.Path(__file__).parent / "sound" / "recorder.js").read_text()
        self.call(tab, "Page.enable")
        self.call(tab, "Page.addScriptToEvaluateOnNewDocument", source=recorder)
        self.call(tab, "Page.navigate", url=address)
        self.receive(lambda message: message.get("method") == "Page.loadEventFired")
        peaks = self.call(tab, "Runtime.evaluate", awaitPromise=True, returnByValue=True,
                          expression=f"recordClimb({LENGTH}, {latency}, {TAP})")["result"]["value"]
        self.call(None, "Target.closeTarget", **target)
        return peaks

    def close(self):
        # Its helpers would go on writing to the profile for a moment.
        os.killpg(self.process.pid, signal.SIGKILL)
        self.process.wait()


def strike_near(peaks, beat):
    """When the loudest sound around a beat begins, or None if it isn't a strike.

    The faster layers strike between the beats too, but more softly, so they can't pass for it.
    """
    around = range(COUNT_IN + beat - 180, COUNT_IN + beat + 180)
    loudest = max(peaks[at] for at in around)
    begins = next(at for at in around if peaks[at] >= loudest / 2)
    is_sudden = max(peaks[begins - 30:begins - 10]) < loudest / 4
    return begins - COUNT_IN if loudest > 0.1 and is_sudden else None


def faults(peaks):
    if max(peaks) >= 1:
        yield f"the sound reaches {max(peaks):.2f} of full scale"

    for beat in BEATS:
        strike = strike_near(peaks, beat)
        if strike is None:
            yield f"nothing strikes near {beat}"
        elif abs(strike - beat) > 20:
            yield f"the strike for {beat} begins at {strike}"


def main():
    signal.signal(signal.SIGALRM, lambda *_: sys.exit("Chromium took too long."))
    signal.alarm(240)
    files = functools.partial(QuietFiles, directory=os.environ["SITE"])
    server = http.server.ThreadingHTTPServer(("127.0.0.1", 0), files)
    threading.Thread(target=server.serve_forever, daemon=True).start()
    found = []
    with tempfile.TemporaryDirectory(ignore_cleanup_errors=True) as profile:
        chromium = Chromium(profile)
        try:
            for latency in [0, 150]:
                peaks = chromium.record(f"http://127.0.0.1:{server.server_port}/", latency)
                found += [f"With {latency} ms of latency, {fault}." for fault in faults(peaks)]
        finally:
            chromium.close()

    if found:
        sys.exit("\n".join(found))


main()
