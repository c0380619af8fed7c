#!/usr/bin/env python3
"""Taps the built page on the real clock, with Chromium's own input, and counts its drums' strikes.

It needs a machine with nothing else to do:

    stet build && SITE=site/tmp/site slow/tapping.py
"""
import pathlib
import sys
import time

sys.dont_write_bytecode = True
sys.path.insert(0, str(pathlib.Path(__file__).parent.parent / "test"))
from support.beats import COUNT_IN, time_of
from support.built_page import browser
from support.strikes import faults

PLACE = {"x": 195, "y": 500}

# The command for each way to tap, and what it's given to press and to let go.
FINGER = ("Input.dispatchTouchEvent",
          {"type": "touchStart", "touchPoints": [PLACE]}, {"type": "touchEnd", "touchPoints": []})
MOUSE = ("Input.dispatchMouseEvent",
         {"type": "mousePressed", "button": "left", "clickCount": 1, **PLACE},
         {"type": "mouseReleased", "button": "left", "clickCount": 1, **PLACE})
KEY = ("Input.dispatchKeyEvent", {"type": "keyDown", "key": "j"}, {"type": "keyUp", "key": "j"})

# How the player taps, for how many milliseconds and on which beats, how many times the processor is
# slowed, and the score.
CLIMBS = {
    "touches of 100 ms": (FINGER, 100, range(131), 1, "14,514"),
    "touches on a slow phone": (FINGER, 90, range(91), 2, "6,479"),
    "touches of 200 ms": (FINGER, 200, range(61), 1, "2,454"),
    "a finger that stays down": (FINGER, 5000, range(1), 1, "10"),
    "the mouse": (MOUSE, 100, range(131), 1, "14,514"),
    "a key": (KEY, 100, range(131), 1, "14,514"),
}


def climb(chromium, site, tapper, length, beats, slowing, score):
    tab = chromium.open(site, "controls.js", "strikes.js")
    chromium.call(tab, "Emulation.setDeviceMetricsOverride",
                  width=390, height=844, deviceScaleFactor=1, mobile=True)
    chromium.call(tab, "Emulation.setTouchEmulationEnabled", enabled=True)
    chromium.call(tab, "Emulation.setCPUThrottlingRate", rate=slowing)
    time.sleep(1)
    origin = chromium.evaluate(tab, "performance.timeOrigin")
    first_beat = chromium.evaluate(tab, "click('Climb endlessly')") + COUNT_IN

    # A finger doesn't wait for the page to answer.
    command, press, release = tapper
    for beat in beats:
        for params, due in [(press, time_of(beat)), (release, time_of(beat) + length)]:
            moment = (origin + first_beat + due) / 1000
            time.sleep(max(moment - time.time(), 0))
            chromium.send(tab, command, timestamp=moment, **params)

    time.sleep(0.1)
    shown, notes = chromium.evaluate(tab, "[document.querySelector('.score').textContent, notes]")
    chromium.close_tab(tab)
    yield from faults(notes, first_beat, time_of(beats[-1]) + length)
    if shown != score:
        yield f"it scores {shown}"


def main():
    found = []
    for name, how in CLIMBS.items():
        with browser(seconds=120) as (chromium, site):
            found += [f"With {name}, {fault}." for fault in climb(chromium, site, *how)]

    if found:
        sys.exit("\n".join(found))


main()
