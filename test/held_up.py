#!/usr/bin/env python3
"""Checks that every drum strikes once and on time, however long a browser holds up the page's
timers or its frames, and that no strike is handed over so early that it would outlast a pause.

A touch holds up the timers, and a slow screen the frames. slow/tapping.py has the real thing.
"""
import random
import sys

sys.dont_write_bytecode = True
from support.built_page import browser
from support.strikes import faults, time_of

LAST_BEAT = 90
LENGTH = time_of(LAST_BEAT)

# What has been handed over still sounds after a pause, muting, a shift or the end.
MOST_AHEAD = 130


def hold_ups(dice):
    """Timers or frames are held up nearly all the time, but never both at once."""
    time = -2700
    while time < LENGTH:
        length = dice.randrange(dice.choice([150, 700, 3000]))
        yield [dice.choice(["timers", "frames"]), time, time + length]
        time += length + dice.randrange(50, 150)


def main():
    found = []
    taps = [time_of(beat) for beat in range(LAST_BEAT + 1)]
    with browser(seconds=400) as (chromium, site):
        for seed, latency in enumerate([0, 150]):
            held = list(hold_ups(random.Random(seed)))
            tab = chromium.open(site, "recorder.js", "strikes.js")
            first_beat = chromium.evaluate(tab, f"playHeldUp({LENGTH}, {latency}, {taps}, {held})")
            notes = chromium.evaluate(tab, "notes")
            chromium.close_tab(tab)

            wrong = list(faults(notes, first_beat, LENGTH))
            if (ahead := round(max(note["ahead"] for note in notes))) > MOST_AHEAD:
                wrong.append(f"a note is handed over {ahead} ms ahead")
            found += [f"With {latency} ms of latency, {fault}." for fault in wrong]

    if found:
        sys.exit("\n".join(found))


main()
