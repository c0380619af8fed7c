#!/usr/bin/env python3
"""Checks that every drum strikes once and on time, however long a browser holds up the page's
timers or its frames, and that no strike is handed over so early that it would outlast a pause.

A touch holds up the timers, and a slow screen the frames. slow/tapping.py has the real thing.
"""
import random
import sys

sys.dont_write_bytecode = True
from support.beats import COUNT_IN, time_of, times_of
from support.built_page import browser
from support.player import Player
from support.strikes import faults

LAST_BEAT = 90
LENGTH = time_of(LAST_BEAT)

# What has been handed over still sounds after a pause, muting, a shift or the end.
MOST_AHEAD = 130


def hold_ups(dice, first_beat):
    """Timers or frames are held up nearly all the time, but never both at once."""
    time = first_beat - COUNT_IN
    while time < first_beat + LENGTH:
        length = dice.randrange(dice.choice([150, 700, 3000]))
        yield [dice.choice(["timers", "frames"]), time, time + length]
        time += length + dice.randrange(50, 150)


def climb(chromium, site, latency, dice):
    """Gives the notes that the page started, and the browser's time of the first beat."""
    player = Player(chromium, site, "offline_audio.js", "hold_ups.js", "strikes.js")

    # The page has 20 frames a second, when they aren't held up.
    player.run(f"plugInLoudspeaker({COUNT_IN + LENGTH}, {latency}); clock.frameTime = 50")
    player.run("clock.runUntil(performance.now() + 1000)")
    first_beat = player.run("performance.now()") + COUNT_IN
    player.run(f"holdUp({list(hold_ups(dice, first_beat))})")
    player.start("Climb endlessly")
    player.play(times_of(range(LAST_BEAT + 1)), until=LENGTH)
    notes = player.run("notes")
    player.close()
    return notes, first_beat


def main():
    found = []
    with browser(seconds=400) as (chromium, site):
        for seed, latency in enumerate([0, 150]):
            notes, first_beat = climb(chromium, site, latency, random.Random(seed))
            wrong = list(faults(notes, first_beat, LENGTH))
            if (ahead := round(max(note["ahead"] for note in notes))) > MOST_AHEAD:
                wrong.append(f"a note is handed over {ahead} ms ahead")
            found += [f"With {latency} ms of latency, {fault}." for fault in wrong]

    if found:
        sys.exit("\n".join(found))


main()
