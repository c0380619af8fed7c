#!/usr/bin/env python3
"""Hears the built page: its drums strike on the beats, and never reach full scale.

A page test can't get at the sound, so this renders it with support/offline_audio.js.
"""
import sys

sys.dont_write_bytecode = True
from support.beats import COUNT_IN
from support.built_page import browser
from support.player import Player

BEATS = [0, 592, 1168, 1729, 2276, 2809]
LENGTH = 3000

# One late step puts off the silence, whose sound would pass for a strike on beat 3.
TAP = 1168 + 100


def listen(chromium, site, latency):
    """The peak of each millisecond, from the start of the count-in."""
    player = Player(chromium, site, "offline_audio.js")
    player.run(f"plugInLoudspeaker({COUNT_IN + LENGTH}, {latency})")
    player.run("clock.runUntil(performance.now() + 1000)")
    player.start("Climb endlessly")
    player.play([TAP], until=LENGTH)
    peaks = player.run(f"peaksHeard({player.first_beat - COUNT_IN}, {player.first_beat + LENGTH})")
    player.close()
    return peaks


def strike_near(peaks, beat):
    """When the loudest sound around a beat begins, or None if it isn't a strike.

    The faster layers strike between the beats too, but more softly, so they can't pass for it.
    """
    around = range(COUNT_IN + beat - 180, COUNT_IN + beat + 180)
    loudest = max(peaks[at] for at in around)
    begins = next(at for at in around if peaks[at] >= loudest / 2)
    is_sudden = max(peaks[begins - 30:begins - 10]) < loudest / 4
    return begins - COUNT_IN if loudest > 0.1 and is_sudden else None


def faults(peaks):
    if max(peaks) >= 1:
        yield f"the sound reaches {max(peaks):.2f} of full scale"

    for beat in BEATS:
        strike = strike_near(peaks, beat)
        if strike is None:
            yield f"nothing strikes near {beat}"
        elif abs(strike - beat) > 20:
            yield f"the strike for {beat} begins at {strike}"


def main():
    found = []
    with browser(seconds=240) as (chromium, site):
        for latency in [0, 150]:
            peaks = listen(chromium, site, latency)
            found += [f"With {latency} ms of latency, {fault}." for fault in faults(peaks)]

    if found:
        sys.exit("\n".join(found))


main()
