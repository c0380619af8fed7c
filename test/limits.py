#!/usr/bin/env python3
"""Takes the built page to its limits: the longest link, a full storage, and a refused clipboard.

The links are written here, from the format's description, by code that shares none of the page's.
"""
import base64
import sys
import zlib

sys.dont_write_bytecode = True
from support.beats import opening_pace_at, time_of
from support.built_page import browser
from support.player import Player, expect

MOST_MOVES = 100_000
ENDLESS, TAP, STOP = 1, 0, 3


def clean_taps():
    """The beats of a climber who drops to every second beat whenever the pace passes 600."""
    beat, stride = 0, 1
    while True:
        due = time_of(beat)
        yield due
        if opening_pace_at(due) / stride > 600:
            stride *= 2
        beat += stride


def first(count):
    return [due for _, due in zip(range(count), clean_taps())]


def packed(taps):
    data, before = bytearray([ENDLESS]), 0
    for kind, due in [(TAP, tap) for tap in taps] + [(STOP, taps[-1])]:
        number, before = 2 * (4 * (due - before) + kind), due
        while number > 127:
            data.append(number & 127 | 128)
            number >>= 7
        data.append(number)

    data += zlib.crc32(data).to_bytes(4, "little")
    return base64.urlsafe_b64encode(data).decode().rstrip("=")


def the_longest_link_opens_and_can_be_raced(chromium, site):
    taps = first(MOST_MOVES - 1)
    player = Player(chromium, f"{site}#{packed(taps)}", "refusals.js")
    expect(player.read("dd")[:2], ["99,999", "99,999"])
    expect(player.link(), f"{site}#{packed(taps)}")
    player.start("Race it")
    player.rush(taps[:6])
    expect(player.read(".score, .lead b"), ["62", "Level"])

    player.run(f"location.hash = '{packed(first(MOST_MOVES))}'")
    expect(player.read("[role=alert]"), ["That link is damaged."])
    expect(player.read(".best button"), ["Best: 62"])


def a_best_outlasts_a_full_storage(chromium, site):
    player = Player(chromium, site, "refusals.js")
    player.run("fillStorage()")
    player.start("Climb endlessly")
    player.rush(first(41))
    player.step_off()
    expect(player.read(".record, .unkept"),
           ["A new best", "This climb couldn't be stored, so your best has no climb to race."])
    expect(player.link(), f"{site}#{packed(first(41))}")

    player = Player(chromium, site, "refusals.js")
    expect(player.read(".best, .best button"), ["", "Best: 1,015"])
    player.run("localStorage.removeItem('filler')")


def an_hour_is_kept_and_shared(chromium, site):
    taps = [due for due in first(30_000) if due <= 3_600_500]
    player = Player(chromium, site, "refusals.js")
    player.start("Climb endlessly")
    player.rush(taps)
    player.step_off()
    figures = player.read(".kicker, .total b, dd")
    expect(figures[0], "Endless · 60:00")

    player = Player(chromium, site, "refusals.js")
    player.click(f"Best: {figures[1]}")
    expect(player.read(".kicker, .total b, dd"), figures)
    expect(player.link(), f"{site}#{packed(taps)}")
    player.start("Watch it")
    player.skip_to(3_601_000)
    expect(player.read(".score"), [figures[1]])


def main():
    # Each starts with the best that the one before it left.
    with browser(seconds=400) as (chromium, site):
        the_longest_link_opens_and_can_be_raced(chromium, site)
        a_best_outlasts_a_full_storage(chromium, site)
        an_hour_is_kept_and_shared(chromium, site)


main()
