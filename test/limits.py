#!/usr/bin/env python3
"""Takes the built page to its limits: the longest link, a full storage, and a refused clipboard.

The links are written here, from the format's description, by code that shares none of the page's.
"""
import base64
import math
import sys
import zlib

sys.dont_write_bytecode = True
from support.built_page import browser
from support.climbing import Page, expect

MOST_MOVES = 100_000
ENDLESS, TAP, STOP = 1, 0, 3


def clean_taps():
    """The beats of a climber who drops to every second beat whenever the pace passes 600."""
    beat, stride = 0, 1
    while True:
        doublings = math.log2(1 + beat * math.log(2) / 25)
        yield round(15_000 * doublings)
        if 100 * 2 ** doublings / stride > 600:
            stride *= 2
        beat += stride


def first(count):
    return [due for _, due in zip(range(count), clean_taps())]


def packed(taps):
    data, before = bytearray([ENDLESS]), 0
    for kind, due in [(TAP, tap) for tap in taps] + [(STOP, taps[-1])]:
        number, before = 2 * (4 * (due - before) + kind), due
        while number > 127:
            data.append(number & 127 | 128)
            number >>= 7
        data.append(number)

    data += zlib.crc32(data).to_bytes(4, "little")
    return base64.urlsafe_b64encode(data).decode().rstrip("=")


def the_longest_link_opens_and_can_be_raced(chromium, site):
    taps = first(MOST_MOVES - 1)
    page = Page(chromium, f"{site}#{packed(taps)}")
    expect(page.read("dd")[:2], ["99,999", "99,999"])
    expect(page.link(), f"{site}#{packed(taps)}")
    page.click("Race it")
    page.run(f"press(' ', {taps[:6]})")
    expect(page.read(".score, .lead b"), ["62", "Level"])

    page.run(f"location.hash = '{packed(first(MOST_MOVES))}'")
    expect(page.read("[role=alert]"), ["That link is damaged."])
    expect(page.read(".best button"), ["Best: 62"])


def a_best_outlasts_a_full_storage(chromium, site):
    page = Page(chromium, site)
    page.run("fillStorage()")
    page.click("Climb endlessly")
    page.step_off_after(first(41))
    expect(page.read(".record, .unkept"),
           ["A new best", "This climb couldn't be stored, so your best has no climb to race."])
    expect(page.link(), f"{site}#{packed(first(41))}")

    page = Page(chromium, site)
    expect(page.read(".best, .best button"), ["", "Best: 1,015"])
    page.run("localStorage.removeItem('filler')")


def an_hour_is_kept_and_shared(chromium, site):
    taps = [due for due in first(30_000) if due <= 3_600_500]
    page = Page(chromium, site)
    page.click("Climb endlessly")
    page.step_off_after(taps)
    figures = page.read(".kicker, .total b, dd")
    expect(figures[0], "Endless · 60:00")

    page = Page(chromium, site)
    page.click(f"Best: {figures[1]}")
    expect(page.read(".kicker, .total b, dd"), figures)
    expect(page.link(), f"{site}#{packed(taps)}")
    page.click("Watch it")
    page.run("waitUntil(3_601_000)")
    expect(page.read(".score"), [figures[1]])


def main():
    # Each starts with the best that the one before it left.
    with browser(seconds=400) as (chromium, site):
        the_longest_link_opens_and_can_be_raced(chromium, site)
        a_best_outlasts_a_full_storage(chromium, site)
        an_hour_is_kept_and_shared(chromium, site)


main()
