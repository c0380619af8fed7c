#!/usr/bin/env python3
"""Checks that a verdict's words have the lead's colors. A page test can't read a text's color."""
import math
import sys

sys.dont_write_bytecode = True
from support.built_page import browser
from support.climbing import Page, expect

CLIMB_A = [*range(71), *range(72, 121, 2)]


def times_of(beats):
    return [round(15_000 * math.log2(1 + beat * math.log(2) / 25)) for beat in beats]


def words_and_color(page, selector):
    return page.read(selector)[0], page.run(
        f"getComputedStyle(document.querySelector({selector!r})).color")


def race(page, beats):
    """Gives the last lead and the verdict, each with its color."""
    taps = times_of(beats)
    page.click("Climb again")
    page.run(f"press(' ', {taps})")
    lead = words_and_color(page, ".lead b")
    page.run(f"press('Escape', [{taps[-1]}]); read('dialog')")
    page.click("End the climb")
    return lead, words_and_color(page, ".verdict")


def main():
    with browser(seconds=120) as (chromium, site):
        page = Page(chromium, site)
        page.click("Climb endlessly")
        page.step_off_after(times_of(CLIMB_A))

        (lead, behind), verdict = race(page, [*range(30), *range(31, 41)])
        expect((lead, verdict), ("−233", ("Lost by 4,994", behind)))
        (lead, level), verdict = race(page, range(6))
        expect((lead, verdict), ("Level", ("Lost by 5,714", behind)))
        expect(race(page, CLIMB_A)[1], ("A tie", level))
        (lead, ahead), verdict = race(page, [*range(91), *range(93, 121, 3)])
        expect((lead, verdict), ("+1,578", ("Won by 1,578", ahead)))
        expect(len({ahead, behind, level}), 3)


main()
