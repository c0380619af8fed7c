#!/usr/bin/env python3
"""Checks that a verdict's words have the lead's colors. A page test can't read a text's color."""
import sys

sys.dont_write_bytecode = True
from support.beats import times_of
from support.built_page import browser
from support.player import Player, expect

CLIMB_A = [*range(71), *range(72, 121, 2)]


def words_and_color(player, selector):
    return player.read(selector)[0], player.run(
        f"getComputedStyle(document.querySelector({selector!r})).color")


def race(player, beats):
    """Gives the last lead and the verdict, each with its color."""
    player.start("Climb again")
    player.rush(times_of(beats))
    lead = words_and_color(player, ".lead b")
    player.step_off()
    return lead, words_and_color(player, ".verdict")


def main():
    with browser(seconds=120) as (chromium, site):
        player = Player(chromium, site, "refusals.js")
        player.start("Climb endlessly")
        player.rush(times_of(CLIMB_A))
        player.step_off()

        (lead, behind), verdict = race(player, [*range(30), *range(31, 41)])
        expect((lead, verdict), ("−233", ("Lost by 4,994", behind)))
        (lead, level), verdict = race(player, range(6))
        expect((lead, verdict), ("Level", ("Lost by 5,714", behind)))
        expect(race(player, CLIMB_A)[1], ("A tie", level))
        (lead, ahead), verdict = race(player, [*range(91), *range(93, 121, 3)])
        expect((lead, verdict), ("+1,578", ("Won by 1,578", ahead)))
        expect(len({ahead, behind, level}), 3)


main()
