"""Plays the built page on the stand-in clock. Times are counted from the climb's first beat."""
import sys

from .beats import COUNT_IN


def expect(found, wanted):
    if found != wanted:
        sys.exit(f"Wanted {str(wanted)[:200]}, but found {str(found)[:200]}.")


class Player:
    def __init__(self, chromium, address, *scripts):
        """`scripts` are this folder's files for whatever else the page needs."""
        self.chromium = chromium
        self.tab = chromium.open(address, "controls.js", "stand_in_clock.js", *scripts)
        self.first_beat = None
        self.read("h1")

    def run(self, expression):
        return self.chromium.evaluate(self.tab, expression)

    def read(self, selector):
        return self.run(f"read({selector!r})")

    def click(self, label):
        return self.run(f"click({label!r})")

    def start(self, label):
        self.first_beat = self.click(label) + COUNT_IN

    def play(self, taps, until):
        """The page gets all its timers and frames."""
        for tap in taps:
            self.run(f"clock.runUntil({self.first_beat + tap}).then(() => press(' '))")
        self.run(f"clock.runUntil({self.first_beat + until})")

    def rush(self, taps):
        """The page gets no timers or frames."""
        self.run(f"{taps}.forEach(tap => {{ clock.skipTo({self.first_beat} + tap); press(' '); }})")

    def skip_to(self, time):
        self.run(f"clock.skipTo({self.first_beat + time}); clock.catchUp()")

    def step_off(self):
        self.run("press('Escape'); read('dialog')")
        self.click("End the climb")

    def link(self):
        """This needs refusals.js, since the page shows a link only if it can't be copied."""
        self.click("Copy link")
        return self.read("textarea")[0]

    def close(self):
        self.chromium.close_tab(self.tab)
