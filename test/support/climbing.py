"""Plays the built page by the clock that climber.js gives it."""
import sys


def expect(found, wanted):
    if found != wanted:
        sys.exit(f"Wanted {str(wanted)[:200]}, but found {str(found)[:200]}.")


class Page:
    def __init__(self, chromium, address):
        self.chromium = chromium
        self.tab = chromium.open(address, "climber.js")
        self.read("h1")

    def run(self, expression):
        return self.chromium.evaluate(self.tab, expression)

    def read(self, selector):
        return self.run(f"read({selector!r})")

    def click(self, label):
        self.run(f"click({label!r})")

    def step_off_after(self, taps):
        self.run(f"press(' ', {taps}); press('Escape', [{taps[-1]}]); read('dialog')")
        self.click("End the climb")

    def link(self):
        self.click("Copy link")
        return self.read("textarea")[0]
