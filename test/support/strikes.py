"""Says which strikes a climb on the opening layer should have, and looks for them in its notes."""
import itertools
import math
from fractions import Fraction

from .beats import opening_pace_at, time_of

# Each layer's speed, as a multiple of the opening layer's.
SPEEDS = [4, 2, 1, Fraction(1, 2), Fraction(1, 3)]


def faults(notes, first_beat, until):
    """Every layer that can be heard has to strike once on each of its beats, within 20 ms."""
    for speed in SPEEDS:
        for count in itertools.count():
            beat = count / Fraction(speed)
            due = time_of(beat)
            if due > until:
                break

            pace = speed * opening_pace_at(due)
            if not 37 < pace < 715:
                continue

            late = [round(note["heard"] - first_beat - due) for note in notes
                    if math.isclose(note["pitch"], 1.4 * pace, rel_tol=1e-9)]
            late = [by for by in late if abs(by) < 1000]
            if len(late) != 1 or abs(late[0]) > 20:
                fault = f"is late by {late}" if late else "is lost"
                yield f"beat {beat} at speed {speed} {fault}"
