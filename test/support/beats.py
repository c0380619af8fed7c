"""The scripts' own account of when the beats fall. It shares no code with the page's."""
import math

# How many milliseconds before its first beat a climb starts.
COUNT_IN = 2700


def time_of(beat):
    """The time of a beat of the opening layer, which starts at 100 a minute and doubles in 15 s."""
    return round(15_000 * math.log2(1 + beat * math.log(2) / 25))


def times_of(beats):
    return [time_of(beat) for beat in beats]


def opening_pace_at(time):
    return 100 * 2 ** (time / 15_000)
