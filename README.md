# The Endless Accelerating Stair

A rhythm game in which the beat seems to speed up for ever. Every layer of drums doubles its pace
each 15 seconds, while the fast ones fade away and slower ones fade in. Each tap is a step up a
spiral stair, and at the end the whole climb is drawn from above. All the sound is synthesized.

It's a web page written in Stet. Stet's pages are experimental, and this one has been tried only in
Chromium.

    stet run --watch    # serves it at http://127.0.0.1:8080
    stet test           # needs Node 22.15 or later, and Chromium
    stet prove
    stet release        # writes the site to site/dist

## How to play

- **Tap** as each step reaches the line, with Space, a letter, an arrow, the mouse or a finger.
- **Stay fast.** A step earns a point for each 10 beats a minute. Every 20 steps in a row raise the
  multiplier, up to ×5.
- **Drop** by tapping every second or third beat, four taps running. The arches under the stair show
  those layers. Four taps on the layer that you left take you back up.
- **Keep your footing.** A stray tap, a missed beat or a silence ends the combo and costs one of six
  footholds. Every 20 steps in a row win one back.

A sprint lasts 90 seconds, and an endless climb lasts until you fall. Escape pauses. "Watch and
listen" has a ghost play, and "Timing" allows for slow headphones. The browser keeps your best scores.

## The rules, and how they're checked

**One stray tap never switches the layer.** It's proved that the layer changes only when a tap and
the three before it are on the new layer's beats in a row, and that a stray tap at any place among
steady ones makes no shift. It's also proved that four such taps on an open layer are read as a
shift, and that a shift adds to the combo and costs no footing. (trail.stet, climb.stet)

**Layer speeds stay in exact whole-number ratios.** Every layer is a whole number of ticks of one
pulse. It's proved that each faster layer is exactly two or three times as fast as the one below it,
that the slower two are exactly a half and a third of the player's, and that a shift keeps the ratio
between the layer that's left and the one that's joined. (layers.stet)

**A tap scores once, even where beats coincide.** It's proved that a tap adds one step at most, that
no two steps are for the same moment, and that the score is the sum of the steps' points.
(tally.stet, climb.stet)

**A tap inside the window of an unscored beat of your layer is a step on that beat,** early or late.
It scores, counts toward a drop and goes into your average lateness like any other. The one
exception is while a move up is under way: from a step on a beat that only the faster layer has,
until that move is made, broken off or ended by a stumble. Then a tap that's inside both layers'
windows goes to the beat that it misses by the smaller share of the window.

It's proved that, with no move up under way, a tap in that window is a step on that beat, with its
own lateness, so long as the climb goes on. Where the windows lie, when a move up begins and ends,
and that such a step counts toward a drop are only tested. (climb.stet, windows.tests)

**Faster earns more.** It's proved that, at the same combo, a faster step never earns less, and earns
more if it's 10 beats a minute faster. The flights that the results list are proved to add up to all
the steps and all the points. (tally.stet, summary.stet)

**The rest is only tested.** That includes turning ticks into times and paces, finding the beat that
a tap lands on, which layers are open, the fades, how a climb ends, pausing, saving, and what's drawn
and played. The tests keep their own account of when beats fall (beats.tests), and page tests read back
the figures, the spiral, a few pixels of the stair, and the notes that are sent to the speaker. No
test checks the sound that comes out of it.

## Where the brief was silent

- A drop may start from any beat. If you take the off-beats, the slower drum falls in with you.
- A skipped beat might be the start of a drop, so it's a stumble only once the next tap shows that
  it wasn't. A wait of four beats is a silence.
- A tap may miss by 40% of the time between beats, and by 130 ms at most. A second tap on a beat
  that has been scored is ignored, unless it's near enough to the faster layer's next beat to be
  taken for that.
- A layer is open to a shift from 45 to 480 beats a minute. It has faded away at 720, which ends the
  climb of anyone who's still on it.
- Stumbles within 700 ms of one that cost a foothold don't cost another.
- After a pause the clock is wound back two seconds, and taps in that run-up don't count.

## The code

It's all in site/src.

| Part | Files |
|-|-|
| The rules | layers, pulse, rhythm, trail, tally, climb |
| Built on them, with no state | ghost, coach, summary, notes, tower, coil, colors |
| State | game, saved |
| Sound | band, speaker |
| The canvas | scene, stair, arcades, climber |
| Views | app, title, hud, mixer, pause, settings, results, spiral |

The page uses Stet's look, icons, dialog, data_table and zoomable. It leaves out widgets/shortcuts,
since nearly every key is a drum and the only command is Escape, and widgets/toasts, since its
notices last a second or two and have to replace each other in one place.
