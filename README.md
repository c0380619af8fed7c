# The Endless Accelerating Stair

A rhythm game in which the beat seems to speed up for ever. Every layer of drums doubles its pace
each 15 seconds, while the fast ones fade away and slower ones fade in. Each tap is a step up a
spiral stair, and at the end the whole climb is drawn from above. All the sound is synthesized.

It's a web page written in Stet. Stet's pages are experimental, and this one has been tried only in
Chromium.

    stet run --watch    # serves it at http://127.0.0.1:8080
    stet test           # needs Node 22.15 or later, and Chromium
    stet test --scripts # tries the built page too, and needs Python 3.10 or later
    stet prove
    stet release        # writes the site to site/dist
    stet build && SITE=site/tmp/site slow/tapping.py  # taps it on the real clock, for 3 minutes

## How to play

- **Tap** as each step reaches the line, with Space, a letter, an arrow, the mouse or a finger.
- **Stay fast.** A step earns a point for each 10 beats a minute. Every 20 steps in a row raise the
  multiplier, up to ×5.
- **Drop** by tapping every second or third beat, four taps running. The arches under the stair show
  those layers. Four taps on the layer that you left take you back up, or five if the fourth is
  late.
- **Keep your footing.** A stray tap, a missed beat or a silence ends the combo and costs one of six
  footholds. Every 20 steps in a row win one back.

A sprint lasts 90 seconds, and an endless climb lasts until you fall. Escape pauses. "Watch and
listen" has a ghost play. "Timing", on the title or in a pause, allows for slow headphones. The
browser keeps your best climbs.

## Changing Timing in a pause

**Whatever Timing shows as you resume applies to that climb,** from the start of its run-up: both
the allowance and "Hold the stair back too". It's the title's own saved setting, so it applies to
"Start over" and to later climbs too. It can change at every pause, either way, and the climb can
still set a best. "Done" and Escape go back to the pause. A ghost's climb and a replay have no
allowance, and no "Timing" in their pauses.

**The run-up lasts two seconds, and ends just where the judging stopped,** whichever way the
allowance changes. If you pause at 21,700 with 300 ms allowed and resume with −100, it runs from
19,300 to 21,300 by the drums. You then have the same beats left to tap, and as long to tap them, as
if you'd left Timing alone. A pause inside a run-up goes back to the same point of the climb, and a
run-up never starts before the count-in does.

**The results' timing offer** goes by the steps that you took since you last resumed with a
different allowance, and by that allowance. It needs 12 of them. A kept climb has the same offer,
and one that was kept before Timing was in the pause goes by all its steps.

## Keeping, watching, racing and sharing

**Each mode's best is kept with its whole climb,** and opens from the title. A tie keeps the earlier
climb. One that's left paused counts as stepped off there. A best from before climbs were kept has
no climb until it's beaten. Nor has one whose climb can't be stored, and its results say so.

**The limit is 100,000 moves,** for keeping and for sharing. A move is a tap that's a step or a
stumble, a silence, a pause that you resume from, or the end. Pauses with no step between them are
one move. The limit is an hour at 27 taps a second. A clean step takes under 3 characters of a link,
so the longest has about 270,000, and a sprint of 600 steps has about 1,600. A longer climb can
still be watched, and can still set a best.

**"Watch it"** plays a climb as it went, without its pauses and with no timing allowance. Taps do
nothing. Finishing it, or ending it early, returns to the results that it was opened from.

**Each climb races the mode's kept climb,** if there is one as it starts. "Race it" on a shared
climb makes that the rival until you go back to the title. Your lead is your score, less the rival's
points from beats that fall no later than your latest step's beat. Flags on the stair mark the
rival's shifts and its end, and are held back with the stair. The results compare the final scores,
in the color that the lead has for ahead, behind or level.

**"Copy link"** copies an address that has the whole climb after its `#`, or shows it if the browser
refuses. Opening one steps you off any climb, keeping its best, and works the figures out from the
taps. A link that's cut short, changed or impossible shows the title, with "That link is damaged."

## The rules, and how they're checked

The proofs are about the code that judges each real tap, for any taps at any times. They take as
given when each beat falls, where its window lies and what the pace is at a given moment, since
those come from logarithms. The tests check those against their own account of the beats.

What's proved about steps, shifts and stumbles leaves out the taps that a pause's run-up discards.
To those proofs, such a tap never happened.

**One stray tap never switches the layer.** If your other taps keep to your layer's beats in a row,
each inside its window, that holds wherever the stray falls, at any pace and after any shifts.

A shift takes four taps. A move up takes five if the fourth is also inside the window of an unscored
beat of your own layer, since it may have been meant for that. The fourth is still a step. The fifth
makes the move if it's on the faster layer's next beat and that layer is still open, and otherwise
the move breaks off.

It's proved that:

- The layer changes only when a tap and the three latest steps are on the new layer's beats in a
  row, with no stray tap, silence or pause among them. So if three of those four keep a steady
  stride, the odd one can't move you to a layer with any other stride.
- Those four taps, or five, always make the shift, if the layer is open and no pause calls it off. A
  fourth that may have been meant for your own beat never does.
- A shift leaves you on the layer that you tapped, adds to the combo and costs no footing.

All that goes by the beats that the taps were taken for. Going by their real times, it's only tested
that one stray never shifts, and that four taps exactly on the faster layer's beats always move up.
(trail.stet, climb.stet, ratios.stet, windows.tests)

**The page asks you to hold the faster layer only if that would work:** if taps exactly on the beats
that are still needed would make the move. Otherwise it warns "Too fast to move up.", and puts no
arrows on those steps. The taps are judged the same either way. That's only tested. (coach.stet,
windows.tests, app.tests)

**Layer speeds stay in exact whole-number ratios.** Every layer is a whole number of ticks of one
pulse. It's proved that each faster layer is exactly two or three times as fast as the one below it,
that the slower two are exactly a half and a third of the player's, and that a shift keeps the
ratios among the layer that's joined, the one that's left and the faster ones that are kept.
(layers.stet)

It's proved that the real paces have those ratios too, to a millionth of a beat a minute, and that
after a shift each beat of the layer that's joined, and of the one that's left, has the pace that it
would have had. That's for paces from 1 to 10,000 and the next 1,000 beats. It's only tested that
the beats then fall at the right times, to the nearest millisecond, and that rounding doesn't build
up over many shifts. (ratios.stet)

**A tap scores once, even where beats coincide.** It's proved that a tap is judged once at most and
adds one step at most, that each step is on a later beat than the one before, however their times
are rounded, and that the score is the sum of the steps' points. That a press of a key or the screen
makes just one tap is only tested. (game.stet, climb.stet, tally.stet)

**Two keys pressed together are one tap.** A press that comes 0 to 30 ms after the tap that made
your latest step is ignored, and doesn't extend the 30 ms. The one exception is that, with no move
up under way, a tap inside the window of your layer's unscored beat is still a step. It's proved
that those presses change nothing, and that the only other taps that a climb ignores are on scored
beats, or on the faster layer's other beats between a pause and the next step. After a pause, the 30
ms go by the wound-back clock. (climb.stet)

**A tap inside the window of an unscored beat of your layer is a step on that beat,** early or late.
It scores, counts toward a drop and goes into your average lateness like any other. The one
exception is while a move up is under way: from a step on a beat that only the faster layer has,
until that move is made, broken off, called off or ended by a stumble. Then a tap that's inside both
layers' windows goes to the beat that it misses by the smaller share of the window, and a second key
is ignored.

It's proved that, with no move up under way, such a tap during a climb is a step on that beat, with
its own lateness, and counts toward a drop. That holds even if it shows a broken stride that ends
the climb. How far the windows reach, and which beat gets a tap that's in two, are only tested.
(climb.stet, windows.tests, model.tests)

**Faster earns more.** It's proved that a step earns a point for each 10 beats a minute of the layer
that it leaves you on, times the multiplier, and that no other tap changes the score. At the same
combo, a faster step never earns less, and earns more if it's 10 beats a minute faster. The flights
that the results list are proved to add up to all the steps and all the points. (climb.stet,
tally.stet, summary.stet)

**Only a stumble ends the combo or costs a foothold.** It's proved that every stumble ends the combo
and nothing else does, just which taps and waits are stumbles, and that a player who keeps to their
layer's beats in a row makes none by tapping. It's also proved that a stumble costs one foothold
unless it's within 700 ms of the last that did, and that every 20 steps in a row win one back. That
the next beat's window closes before a wait becomes a silence is only tested. (climb.stet,
tally.stet)

**A climb ends only for a reason.** It's proved that it ends when the last foothold is lost, when
the layer reaches 720 beats a minute, when a sprint reaches 90 seconds or when the player steps off,
and at no other time. A tap ends it only by a stumble of its own on the last foothold, and nothing
changes a climb that's over. (climb.stet)

**Nothing costs a combo or a foothold during a pause's run-up.** The clock is wound back, and taps
in the run-up are discarded until its last moments. From 130 ms before its end, going by a tap or by
its beat, a tap can be a step. A tap on a beat that was scored before the pause is part of the
run-up, even if it comes just after it.

A tap in the run-up is checked as it comes, and always discarded if it would be a stumble or begin a
move up. It's proved that none costs a combo or a foothold, and that taps after the run-up are
judged as usual. That no silence falls in a run-up, and that a player who taps along keeps every
beat, are only tested, as is the rest of pausing. (climb.stet, clocks.stet, windows.tests,
clocks.tests, pause.tests)

**Once you resume, taps are judged with the allowance that Timing showed.** It's proved that a
player's climb takes up the settings that it's started or resumed with, for its taps and its stair,
and that a ghost's or a replay's never has an allowance. It's also proved that resuming neither
skips nor repeats any of the climb, that the clocks give the run-up the start and the end that are
described above, and that the timing offer's count starts afresh just when the allowance differs.
That the page passes on what Timing shows and who is climbing, and winds its clock back to that
start, is only tested. So are the offer's figures, and that changing the allowance leaves no trace
in a climb. (clocks.stet, clocks.tests, retiming.tests)

**Every pause of your own climb calls off any shift that's under way,** a drop too. Those steps keep
their points. Until your next step, taps that would be taken for the faster layer's other beats are
ignored. That step starts afresh, even in the run-up's last moments. It breaks no stride, whatever
beats you skipped, and no shift is made of taps from both sides of the pause. A pause doesn't move
the next silence or undo a stumble, and stray taps after the run-up cost what they always do.

All that is proved, and so is that resuming a player's climb always does it, and leaves a ghost's or
a replay alone. It's only tested that a pause never shifts a player who then taps their layer's
every beat, since that goes by the taps' real times. (climb.stet, clocks.stet, windows.tests,
pause.tests)

**A kept, watched or shared climb is exactly the one that was played.** The page records each move
by the clock that taps are judged by, and keeps no figures. It's proved that those moves alone give
the very same climb, whatever the taps, frames and pauses and in whatever order they came, and that
a list of moves opens as that climb or not at all. It's only tested that a played climb is never
refused, that its moves come back from a link or from storage unchanged, that a damaged link is
refused, and that watching gives the same climb at any frame rate and with any settings.
(recording.stet, packing.tests, playback.tests, sharing.tests, test/limits.py)

**Only a climb that you play changes your best.** It's proved that no score is put forward as a best
while the ghost or a replay is on, and that a new score never lowers its mode's best or changes the
other mode's. That a link saves nothing, and that a rival never changes your climb, are only tested,
as are the lead, the flags and the verdict. (app.stet, saved.stet, race.tests, racing.tests,
test/verdict.py)

**A kept climb's score is the best that's shown, even with two tabs open.** That's checked whenever
either is read: a stored climb is played through, and counts only if it has its mode's best score.
That the right climb is stored, in a tie, after a pause or from two tabs, is only tested. A browser
has no lock on its storage, so if two tabs set bests within a few milliseconds, one may be lost, or
be left with no climb. (saved.stet, keeping.tests)

**One last tap doesn't end a pause.** A press of Space, a click or a touch that begins less than 500
ms into a pause, or before it, does nothing, wherever it lands and whenever it's let go. Escape,
Enter and Tab work at once. That's only tested. (pause.stet, pause.tests)

**The stair can be held back too.** The timing allowance moves only the judging, which suits a slow
touch screen. For headphones, Timing has a checkbox, "Hold the stair back too". With it on, the
stair, its arches, the climber and the count-in run behind by the allowance, or ahead by a negative
one, in a pause's run-up too. The drums and the judging don't change, so nor does any score, stumble
or shift, and the ghost's climbs have no allowance. It's saved with the allowance, and like that
applies as you start or resume a climb. It's off at first and in settings that were saved before it,
and "Reset" turns it off. That's only tested. (game.stet, timing.tests)

**The page synthesizes its drums, and they strike on the beats.** That's only tested. test/sound.py
plays the built page in Chromium, and records what its own synthesizer sends to the output. In a
climb's first three seconds, a strike has to begin within 20 ms of each beat, and the sound may
never reach full scale. It does that with no output latency, and with 150 ms.

**Every strike sounds once and on time, however you tap.** That's only tested too. A strike is
handed over 130 ms ahead at most, by a timer or a frame, whichever comes first, since a browser
holds back its timers during a touch. test/held_up.py holds up one or the other at random, and
counts every layer's strikes. slow/tapping.py counts them on the real clock, with Chromium's own
touches, mouse and keys. A page that gets neither for 130 ms leaves out the strikes that it's too
late for.

In test/, the page's clock and its audio clock are stand-ins, and the sound is rendered offline.
Nothing checks that a browser reports its latency truly, or that the two real clocks are followed if
they jump. Nor does anything check the device's volume, its loudspeaker or a wireless link. The
faster and slower drums, the other sounds and the rest of a climb are checked only as the notes that
the synthesizer is given or starts.

**The rest is only tested.** That includes the time that the page gives each tap, the fades, saving,
and what's drawn and played. model.tests plays random climbs against a plain model of the rules for
taps, and beats.tests has the tests' own account of when beats fall. Page tests read back the
figures, the spiral, a few pixels of the stair, and the notes that are sent to the speaker through
each kind of shift.

## Where the brief was silent

- A drop may start from any beat. If you take the off-beats, the slower drum falls in with you.
- A skipped beat might be the start of a drop, so it's a stumble only once the next tap shows that
  it wasn't. That tap is still a step.
- A wait of four beats since the last step is a silence, and so is each three beats more.
- A tap may miss by 40% of the time between beats, and by 130 ms at most. A second tap on a beat
  that has been scored is ignored, unless it's over 30 ms after the first, and near enough to the
  faster layer's next beat to be taken for that.
- A layer is open to a shift from 45 to 480 beats a minute. It has faded away at 720, which ends the
  climb of anyone who's still on it.
- Stumbles within 700 ms of one that cost a foothold don't cost another.
- A move up that a sprint's summit would cut short gets "Too fast to move up." too.
- "Hold every 2nd beat for N more…" still shows when the climb will end before the drop is made,
  since no tap is punished.
- Until a shift is made, its steps earn at the pace of the layer that's being left.
- After a pause, the faster layer stays ignored through stray taps and silences, until a step. That
  goes for a pause in the count-in too.
- A replay has no rival, and goes on from a pause with no run-up. "Start over" watches it again.
- "Start over" races the climb that it abandons, if that became the best at its pause.
- A climb that ties another tab's best isn't "A new best", since the other is the one that's kept.
- The timer never runs backward. After a pause, it waits for the drums to pass where they had got.
- A change to Timing in another tab applies as you resume, since it's what Timing would show. If you
  end a climb from its pause, a change that you made there doesn't touch it or its timing offer.
- A damaged link steps you off too. The address keeps a link until you leave what it led to.
- A link is impossible if its climb never ends, if a move in it changes nothing, if it steps off
  before its last move, or if a tap or a pause comes over two seconds before an earlier one or the
  count-in. A link doesn't show that a person made the taps.

## The code

It's all in site/src, but for the tests of the built page in test/ and slow/.

| Part | Files |
|-|-|
| The rules | layers, pulse, rhythm, trail, tally, climb, clocks |
| Proofs alone | ratios |
| Whole climbs | recording, packing, playback, race, report |
| Built on the rules, with no state | ghost, coach, summary, notes, tower, coil, colors |
| State | game, saved, sharing |
| Sound | band, speaker |
| The canvas | scene, stair, arcades, flags, climber |
| Views | app, title, hud, mixer, pause, settings, results, spiral |

The page uses Stet's look, icons, dialog, data_table and zoomable. It leaves out widgets/shortcuts,
since nearly every key is a drum and the only command is Escape, and widgets/toasts, since its
notices last a second or two and have to replace each other in one place. What "Copy link" says
stays beside its button, with the address if that has to be copied by hand.
