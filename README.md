# The Endless Accelerating Stair

This is a rhythm game in which the beat seems to speed up for ever. Several layers of drums play at
once, and each doubles its speed every 15 seconds, while the fast ones fade away and slower ones
fade in. You climb a spiral stair by tapping along with one layer, and each tap on its beat is a
step. Staying with a fast layer earns more, so the game is to drop to a slower one just before your
finger gives out.

It's a web page written in Stet, and it synthesizes all its sound. Stet's pages are experimental,
and this one has been tried only in Chromium.

## Your first climb

With Node 22.15 or later, run this in the project's folder, and open http://127.0.0.1:8080.

    stet run --watch

1. Choose "Climb endlessly". The page counts you in, from "Tap on the beat in 5…".
2. Press Space as each step of the stair reaches the line, six times. You now have 62 points.
3. Now press it on every second beat, three times. The page says "Now on every 2nd beat. Your combo
   carries over.", and the beat that you follow is half as fast.
4. Press Escape, and choose "End the climb". The results have 91 points and 9 steps, and draw the
   climb as a spiral.

A letter, an arrow, the mouse or a finger taps too. To see how it's done, choose "Watch and listen"
on the title, and a ghost plays for you.

## The rules

### Layers, steps and points

A layer's **pace** is its speed in beats a minute, and **your layer** is the one that you follow. It
starts at 100. The two slower layers go at exactly a half and a third of your pace, and each faster
one at exactly two or three times the pace of the one below it. The drums strike on their beats,
however you tap. The page readies each strike 130 ms ahead at most, so if a browser gives it neither
a frame nor a timer for that long, it leaves out those that it's too late for.

A beat's **window** is how far a tap may miss it, early or late. That's 40% of the time between
beats, and 130 ms at most. A tap anywhere inside the window of an unscored beat of your layer is a
**step**, and counts like any other. A tap scores once, even where the beats of several layers
coincide.

A step earns a point for each 10 beats a minute of the layer that it leaves you on, times a
multiplier. Your **combo** counts your steps in a row, and every 20 raise the multiplier, up to ×5.

Some taps are ignored:

- Taps in the **count-in**, the 2.7 seconds before the first beat, do nothing until that beat's
  window opens.
- Two keys pressed together are one tap. A press 0 to 30 ms after the tap that made your latest step
  is ignored, unless it's inside the window of your layer's next unscored beat. It doesn't extend
  the 30 ms.
- Any other second tap on a scored beat is ignored too, unless it's near enough to the faster
  layer's next beat to be taken for that.

### Stumbles, and the end of a climb

A **stumble** ends your combo, and nothing else does. There are three kinds:

- A **stray tap** is one that's neither a step nor ignored.
- A **broken stride** is a skipped beat, or a change of layer that's broken off. A skipped beat
  might begin a change to a slower layer, so it counts only once the next tap shows that it didn't.
  That tap is still a step, even if the stumble ends the climb.
- A **silence** is a wait of four beats since your last step, and then each three beats more.

You have six **footholds**. A stumble costs one, unless it's within 700 ms of the last that did, and
every 20 steps in a row win one back.

A climb ends when you lose your last foothold, when your layer fades away at 720 beats a minute, or
when you **step off** by choosing "End the climb". It has two **modes**: an endless climb has no
other end, and a sprint also ends at its summit, after 90 seconds.

### Shifts

A **shift** is a change of layer. It takes four steps in a row on the new layer's beats, with no
stray tap, silence or pause among them, so one stray tap never switches your layer. A layer is
**open** to a shift from 45 to 480 beats a minute. A shift keeps your combo and costs nothing, and
until it's made, its steps earn at the pace of the layer that you're leaving.

A **drop** is a shift to every second or third beat, which the arches under the stair show. It may
start from any beat. If you take the off-beats, the slower drum falls in with you.

A **move up** is a shift to the next faster layer. It's under way from a step on a beat that only
that layer has, which has to come straight after another step, until it's made, broken off, called
off by a pause or ended by a stumble. Meanwhile a tap that's inside both layers' windows goes to the
beat that it misses by the smaller share of the window, and a second key is always ignored.

If the fourth tap of a move up is also inside the window of an unscored beat of your own layer, it's
still a step, but the move takes a fifth. That makes the move if it's on the faster layer's next
beat and the layer is still open, and otherwise the move breaks off.

While a shift is under way, arrows mark the beats that it needs, and the page says, for instance,
"Hold every 2nd beat for 2 more…". For a drop, that still shows when the climb will end before the
drop is made, since no tap is punished. For a move up, it shows only if exact taps would make the
move. If the layer would close first, or the climb end, the page says "Too fast to move up." and
paints no arrows. Taps are judged the same either way.

### Pausing

Escape pauses, and so does leaving the page. One last tap can't end a pause: a press of Space, a
click or a touch that begins before it, or less than 500 ms into it, does nothing, wherever it lands
and whenever it's let go. Escape, Enter and Tab work at once.

When you resume, the clock is wound back two seconds for a **run-up**, in which to find the beat
again. It ends just where the judging of your taps stopped, and never starts before the count-in
does. A pause inside a run-up goes back to the same point. The timer never runs backward, but waits
for the drums to pass where they had got.

Nothing in a run-up costs a combo or a foothold. Its taps are discarded until it has 130 ms left,
going by the tap or by its beat. From then on a tap can be a step, but is still discarded if it
would be a stumble or begin a move up. A tap on a beat that was scored before the pause is part of
the run-up, even if it comes just after the end. The 30 ms for a second key go by the wound-back
clock.

Every pause, even in the count-in, calls off any shift that's under way, though its steps keep their
points. Your next step then **starts afresh**, even in the run-up's last moments, and breaks no
stride whatever beats you skipped. Until that step, taps on beats that only the faster layer has are
ignored, even after a stray tap or a silence. A pause doesn't move the next silence or undo a
stumble, and stray taps after the run-up cost what they always do.

### Timing

"Timing", on the title or in a pause, has two settings, which the browser saves. "Reset" clears
both, and "Done" or Escape goes back to where you were.

- The **allowance**, from −100 to 300 ms, is how much later than the drums your taps are expected.
  It moves only the judging, which suits a slow touch screen.
- "Hold the stair back too" is for headphones, and is off until you choose it. The stair, its
  arches, the figure on it and the count-in then run behind the drums by the allowance, or ahead by
  a negative one. It changes neither the drums nor the judging.

A climb goes by whatever Timing shows as you start or resume it, even if another tab changed that,
and from the start of the run-up. You can change it at every pause and still set a best score. You
then have the same beats left to tap, and as long to tap them. For instance, if you pause at 21,700
ms with 300 allowed and resume with −100, the run-up goes from 19,300 to 21,300 by the drums.

The results **offer** to change the allowance if your steps ran 20 ms or more late or early on
average, and there's room to change it. The offer goes by the steps since you last resumed with a
different allowance, and by that allowance, and needs 12 of them. If you end a climb from its pause,
a change that you made there touches neither the climb nor its offer.

### Bests and replays

The browser **keeps** each mode's best score with its whole climb, which opens from the title. Only
a climb that you play can set one, and one that's left paused counts as stepped off there. A tie
keeps the earlier climb, even another tab's, and isn't "A new best". A kept climb has the same
timing offer, which goes by all its steps if it was stored with no count of those to leave out.

A stored climb counts only if it plays through to its mode's best score. A best that has no such
climb stays until it's beaten, and the results say so if a climb couldn't be stored. A browser has
no lock on its storage, so if two tabs set bests within a few milliseconds, one may be lost, or be
left with no climb.

"Watch it" plays a **replay** of a climb as it went, without its pauses. A replay goes on from a
pause with no run-up, and "Start over" watches it again. Finishing it, or ending it early, returns
to the results that it was opened from. In a replay or a ghost's climb your taps do nothing, there's
no allowance or Timing, and a pause calls off no shift.

### Races

Each of your climbs races a **rival**, which is the mode's kept climb, if there is one as it starts.
So "Start over" races the climb that it abandons, if that became the best at its pause. "Race it" on
a climb from a link makes that the rival until you go back to the title. A rival never changes your
climb, and a ghost or a replay has none.

Your **lead** is your score, less the rival's points from beats that fall no later than your latest
step's. Flags on the stair mark the rival's shifts and its end, and are held back with the stair.
The results compare the final scores, in the color that the lead has for ahead, behind or level.

### Links

"Copy link" copies an address that has the whole climb after its `#`, or shows it if the browser
refuses. Opening any link steps you off a climb that's under way, keeping its best, and saves
nothing of the link's. The address keeps a link until you leave what it led to.

A climb is linked or kept as its **moves**, from which the figures are worked out again. A move is
a tap that's a step or a stumble, a silence, a pause that you resume from, or the end. Pauses with
no step between them are one move.

A climb can be kept or shared if it has at most 100,000 moves, which is an hour at 27 taps a second.
A longer one can still be watched, and can still set a best. A clean step takes under 3 characters,
so a sprint of 600 steps has about 1,600, and the longest link about 270,000.

A link that's cut short, changed or impossible shows the title, with "That link is damaged." It's
impossible if its climb never ends, if a move in it changes nothing, if it steps off before its last
move, or if a tap or a pause comes over two seconds before an earlier one or the count-in. A link
doesn't show that a person made the taps.

## What's proved, and what's only tested

The proofs are about the code that judges each real tap, for any taps at any times. They take as
given when each beat falls, where its window lies and what the pace is, since those come from
logarithms. To the proofs about steps, shifts and stumbles, a tap that a run-up discards never
happened.

| Subject | Proved | Only tested |
|-|-|-|
| Layers | The ratios are exact, and a shift keeps them. The real paces have them too, to a millionth of a beat a minute, from 1 to 10,000 and for 1,000 beats after a shift. | Beats fall at the right millisecond, and rounding doesn't build up. |
| Steps | A tap is judged once at most, and no beat scores twice. With no move up under way, a tap in the window of your unscored beat is a step on it. Only the taps that the rules name are ignored. | A press makes one tap, at the right time. The windows have the right reach, and a tap in two goes to the right beat. |
| Points | Each step earns what the rules say, and at the same combo a faster one never earns less. The score is their sum, and the results' list of flights, one for each stay on a layer, adds up to it. | The page shows the right figures. |
| Shifts | Going by the beats that taps were taken for, four steps, or five, always shift to an open layer, and nothing else does, so one stray never does. A shift lands on the tapped layer, and costs nothing. | Going by real times, one stray never shifts, and four exact taps move up. The advice and the arrows are right. |
| Stumbles | Just the taps and waits that the rules name are stumbles, and they cost what the rules say. Tapping your layer's beats in a row makes none. | The next beat's window closes before a silence. |
| The end | A climb ends only for the rules' four reasons, and nothing changes it afterward. | The layers fade as they should. |
| Pausing | A run-up starts and ends as described. Its taps are checked as they come, so none costs a combo or a foothold, and later taps are judged as usual. Each of your pauses calls off any shift, and the next step starts afresh. | No silence falls in a run-up. A player who taps along keeps every beat and isn't shifted. The page winds its clock back, and ignores a last tap. |
| Timing | Your climb takes up the settings that it's started or resumed with, and nothing is skipped or judged twice. The offer's count starts again just when the allowance differs. A ghost or a replay has no allowance. | The page passes on what Timing shows and who is climbing, and holds the stair back. A change leaves no trace in a climb. The offer's figures are right. |
| Bests | No ghost or replay offers a best. A score never lowers a best or changes the other mode's. A stored climb is checked against its best each time that it's read. | The right climb is stored in a tie, after a pause and from two tabs. A link saves nothing. |
| Links and replays | The moves alone give the very same climb, and a list of moves opens as that climb or not at all. | A played climb is never refused, comes back unchanged, and replays the same at any frame rate. A damaged link is refused. |
| Races, pictures and sound | Nothing is proved. | A rival changes nothing. The lead, the flags and who won are right, as are the spiral, a few pixels of the stair and the notes. Each strike sounds once, within 20 ms of its beat, and below full scale. |

The scripts in test/ run the built page on a stand-in clock, and listen only to a climb's first
three seconds. The rest of the sound is checked as the notes that the synthesizer is given or
starts. Nothing checks that a browser reports its latency truly, that its clocks are followed if
they jump, or what a real loudspeaker or wireless link does.

## Working on it

    stet prove           # proves the claims
    stet test            # needs Chromium
    stet test --scripts  # tries the built page too, and needs Python 3.10 or later
    stet release         # writes the site to site/dist
    stet build && SITE=site/tmp/site slow/tapping.py  # taps it on the real clock, for 3 minutes

The code is in site/src. A tap goes from app.stet through game, session, run_up and recording, and
is judged in climb.stet.

| Part | Files |
|-|-|
| The rules of a climb | layers, pulse, rhythm, trail, tally, climb |
| Proofs alone | ratios |
| Playing and pausing one | session, clocks, run_up, timing, ghost, playback |
| Its moves | recording, packing |
| What's worked out to show or play | coach, shifting, offer, race, summary, formats, notes, tower, coil, colors |
| The page's state | game, stopwatch, backdrop, rivals, keeping, report, saved, sharing |
| Sound | band, speaker |
| The canvas | scene, stair, arcades, flags, figure, shapes |
| Views | app, title, hud, mixer, pause, settings, results, spiral |

Each .tests file there is named for its subject, but for five helpers. player.tests plays the page,
taps.tests and walker.tests play a climb by its rules, and samples.tests has recorded climbs.
beats.tests is the tests' own account of the beats. Keep it apart from the code that it checks, and
likewise the spec functions, the plain model in model.tests, test/support/beats.py and the links
that test/limits.py writes.

The scripts in test/ check the built page's sound, its drums when timers or frames are held up, its
limits and the colors for ahead, behind and level. They share the rig in test/support with
slow/tapping.py.

The page uses Stet's look, icons, dialog, data_table and zoomable. It leaves out widgets/shortcuts,
since nearly every key is a drum and the only command is Escape, and widgets/toasts, since its
notices last a second or two and have to replace each other in one place. What "Copy link" says
stays beside its button, with the address if that has to be copied by hand.
