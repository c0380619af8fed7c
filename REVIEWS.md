# Reviews

## 2027-01-09, of c6825ff

I drove the built page in Chromium, mostly on a stand-in clock, and found one bug.

Beats are the opening layer's, numbered from 0, so beat n falls at 15,000 × log2(1 + n × ln 2 / 25)
ms. Times are by the drums, and each climb is an endless one.

### Bug: a player who taps every beat after a pause is dropped to every 2nd beat

**Input.** Allow 300 ms. Tap beats 0 to 130, each 300 ms late, and pause at 33,714, a little over
two beats after the last tap. Set Timing to 0, and resume. Tap every beat exactly on time, through
the run-up and onward.

**Right answer.** The player stays on their layer, since they never tapped every 2nd beat even
twice running. SPEC.md has the layer decided by the recent taps, and README.md has it change only
after four taps on the new layer's beats in a row, with no stray tap among them. Missing beat 131
may cost the combo and one foothold, as it does if Timing is left at 300.

**What it did.** Beats 132 and 134 scored, and 133 and 135 didn't. Beat 136 showed "Now on every 2nd
beat", and the pace fell from 474 to 239. Tapping on as before, every other tap was then a stumble,
and two footholds had gone by beat 149. The results count a drop.

Each of these does the same, with every other tap on time for the allowance:

- **One stray tap, which SPEC.md says never switches the layer.** Allow 300, tap beats 0 to 185, and
  pause at 39,628. Set −100, resume and tap every beat, with only beat 186's tap 45 ms late. Beat
  191 is a drop, and three footholds have gone by beat 208.
- **No change of Timing.** With no allowance, tap beats 0 to 160 but for 159, and pause at 36,977.
  Resume and tap every beat. Beat 164 is a drop, and three footholds have gone by beat 184.
- **At 350 beats a minute.** Allow 300, tap beats 0 to 90 but for 89, and pause at 27,602. Set 0,
  resume and tap every beat. Beat 94 is a drop, and beat 97 a move back up. Here the missed beat
  costs nothing, where it costs the combo and a foothold if Timing is left at 300.

### For the owner to decide

README.md names both of these, and I saw both.

- **Lowering the allowance can cost a foothold inside the run-up,** which the pause offers as two
  seconds "to find the beat again". Allow 300, tap beats 0 to 160, pause at 37,089, set 0, resume
  and only listen. A combo of 161 and a foothold go while the page still says "Find the beat, and
  tap along…". At 300 beats a minute, going from 200 to 0 and starting to tap as the run-up ends
  costs the same. With Timing left at 200, that costs nothing. Should those beats be free?
- **A damaged link ends the climb that's under way.** Its best is kept, but it can't be resumed, and
  nothing is opened in its place. Should it only pause?

### Tried, with nothing wrong

- About 160 random climbs in both modes, with drops, second keys, strays, and pauses that change
  Timing. Clean ones lost no step. In each, the link had the same figures and spiral, the replay had
  the same score, and the title had the right best.
- Timing in a pause with real keys, clicks and touches: a held Escape, dragging the slider out of
  the dialog, and a double click on "Timing" or on "Done", which doesn't resume. Its buttons can be
  reached at eight sizes, down to 320 × 568 and 568 × 320.
- Links that are cut short, added to, or have absurd times; a link opened over Timing; Back and
  Forward. One of 100,000 moves opens in 3 seconds.
- Two tabs that take turns at a best, a reload in mid-climb, and a storage that's full from the
  start, where the page warns that it couldn't save.
- Eight seconds on the real clock at six points of an hour's climb. The sound started, and kept the
  same count of notes. The usual frame went from 17 to 26 ms, with no GPU.

I didn't try another browser, a real phone or loudspeaker, or two tabs saving in the same instant.

## 2027-01-09, a second review, of 37b5270

The code hasn't changed since the review above, so its bug still stands. I looked where it didn't:
at the sound, and at whole climbs on the real clock with Chromium's own input. I found one more bug.
Beats and times are as above.

### Bug: the drums drop out while the player taps with a finger

**Input.** Open the built page in Chromium 156 as a phone of 390 × 844, on the real clock, with its
real audio and no slowing. Choose "Climb endlessly", and touch the screen on beats 0 to 130, on
time, with the finger down for 100 ms each time. I sent the touches by `Input.dispatchTouchEvent`,
without waiting for its replies. I logged each oscillator that the page started, and measured its
output. A stand-in clock, or an event that a script makes, isn't the same input.

**Right answer.** The player's drum strikes on all 131 beats. SPEC.md has them climb to that beat,
and README.md offers a finger as a way to tap and says that the drums "strike on the beats". With a
key or the mouse, held 90 or 100 ms, none was lost in six runs.

**What it did.** In four runs, 6, 12, 13 and 13 of those strikes never sounded, most of them between
290 and 380 beats a minute. In the last, beats 71 to 76 were all silent, so the player's drum
stopped for 1.4 seconds. The output peaked at 0.01 of full scale on those beats, where a key's run
has about 0.3 to 0.6. The other layers lose strikes too, and the faster one does so within the first
ten seconds. The page isn't busy: 99 frames in 100 took 17 ms. Every tap scored, and nothing warned
of it.

Which beats go varies from run to run. Shorter touches lose fewer, and a slower device loses more:

| Touches | The player's strikes that were lost |
|-|-|
| 100 ms long and 30 ms late | 10 to 16 of 131, once with seven in a row |
| 80 or 90 ms long | 5 to 7 of 131 |
| 40 or 60 ms long | 1 of 131, and none in a gentler climb |
| 90 ms long, in a sprint's first 30 seconds, with the CPU slowed 2 times | 12 of 91, where keys lost none |
| The same, slowed 4 times | 43 of 91, where keys lost 2 |

### For the owner to decide

- **A pause in the middle of a drop can cost the combo of a player who taps along.** Tap beats 0 to
  71, then 73 and 75, and pause at 24,400. Resume, and tap along with every beat, or with the slower
  drum, which is on the even ones. Beat 76 is "You broke your stride.", and a combo of 74 and a
  foothold go. Only the odd beats are free, and the run-up says just "Find the beat, and tap
  along…". Should a pause call off a drop, as it does a move up?
- **The page can ask for a tap, and then punish it.** Tap beats 0 to 49, and then every half beat,
  on time. After beat 50 it says "Hold the faster layer for 1 more…", and that tap, at 18,947, is
  "Off the beat." and costs a combo of 52 and a foothold. The faster layer has just passed 480,
  where README.md says that it closes. Should a move that has begun be allowed to finish?

### Tried, with nothing wrong

- A whole sprint with keys on the real clock, through four drops. All 383 taps were steps, and each
  of their drums was set within 2 ms of its beat. After the audio was suspended for three seconds,
  it came back in time. With the CPU slowed 6 times, a minute's touches were still all steps.
- A whole sprint's sound, rendered offline, and a burst of stumbles. Neither passed 0.8 of full
  scale.
- The summit with allowances of −100, 0 and 300, staying on a layer until it fades, and a ghost's
  sprint with a pause in it.
- Storage that's blocked, fills up after a best, is cleared by another tab, or has damaged bests,
  settings or climbs. Leaving the page in mid-climb and coming back finds it paused, its best kept.
- Keys after "Your turn", "Start over", "Race it", a click outside the pause and a click on the
  sound button, and the keyboard alone. At twelve sizes, no button of the results lies under a
  second click on "End the climb".
- A ten-minute climb's results and replay, at five sizes. An hour's has a tile for every step, and
  its 186 flights add up to its steps and its score.

I didn't try another browser, a real phone or loudspeaker, or two tabs saving in the same instant.
