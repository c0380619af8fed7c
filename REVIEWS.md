# Reviews

## 2027-01-09, of c6825ff

I drove the built page in Chromium, mostly on a stand-in clock, and found one bug.

Beats are the opening layer's, numbered from 0, so beat n falls at 15,000 × log2(1 + n × ln 2 / 25)
ms. Times are by the drums, and each climb is an endless one.

### Bug: a player who taps every beat after a pause is dropped to every 2nd beat

**Input.** Allow 300 ms. Tap beats 0 to 130, each 300 ms late, and pause at 33,714, a little over
two beats after the last tap. Set Timing to 0, and resume. Tap every beat exactly on time, through
the run-up and onward.

**Right answer.** The player stays on their layer, since they never tapped every 2nd beat even
twice running. SPEC.md has the layer decided by the recent taps, and README.md has it change only
after four taps on the new layer's beats in a row, with no stray tap among them. Missing beat 131
may cost the combo and one foothold, as it does if Timing is left at 300.

**What it did.** Beats 132 and 134 scored, and 133 and 135 didn't. Beat 136 showed "Now on every 2nd
beat", and the pace fell from 474 to 239. Tapping on as before, every other tap was then a stumble,
and two footholds had gone by beat 149. The results count a drop.

Each of these does the same, with every other tap on time for the allowance:

- **One stray tap, which SPEC.md says never switches the layer.** Allow 300, tap beats 0 to 185, and
  pause at 39,628. Set −100, resume and tap every beat, with only beat 186's tap 45 ms late. Beat
  191 is a drop, and three footholds have gone by beat 208.
- **No change of Timing.** With no allowance, tap beats 0 to 160 but for 159, and pause at 36,977.
  Resume and tap every beat. Beat 164 is a drop, and three footholds have gone by beat 184.
- **At 350 beats a minute.** Allow 300, tap beats 0 to 90 but for 89, and pause at 27,602. Set 0,
  resume and tap every beat. Beat 94 is a drop, and beat 97 a move back up. Here the missed beat
  costs nothing, where it costs the combo and a foothold if Timing is left at 300.

### For the owner to decide

README.md names both of these, and I saw both.

- **Lowering the allowance can cost a foothold inside the run-up,** which the pause offers as two
  seconds "to find the beat again". Allow 300, tap beats 0 to 160, pause at 37,089, set 0, resume
  and only listen. A combo of 161 and a foothold go while the page still says "Find the beat, and
  tap along…". At 300 beats a minute, going from 200 to 0 and starting to tap as the run-up ends
  costs the same. With Timing left at 200, that costs nothing. Should those beats be free?
- **A damaged link ends the climb that's under way.** Its best is kept, but it can't be resumed, and
  nothing is opened in its place. Should it only pause?

### Tried, with nothing wrong

- About 160 random climbs in both modes, with drops, second keys, strays, and pauses that change
  Timing. Clean ones lost no step. In each, the link had the same figures and spiral, the replay had
  the same score, and the title had the right best.
- Timing in a pause with real keys, clicks and touches: a held Escape, dragging the slider out of
  the dialog, and a double click on "Timing" or on "Done", which doesn't resume. Its buttons can be
  reached at eight sizes, down to 320 × 568 and 568 × 320.
- Links that are cut short, added to, or have absurd times; a link opened over Timing; Back and
  Forward. One of 100,000 moves opens in 3 seconds.
- Two tabs that take turns at a best, a reload in mid-climb, and a storage that's full from the
  start, where the page warns that it couldn't save.
- Eight seconds on the real clock at six points of an hour's climb. The sound started, and kept the
  same count of notes. The usual frame went from 17 to 26 ms, with no GPU.

I didn't try another browser, a real phone or loudspeaker, or two tabs saving in the same instant.
