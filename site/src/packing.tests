import ./beats { every_nth }
import ./ghost
import ./samples { beats_of_a, climb_a, packed, ragged, stepped_off }

const alphabet = "ABCDEFGHIJKLMNOPQRSTUVWXYZabcdefghijklmnopqrstuvwxyz0123456789-_"

test "any climb that's packed comes back exactly" (mode: Mode, seed: u64) {
  (recording, _) = ragged(mode, seed)
  expect unpack(packed(recording)) == recording
}

// People have these in their links and their browsers, so they have to go on opening.
test "the format, worked by hand" {
  var recording = Recording(:endless)
  recording.tap(-20)
  recording.tap(298)
  recording.pause(300)
  recording.advance(3000)
  recording.stop(3100)
  expect packed(recording) == "AZ8B8BMU4qgBpganCv92"
  expect packed(stepped_off([], -2000, mode: :sprint)) == "AAbKt7qo"
  expect unpack("AZ8B8BMU4qgBpganCv92") == recording
}

// This was packed when only a pause in a move up was a move. It was paused in one, then in a drop
// that it went on to finish, then before a broken stride, and last in a move up that it ended from.
test "a climb from before every pause called off a shift opens as it was played" {
  text = "AQCAJYAk0BGUA6gOmCLwQeg-iDy4OfhRmBrgGfwIBipddXc"
  recording = unpack(text) else panic("it was played")
  tally = recording.climb.tally
  expect (tally.score, tally.steps.size, tally.footing) == (110, 12, 5)
  expect tally.steps[8].step.shift == :half and tally.stumbles.size == 1
  expect packed(recording) == text
}

// The three lengths end their base64 in each of the ways that it can end.
test "a climb that's cut short anywhere, or has any one character changed, is refused" {
  set_time_limit(120s)
  text = packed(stepped_off(beats_of_a()[..each(94, 95, 96)], 31_800))
  expect unpack(text) is not none and unpack("{text}A") is none
  for at in 0..text.size {
    expect unpack(text[..at]) is none and unpack("{text[..at]}{text[at + 1..]}") is none
    for other in "{alphabet}+/=% é".chars {
      if other == Char(text[at]) { continue }
      expect unpack("{text[..at]}{other}{text[at + 1..]}") is none
    }
  }
}

test "moves that nobody could have made are refused, even with the right check" {
  moves = climb_a().moves
  expect unpack(text_of(:endless, moves)) == climb_a()
  expect unpack(text_of(:endless, moves[..96])) is none
  expect unpack(text_of(:endless, moves[..50] + moves[49..])) is none
}

test "any numbers at all, with the right check, are refused or make a climb that packs again" (
  mode: u8,
  numbers: List<Int>,
) {
  var bytes: List<u8> = [mode % 3]
  for number in numbers { leb128.put_zigzag(edit bytes, number) }
  bytes.put_le32(crc.crc32(0, bytes))
  text = codec.base64_url(bytes)
  if unpack(text) is some(found) { expect pack(found) == text }
}

// This sprint stays between 260 and 520 beats a minute.
test "a clean sprint of 600 steps leaves 300 of a link's 2,000 characters for the site" {
  beats = every_nth(1, 0, 160)
    + every_nth(2, 162, 350)
    + every_nth(4, 354, 734)
    + every_nth(8, 742, 1510)
    + every_nth(16, 1526, 2270)
  sprint = stepped_off(beats, 91_000, mode: :sprint)
  steps = sprint.climb.tally.steps.size
  expect sprint.climb.ending?.cause == :summit and sprint.climb.tally.combo == steps
  expect packed(sprint).size * 600 / steps <= 1700
}

test "an hour's climb comes back exactly" {
  set_time_limit(120s)
  var recording = Recording(:endless)
  ghost.play(edit recording, 3_600_000)
  recording.stop(3_600_000)
  expect unpack(packed(recording)) == recording
}

// Stray taps at one moment cost a single foothold.
test "a climb of 100,000 moves can be packed, and one of any more is refused both ways" {
  set_time_limit(120s)
  size = each(100_000, 100_001)
  var recording = Recording(:endless)
  for _ in 1..size { recording.tap(150) }
  recording.stop(200)
  expect recording.moves.size == size
  expect (pack(recording) is none) == (size > 100_000)
  expect (unpack(text_of(:endless, recording.moves)) is none) == (size > 100_000)
}
