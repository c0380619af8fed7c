// Packs a finished climb into text that suits a link or the browser's storage.
//
// It's base64 of a byte for the mode, a varint for each move, and a CRC-32 of all that. A move's
// number is four times the milliseconds since the move before, plus its kind, so a clean step takes
// two bytes. No figure is packed, since the rules work them all out again.
import codec
import crc
import leb128
import ./climb { Mode }
import ./recording { Kind, Move, Recording }

// This is enough for an hour at 27 taps a second, and bounds the work that a link can ask for.
pub const most_moves = 100_000

const check_size = 4

// Saved climbs and links depend on these numbers. A change to the rules that judges old moves
// differently needs new ones for the modes.
const modes = [Mode.sprint, :endless]
const kinds = [Kind.tap, :wait, :pause, :stop]

// This is none if the climb is too long.
pub fn pack(recording: Recording) -> Text? {
  claim (result is none) == (recording.moves.size > 100_000)

  if recording.moves.size > most_moves { return none }
  text_of(recording.climb.mode, recording.moves)
}

// This is none if the text is cut short or changed, or its climb is impossible.
pub fn unpack(text: Str) -> Recording? {
  claim if result is some(found) { found.climb.ending is not none }

  bytes = try codec.from_base64_exact(text, codec.base64_url_safe)
  if bytes.size <= check_size { return none }
  body = bytes[..bytes.size - check_size]
  if bytes.le32(body.size) != crc.crc32(0, body) { return none }

  var moves = List<Move>(), at = 1, time = 0
  while at < body.size {
    if moves.size == most_moves { return none }
    number = leb128.from_zigzag(try leb128.read(body, edit at))
    time = try time.checked_add(number.floor_div(kinds.size))
    moves.push(Move { kind: kinds[number.floor_mod(kinds.size)], time })
  }

  Recording.of(try modes.get(body[0]), moves)
}

fn text_of(mode: Mode, moves: [Move]) -> Text {
  var bytes: List<u8> = [u8(modes.find(mode) else panic("every mode is listed"))], time = 0
  for move in moves {
    kind = kinds.find(move.kind) else panic("every kind is listed")
    leb128.put_zigzag(edit bytes, (move.time - time) * kinds.size + kind)
    time = move.time
  }

  bytes.put_le32(crc.crc32(0, bytes))
  codec.base64_url(bytes)
}
