// Works out which layer the player is following, from their latest taps.
//
// One tap can't tell: a beat of a slower layer is also a beat of every faster one. The spacing of
// several taps can. So a tap that leaves the followed layer's spacing only begins an attempt, which
// either becomes a shift or turns out to have been a slip.
import ./layers { Ladder, Shift, beat }

pub const taps_to_shift = 4

pub type Reading = held | slipped | shifted(Shift)

// An attempt at a shift, with the number of taps that it has so far.
pub data Attempt { shift: Shift, taps: Int, last_tick: Int }

// The ticks of the latest taps. It has one while the player is steady, more during an attempt, and
// none after a stray tap, a silence or a pause.
pub type Trail { pub readonly taps: List<Int> }
  claim @taps.size < taps_to_shift
  claim if @taps.size == 3 { @taps[2] - @taps[1] == @taps[1] - @taps[0] }

pub fn Trail.new() -> Trail { Trail { taps: [] } }

pub fn Trail.from(tick: Int) -> Trail { Trail { taps: [tick] } }

// A beat that only the faster layer has is a step only if it comes straight after the last one.
// Otherwise a badly timed tap would often pass for one.
pub fn Trail.admits(self, tick: Int, ladder: Ladder) -> Bool {
  tick.floor_mod(beat) == 0 or @taps.last() == tick - ladder.stride(:one_up)
}

pub fn Trail.attempt(self, ladder: Ladder) -> Attempt? {
  shift = try shift_of(try @spacing(), ladder, Shift.all)
  Attempt { shift, taps: @taps.size, last_tick: try @taps.last() }
}

// This holds from a step on a beat that only the faster layer has, until the move is made, broken
// off, called off or ended by a stumble.
pub fn Trail.is_moving_up(self, ladder: Ladder) -> Bool {
  claim result == (@taps.size > 1 and @taps[1] - @taps[0] == ladder.stride(:one_up))

  @attempt(ladder)?.shift == :up
}

// Takes in a tap on `tick`. `open` has the shifts that can be made just now. A tap that's in doubt
// can carry an attempt on, but leaves it to the next one to make the shift.
pub fn Trail.follow(
  edit self,
  tick: Int,
  ladder: Ladder,
  open: [Shift],
  is_in_doubt: Bool = false,
) -> Reading {
  // It's a shift just when this tap and the three before it are on an open layer's beats in a row,
  // and it isn't in doubt.
  claim every shift: Shift {
    (result == :shifted(shift))
      == (open.has(shift)
        and leads_up_to(old @taps, tick, ladder.stride(shift.layer))
        and not is_in_doubt)
  }

  claim (result == :slipped) == breaks_stride(old @taps, tick, ladder, open)

  // The trail holds nothing but the latest taps, with none left out.
  claim 1 <= @taps.size <= old @taps.size + 1 and @taps.last() == tick
  claim every back in 1..@taps.size {
    @taps[@taps.size - 1 - back] == (old @taps)[old @taps.size - back]
  }

  claim if result is not :shifted(_) { @taps == kept_after(old @taps, tick, ladder, open) }

  last = @taps.last() else {
    @taps = [tick]
    return :held
  }

  gap = tick - last
  breaks_attempt = @spacing() is some(spacing) and spacing != gap
  shift = shift_of(gap, ladder, open) else {
    @taps = [tick]
    return if breaks_attempt or gap != beat { :slipped } else { :held }
  }

  if breaks_attempt {
    @taps = [last, tick]
    :slipped
  } else if @taps.size + 1 < taps_to_shift {
    @taps.push(tick)
    :held
  } else if is_in_doubt {
    @taps = [@taps[1], last, tick]
    :held
  } else {
    @taps = [tick]
    :shifted(shift)
  }
}

fn Trail.spacing(self) -> Int? {
  if @taps.size < 2 { none } else { @taps[1] - @taps[0] }
}

fn shift_of(gap: Int, ladder: Ladder, among: [Shift]) -> Shift? {
  among.first_where(shift => ladder.stride(shift.layer) == gap)
}

pub spec fn leads_up_to(taps: [Int], tick: Int, stride: Int) -> Bool {
  taps.size == 3
    and taps[0] == tick - 3 * stride
    and taps[1] == tick - 2 * stride
    and taps[2] == tick - stride
}

// A tap has to keep the spacing of the attempt that's under way, if there is one. That has to be
// the followed layer's spacing or an open layer's.
pub spec fn breaks_stride(taps: [Int], tick: Int, ladder: Ladder, open: [Shift]) -> Bool {
  last = taps.last() else return false
  gap = tick - last
  taps.size > 1 and gap != last - taps[taps.size - 2]
    or gap != beat and every shift in open { gap != ladder.stride(shift.layer) }
}

// A tap at an open layer's spacing carries an attempt on or begins one, and any other starts
// afresh. Three are kept at most.
pub spec fn kept_after(taps: [Int], tick: Int, ladder: Ladder, open: [Shift]) -> [Int] {
  last = taps.last() else return [tick]
  if every shift in open { tick - last != ladder.stride(shift.layer) } { return [tick] }
  if breaks_stride(taps, tick, ladder, open) { return [last, tick] }
  taps[max(taps.size - 2, 0)..] + [tick]
}

// Whether the taps are `stride` apart, if the one at position `stray` is overlooked.
pub spec fn is_steady_but_for(taps: [Int], stray: Int, stride: Int) -> Bool {
  every i in 1..taps.size {
    i == stray or i - 1 == stray or taps[i] - taps[i - 1] == stride
  }
}
