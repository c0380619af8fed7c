// The layers of drums, and the whole numbers that tie their speeds together.
//
// No layer has a clock of its own. They're all counted in the ticks of one pulse, and a layer
// strikes on every tick that its stride divides. So they can't drift apart, however long they play.

// The ticks in one beat of the followed layer. It can be split in two or three, three times over.
pub const beat = 216

// Layers are named by where they stand to the one that the player follows, from fast to slow.
pub type Layer = three_up | two_up | one_up | followed | half | third

// The layers that a player can move to.
pub table Shift | layer: Layer {
  up            | :one_up
  half          | :half
  third         | :third
}

// How many beats of a faster layer fit in one beat of the layer below it.
pub type Split = Int where 2 <= it <= 3

// The faster layers are those that the player has left behind, so their splits depend on the climb.
pub data Ladder { one_up: Split = 2, two_up: Split = 2, three_up: Split = 2 }

// The ticks from one of a layer's beats to the next.
pub fn Ladder.stride(self, layer: Layer) -> Int {
  claim result > 0

  // Every layer is a whole number of times faster or slower than the followed one.
  claim beat % result == 0 or result % beat == 0

  match layer {
    :three_up => beat / @one_up / @two_up / @three_up
    :two_up => beat / @one_up / @two_up
    :one_up => beat / @one_up
    :followed => beat
    :half => 2 * beat
    :third => 3 * beat
  }
}

// Only three faster layers are kept, since a fourth would be too fast to hear.
pub fn Ladder.after(self, shift: Shift) -> Ladder {
  match shift {
    :up => Ladder { one_up: @two_up, two_up: @three_up }
    :half => Ladder { one_up: 2, two_up: @one_up, three_up: @two_up }
    :third => Ladder { one_up: 3, two_up: @one_up, three_up: @two_up }
  }
}

// What the followed layer is called once the player has left it by `shift`.
pub fn Ladder.left_behind(self, shift: Shift) -> Layer {
  if shift != :up { :one_up } else if @one_up == 2 { :half } else { :third }
}

// Nothing is lost to rounding: each layer is exactly two or three times as fast as the next.
pub proof fn ratios_are_exact(ladder: Ladder) {
  claim ladder.stride(:three_up) * ladder.three_up == ladder.stride(:two_up)
  claim ladder.stride(:two_up) * ladder.two_up == ladder.stride(:one_up)
  claim ladder.stride(:one_up) * ladder.one_up == ladder.stride(:followed)
  claim ladder.stride(:followed) * 2 == ladder.stride(:half)
  claim ladder.stride(:followed) * 3 == ladder.stride(:third)
}

// A shift renames the layers, and the one that's left keeps its ratio to the one that's joined.
pub proof fn a_shift_keeps_the_ratio(ladder: Ladder, shift: Shift) {
  claim ladder.after(shift).stride(ladder.left_behind(shift)) * ladder.stride(shift.layer)
    == beat * beat
}

// So do the faster layers, which each move one place.
pub proof fn a_shift_keeps_the_faster_layers(ladder: Ladder, shift: Shift) {
  spec (shifted, joined) = (ladder.after(shift), ladder.stride(shift.layer))
  claim if shift == :up {
    shifted.stride(:one_up) * joined == ladder.stride(:two_up) * beat
      and shifted.stride(:two_up) * joined == ladder.stride(:three_up) * beat
  } else {
    shifted.stride(:two_up) * joined == ladder.stride(:one_up) * beat
      and shifted.stride(:three_up) * joined == ladder.stride(:two_up) * beat
  }
}
