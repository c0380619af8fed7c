// The colors of the stair and the spiral. A step's color tells its pace, from cool to hot.
import ./layers { Shift }

pub data Color { r: F64, g: F64, b: F64 }

pub const night = Color { r: 13.0, g: 12.0, b: 36.0 }
pub const white = Color { r: 255.0, g: 250.0, b: 240.0 }

// These four match the colors of the same names in style.css.
pub const hot = Color { r: 255.0, g: 109.0, b: 140.0 }
pub const half = Color { r: 120.0, g: 200.0, b: 255.0 }
pub const third = Color { r: 206.0, g: 156.0, b: 255.0 }
pub const rival = Color { r: 166.0, g: 240.0, b: 78.0 }

const heat_stops = [
  (100.0, Color { r: 58.0, g: 205.0, b: 180.0 }),
  (220.0, Color { r: 250.0, g: 216.0, b: 110.0 }),
  (340.0, Color { r: 255.0, g: 140.0, b: 70.0 }),
  (480.0, Color { r: 255.0, g: 66.0, b: 108.0 }),
]

pub fn heat(pace: F64) -> Color {
  var color = heat_stops[0].1
  for i in 1..heat_stops.size {
    (from, until) = (heat_stops[i - 1].0, heat_stops[i].0)
    color = color.toward(heat_stops[i].1, ((pace - from) / (until - from)).clamp(0.0, 1.0))
  }

  color
}

pub fn Color.toward(self, other: Color, share: F64) -> Color {
  Color {
    r: @r + (other.r - @r) * share,
    g: @g + (other.g - @g) * share,
    b: @b + (other.b - @b) * share,
  }
}

pub fn Color.css(self, opacity: F64 = 1.0) -> Text {
  "rgb({@r.round()} {@g.round()} {@b.round()} / {opacity.to_fixed(2)})"
}

pub fn of_shift(shift: Shift) -> Color {
  match shift {
    :up => white
    :half => half
    :third => third
  }
}
