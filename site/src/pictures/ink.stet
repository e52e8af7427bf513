// The pictures' colors. Each kind of pixel also has a symbol, for people who can't tell them apart.
import ../rules/stack { Pixel }

pub const white = "#ffffff"
pub const dark = "#0b0e1a"
pub const blank = "#272e48"
pub const hint = "#7df3ff"
pub const alarm = "#e0007a"

// A symbol is a darker shade of the cell that it's on.
pub const shade = "#0b0e1a4d"

pub table of(pixel: Pixel) -> Str {
  :lit(:green)  => "#2fc76e"
  :lit(:blue)   => "#4596ff"
  :lit(:red)    => "#ff5d5d"
  :lit(:yellow) => "#ffd23f"
  :black        => "#000000"
}

// Black can't be read on a dark page, so gray stands for it in text.
pub fn legible(pixel: Pixel) -> Str {
  if pixel == :black { "#aab2cc" } else { of(pixel) }
}

// Adds an opacity, from 0 to 1, to one of the six-digit colors above.
pub fn faded(color: Str, opacity: F64) -> Text {
  "{color}{(opacity * 255.0).to_int_clamped(0, 255).hex(2)}"
}

const leaf = "M21 3C9 3 4 8 4 15c0 1 .2 2 .6 3L2.5 20 4 21.5 6 19.4c1 .4 2 .6 3 .6 7 0 12-5 12-17z"
const drop = "M12 2c3 4.5 7 8.5 7 13a7 7 0 0 1-14 0c0-4.5 4-8.5 7-13z"
const bolt = "M14.5 1 4 14h6.5L9 23 20 9.5h-6.8z"

const sun = "M12 1l2.7 4.5 5.1-1.3-1.3 5.1L23 12l-4.5 2.7 1.3 5.1-5.1-1.3L12 23"
  + "l-2.7-4.5-5.1 1.3 1.3-5.1L1 12l4.5-2.7-1.3-5.1 5.1 1.3z"

const moon = "M11 3a9 9 0 1 0 10 11A8 8 0 0 1 11 3z"

pub table symbol(pixel: Pixel) -> Str {
  :lit(:green)  => leaf
  :lit(:blue)   => drop
  :lit(:red)    => bolt
  :lit(:yellow) => sun
  :black        => moon
}
