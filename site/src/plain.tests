// The brief's rules, worked out slowly from a scene's letters alone, to check pictures against.
// Each cell or pixel is G, B, R or Y, or K for black, or a dot if it isn't known.
import ./rules/stack { Pixel }

pub table pixel_named(letter: u8) -> Pixel {
  'G'  => :lit(:green)
  'B'  => :lit(:blue)
  'R'  => :lit(:red)
  'Y'  => :lit(:yellow)
  else => :black
}

// What a shot counts, in the order of its lanes.
pub fn kinds(removed: u8) -> List<u8> { "GBRYK".bytes.filter(kind => kind != removed) }

// A shot's pixels, in reading order.
pub fn shot(drawing: Str, removed: u8) -> List<u8> {
  letters = drawing.replace(" ", "")
  area = letters.size / 3
  List.filled_by(area, i => {
    [letters[i], letters[area + i], letters[2 * area + i]].first_where(it => it != removed) else 'K'
  })
}

// How many pixels of this kind each row has, and then each column.
pub fn counts(pixels: [u8], size: Size, kind: u8) -> List<Int> {
  var found = List.filled(2 * size, 0)
  for i, pixel in pixels {
    if pixel == kind {
      found[i / size] += 1
      found[size + i % size] += 1
    }
  }

  found
}
