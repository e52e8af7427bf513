// The brief's rules, worked out slowly from a scene's letters alone, to check pictures against.
// Each cell or pixel is G, B, R or Y, or K for black, or a dot if it isn't known.
import ../rules/stack { Pixel }

pub table pixel_named(letter: u8) -> Pixel {
  'G'  => :lit(:green)
  'B'  => :lit(:blue)
  'R'  => :lit(:red)
  'Y'  => :lit(:yellow)
  else => :black
}

// What a shot counts, in the order of its lanes.
pub fn kinds(removed: u8) -> List<u8> { "GBRYK".bytes.filter(kind => kind != removed) }

// A shot's pixels, in reading order.
pub fn shot(drawing: Str, removed: u8) -> List<u8> {
  letters = drawing.replace(" ", "")
  area = letters.size / 3
  List.filled_by(area, i => {
    [letters[i], letters[area + i], letters[2 * area + i]].first_where(it => it != removed) else 'K'
  })
}

// How many pixels of this kind each row has, and then each column.
pub fn counts(pixels: [u8], size: Size, kind: u8) -> List<Int> {
  var found = List.filled(2 * size, 0)
  for i, pixel in pixels {
    if pixel == kind {
      found[i / size] += 1
      found[size + i % size] += 1
    }
  }

  found
}

// The rows and columns of the cells along a line between two pixels, in order. A cell has its top
// and left edges, but not its corners. The steps land on every edge that's crossed, and between.
pub fn cells_along(from: (Int, Int), to: (Int, Int), pitch: Int, size: Int) -> List<(Int, Int)> {
  (right, down) = (to.0 - from.0, to.1 - from.1)
  steps = 2 * max(right.abs(), 1) * max(down.abs(), 1)
  var found = List<(Int, Int)>()
  for step in 0..=steps {
    (x, y, side) = (from.0 * steps + right * step, from.1 * steps + down * step, pitch * steps)
    is_corner = x % side == 0 and y % side == 0
    if is_corner or not (0 <= x < size * side and 0 <= y < size * side) { continue }
    if not found.has((y / side, x / side)) { found.push((y / side, x / side)) }
  }

  found
}
