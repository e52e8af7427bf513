// Reads a digit or a symbol from a canvas's own pixels, by finding the pattern that it's most like.
// A mark is first stretched to the patterns' size. The digits are in the machine's own font, and
// these patterns read DejaVu Sans and Liberation Sans. A very different font may need others.
import test_tabs { BrowserTab, TestColor, css }

const digits = """
  .#####. #####.. ######. .#####. ...###. ####### ..####. ####### .#####. .####..
  .#####. #####.. ####### ####### ..####. ######. .###.## ####### ###.### ###.##.
  ##...## ...##.. .....## .....## ..####. ##..... ##..... ....##. ##...## ##...##
  ##...## ...##.. ....### ....### .##.##. ######. ######. ....##. ###.##. ##...##
  ##...## ...##.. ...###. ..####. .#..##. ##.#### ####### ...##.. .#####. #######
  ##...## ...##.. ..###.. ....### ##..##. .....## ##...## ..###.. ##...## .######
  ##...## ...##.. .###... .....## ####### .....## ##...## ..##... ##...## .....##
  ###.### ..###.. ###.... ###.### ....##. ###.### ###.### ..##... ##...## .#.###.
  .#####. ####### ####### ######. ....##. ######. .#####. .###... .#####. .#####.
  """

// The leaf, the drop, the bolt, the sun and the moon.
const symbols = """
  ....### ...#... ...##.. ...#... ..#....
  .###### .#####. ..###.. .#####. .##....
  .###### .#####. .###... .#####. ###....
  .#####. ####### ######. ####### ####...
  .#####. ####### ..####. .#####. #######
  .#####. .#####. ..###.. .#####. .#####.
  #...... ..###.. ..#.... ...#... ..###..
  """

// A mark is sampled at this many points each way, in a square that just fits inside a count's disc.
const samples = 15
const reach = 2.5

// `x` and `y` are the mark's middle, as percentages of the canvas's width.
pub fn digit_at(tab: BrowserTab, panel: Str, x: F64, y: F64) -> Int {
  // The very edge of a round digit may catch one sample or none, which mustn't change its size.
  likest(mark_at(tab, panel, x, y), digits, strays: 1)
}

// The letter of the kind of pixel whose symbol is there.
pub fn symbol_at(tab: BrowserTab, panel: Str, x: F64, y: F64) -> u8 {
  "GBRYK"[likest(mark_at(tab, panel, x, y), symbols)]
}

// The row and column of each sample that stands out from the background.
fn mark_at(tab: BrowserTab, panel: Str, x: F64, y: F64) -> List<(Int, Int)> {
  canvas = css("{panel} canvas")
  scale = tab.bounding_box(canvas).width / 100.0
  var colors = List<TestColor>()
  for row in 0..samples {
    for column in 0..samples {
      colors.push(tab.color_at(canvas, (x + offset(column)) * scale, (y + offset(row)) * scale))
    }
  }

  contrasts = colors.map(color => contrast(color, colors[0]))
  strongest = contrasts.max() else panic("there are samples")
  if strongest < 40 { panic("nothing can be read at {x}, {y} in {panel}") }
  var mark = List<(Int, Int)>()
  for i, found in contrasts {
    if 2 * found > strongest { mark.push((i / samples, i % samples)) }
  }

  mark
}

fn offset(sample: Int) -> F64 { reach * (2.0 * F64(sample) / F64(samples - 1) - 1.0) }

// How far apart two colors look on a black page.
fn contrast(a: TestColor, b: TestColor) -> Int {
  [(a.r, b.r), (a.g, b.g), (a.b, b.b)].sum(pair => (pair.0 * a.a - pair.1 * b.a).abs()) / 255
}

// The position of the pattern that differs from the mark in the fewest places.
fn likest(mark: [(Int, Int)], patterns: Str, strays: Int = 0) -> Int {
  (top, height) = span(mark.map(point => point.0), strays)
  (left, width) = span(mark.map(point => point.1), strays)
  rows = patterns.lines().map(line => line.words().list())
  (pattern_height, pattern_width) = (rows.size, rows[0][0].size)
  var differences = List.filled(rows[0].size, 0)
  for y in 0..height * pattern_height {
    for x in 0..width * pattern_width {
      is_inked = mark.has((top + y / pattern_height, left + x / pattern_width))
      for i, pattern in rows[y / height] {
        if is_inked != (pattern[x / width] == '#') { differences[i] += 1 }
      }
    }
  }

  differences.find(differences.min() else 0) else panic("there are patterns")
}

// Where these numbers start and how far they run, leaving out `strays` of them at each end.
fn span(numbers: [Int], strays: Int) -> (Int, Int) {
  sorted = numbers.sorted()
  (first, last) = (sorted[strays], sorted[sorted.size - 1 - strays])
  (first, last - first + 1)
}
