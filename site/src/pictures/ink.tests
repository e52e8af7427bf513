import ../rules/scene { pixels }
import ../rules/stack { Color }

const styles: [u8] = embed "../../style.css"

// Which of red, green and blue are more than two thirds on.
fn channels(color: Str) -> List<Bool> {
  [1, 3, 5].map(at => (color[at..at + 2].parse_digits(16) else panic("it isn't a color")) > 170)
}

test "each color looks like its name" {
  expect channels(of(:lit(:red))) == [true, false, false]
  expect channels(of(:lit(:green))) == [false, true, false]
  expect channels(of(:lit(:blue))) == [false, false, true]
  expect channels(of(:lit(:yellow))) == [true, true, false]
  expect of(:black) == "#000000"
}

test "the brushes and headings have the pictures' colors" {
  color = Color.all[each(0..4)]
  expect styles.contains(".{color.name} \{ --ink: {of(:lit(color))} \}")
  expect legible(:lit(color)) == of(:lit(color))
}

test "no two kinds of pixel share a symbol or an ink" {
  expect pixels.map(pixel => symbol(pixel)) == [leaf, drop, bolt, sun, moon]
  expect Set.of(pixels.map(pixel => symbol(pixel))).size == 5
  expect Set.of(pixels.map(pixel => legible(pixel))).size == 5
}
