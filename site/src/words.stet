// Things in the game, put into words.
import ./rules/game { Game }
import ./rules/hint { Reason }
import ./rules/scene { Cell, Line, Spot, Tally, pixels }
import ./rules/stack { Color, Layer, Pixel, Stack }

pub table title(layer: Layer) -> Str {
  :forecaster => "Forecaster"
  :desk       => "Desk"
  :map        => "Map"
}

pub fn of_paint(color: Color?) -> Str { color?.name else "blank" }

pub fn of_pixel(pixel: Pixel) -> Str {
  match pixel {
    :lit(color) => color.name
    :black => "black"
  }
}

pub fn of_line(line: Line) -> Text {
  match line {
    :row(row) => "row {row + 1}"
    :column(column) => "column {column + 1}"
  }
}

// All of a shot's counts, for someone who can't see the canvas.
pub fn of_shot(game: Game, removed: Color) -> Text {
  lines = game.painting.lines().map(line => "{of_line(line)} has {of_counts(game, removed, line)}")
  "Without {removed.name}, {lines.join("; ")}."
}

fn of_counts(game: Game, removed: Color, line: Line) -> Text {
  var counts = List<Text>()
  for pixel in pixels {
    tally = Tally { removed, line, pixel }
    target = game.target(tally)
    shown = game.painting.count(tally)
    if shown > 0 {
      counts.push("{target} {of_pixel(pixel)} ({shown} showing)")
    } else if target > 0 {
      counts.push("{target} {of_pixel(pixel)}")
    }
  }

  counts.join(", ")
}

// A layer's cells, for someone who can't see the canvas.
pub fn of_layer(game: Game, layer: Layer) -> Text {
  colors = game.painting.spots().map(spot => of_paint(game.painting.at(Cell { layer, spot })))
  colors.chunks(game.puzzle.size()).map(row => row.join(" ")).join("; ")
}

pub fn of_cell(cell: Cell) -> Text {
  "{title(cell.layer)}, row {cell.spot.row + 1}, column {cell.spot.column + 1}"
}

pub fn of_contents(game: Game, cell: Cell) -> Text {
  given = if game.puzzle.is_given(cell) { ", given" } else { "" }
  crosses = game.crossed_out(cell).map(color => ", not {color.name}").join("")
  "{of_cell(cell)}: {of_paint(game.painting.at(cell))}{given}{crosses}"
}

pub fn of_sight(stack: Stack, removed: Color) -> Text {
  layer = stack.frontmost(removed) else return "Nothing is left here, so it's black."
  color = stack.at(layer) else return "The {layer.name} is blank here."
  "The camera sees the {layer.name}'s {color.name}."
}

pub fn of_reason(game: Game, reason: Reason) -> Text {
  Tally { removed, line, pixel } = reason.tally
  target = game.target(reason.tally)
  limit = if target == 0 { "has no" } else { "already has its {target}" }
  effect = if pixel == :lit(reason.color) { "" } else { "it would show {of_pixel(pixel)}, but " }
  place = "in the shot without {removed.name}, {of_line(line)}"
  "Not {reason.color.name}: {effect}{place} {limit} {of_pixel(pixel)}."
}
