// Things in the game, put into words.
import ./rules/game { Game }
import ./rules/scene { Line, Tally, pixels }
import ./rules/stack { Color, Pixel }

pub fn of_pixel(pixel: Pixel) -> Str {
  match pixel {
    :lit(color) => color.name
    :black => "black"
  }
}

pub fn of_line(line: Line) -> Text {
  match line {
    :row(row) => "row {row + 1}"
    :column(column) => "column {column + 1}"
  }
}

// All of a shot's counts, for someone who can't see the canvas.
pub fn of_shot(game: Game, removed: Color) -> Text {
  lines = game.painting.lines().map(line => "{of_line(line)} has {of_counts(game, removed, line)}")
  "Without {removed.name}, {lines.join("; ")}."
}

fn of_counts(game: Game, removed: Color, line: Line) -> Text {
  var counts = List<Text>()
  for pixel in pixels {
    tally = Tally { removed, line, pixel }
    target = game.target(tally)
    shown = game.painting.count(tally)
    if shown > 0 {
      counts.push("{target} {of_pixel(pixel)} ({shown} showing)")
    } else if target > 0 {
      counts.push("{target} {of_pixel(pixel)}")
    }
  }

  counts.join(", ")
}
