// A test shot: a preview of the player's painting, with the counts that it has to meet. Each kind
// of pixel has a lane, which runs down the right side for the rows and along the bottom for the
// columns.
import ../rules/game { Game, Standing }
import ../rules/hint { Reason }
import ../rules/scene { Line, Spot, Tally, pixels }
import ../rules/stack { Color, Pixel }
import ./grid { Grid }
import ./ink
import ./shape { Area, Point, Shape, extent, square_at }

const screen_side = 64.0
const first_lane = 66.0
const lane_width = 8.5
const chip_side = 7.6

pub fn screen(size: Int) -> Grid { Grid { size, side: screen_side } }

// What a shot can show, which is anything but the color that it removes.
pub fn lanes(removed: Color) -> List<Pixel> { pixels.filter(pixel => pixel != :lit(removed)) }

pub fn draw(game: Game, removed: Color) -> List<Shape> {
  grid = screen(game.puzzle.size())
  var shapes = List<Shape>()
  for spot in game.painting.spots() {
    shapes += preview(game.painting.stack(spot).pixel(removed), grid.area(spot))
  }

  for lane, pixel in lanes(removed) {
    shapes += lane_backing(lane, pixel)
    for line in game.painting.lines() {
      tally = Tally { removed, line, pixel }
      shapes += chip(chip_area(grid, lane, line), pixel, game.target(tally), game.standing(tally))
    }
  }

  shapes
}

// Outlines the cursor's row and column, out to the ends of their counts.
pub fn draw_cursor(size: Int, cursor: Spot?) -> List<Shape> {
  area = screen(size).area(cursor else return [])
  guide = ink.faded(ink.white, 0.55)
  [
    :frame(Area { ..area, x: 0.0, width: extent }.inset(0.2), 1.0, guide, 0.4),
    :frame(Area { ..area, y: 0.0, height: extent }.inset(0.2), 1.0, guide, 0.4),
    :frame(area.inset(0.4), 0.6, ink.white, 0.9),
  ]
}

// Rings those of a hint's counts that are in this shot.
pub fn draw_reasons(size: Int, removed: Color, reasons: [Reason]) -> List<Shape> {
  reasons.filter(reason => reason.tally.removed == removed).map(reason => {
    lane = lanes(removed).find(reason.tally.pixel) else panic("a shot can't show what it removes")
    Shape.frame(chip_area(screen(size), lane, reason.tally.line), chip_side / 2.0, ink.hint, 1.1)
  })
}

fn preview(pixel: Pixel?, area: Area) -> List<Shape> {
  inner = area.inset(0.2)
  shown = pixel else return static_noise(inner)
  symbol_ink = if shown == :black { ink.blank } else { ink.shade }
  [
    :tile(inner, 0.6, ink.of(shown)),
    :symbol(ink.symbol(shown), square_at(area.center(), area.width * 0.45), symbol_ink),
  ]
}

// A pixel that isn't known yet looks like a television with no signal.
fn static_noise(area: Area) -> List<Shape> {
  var shapes: List<Shape> = [:tile(area, 0.6, ink.blank)]
  bands = (area.height / 1.5).to_int_clamped(1, 20)
  height = area.height / F64(bands)
  for band in 0..bands {
    y = area.y + F64(band) * height
    flicker = ((area.x * 12.9 + y * 78.2).sin() * 437.5).abs() % 1.0
    shapes.push(
      :tile(Area { ..area, y, height: height * 0.6 }, 0.0, ink.faded(ink.white, flicker * 0.11))
    )
  }

  shapes
}

fn lane_middle(lane: Int) -> F64 { first_lane + (F64(lane) + 0.5) * lane_width }

// The lane's symbol sits at the corner where it turns.
fn lane_backing(lane: Int, pixel: Pixel) -> List<Shape> {
  corner = square_at(Point { x: lane_middle(lane), y: lane_middle(lane) }, chip_side)
  tint = ink.faded(ink.legible(pixel), 0.09)
  [
    :tile(Area { ..corner, y: 0.0, height: corner.y + chip_side }, 0.0, tint),
    :tile(Area { ..corner, x: 0.0, width: corner.x }, 0.0, tint),
    :symbol(ink.symbol(pixel), corner.inset(1.1), ink.legible(pixel)),
  ]
}

fn chip_area(grid: Grid, lane: Int, line: Line) -> Area {
  along = (F64(line.number()) + 0.5) * grid.pitch()
  center = match line {
    :row(_) => Point { x: lane_middle(lane), y: along }
    :column(_) => Point { x: along, y: lane_middle(lane) }
  }

  square_at(center, chip_side)
}

// A count is lit until it's met, and turns into a white alarm if it's overrun.
fn chip(area: Area, pixel: Pixel, target: Int, standing: Standing) -> List<Shape> {
  match standing {
    :short => [:tile(area, chip_side / 2.0, ink.legible(pixel)), :number(target, area, ink.dark)]
    :met => [
      :number(target, area, ink.faded(ink.legible(pixel), if target == 0 { 0.4 } else { 0.85 })),
    ]
    :over => [
      :tile(area, 0.6, ink.white),
      :frame(area, 0.6, ink.alarm, 1.0),
      :number(target, area, ink.alarm),
    ]
  }
}
