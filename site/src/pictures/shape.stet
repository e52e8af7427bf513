// A picture is a list of shapes in a square, from back to front. Pictures are plain values, so a
// test can read one without a browser. views/canvas.stet puts them on the screen.

// The width and height of every picture.
pub const extent = 100.0

pub data Point { x: F64, y: F64 }
pub data Area { x: F64, y: F64, width: F64, height: F64 }

pub type Shape =
  | tile(area: Area, radius: F64, fill: Text)
  | frame(area: Area, radius: F64, stroke: Text, thickness: F64)
  | polygon(corners: List<Point>, fill: Text, stroke: Text)
  | beam(from: Point, to: Point, stroke: Text)
  | number(value: Int, area: Area, fill: Text)
  // The outline is an SVG path, in a square that's 24 across.
  | symbol(outline: Text, area: Area, fill: Text)

pub fn Area.center(self) -> Point { Point { x: @x + @width / 2.0, y: @y + @height / 2.0 } }

pub fn Area.inset(self, margin: F64) -> Area {
  Area {
    x: @x + margin,
    y: @y + margin,
    width: @width - 2.0 * margin,
    height: @height - 2.0 * margin,
  }
}

pub fn square_at(center: Point, side: F64) -> Area {
  Area { x: center.x - side / 2.0, y: center.y - side / 2.0, width: side, height: side }
}
