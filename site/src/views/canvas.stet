// A square canvas that shows a picture, sharply, at whatever size the styles give it.
import browser
import ../pictures/shape { Point, Shape, extent }

pub view Canvas(shapes: List<Shape>, ...canvas) {
  var surface: HTMLCanvasElement? = none
  var device_pixels = 0

  fn measure(element: HTMLCanvasElement) {
    @device_pixels = (F64(element.client_width) * window.device_pixel_ratio).to_int_clamped(0, 4096)
  }

  fn follow_size(element: HTMLCanvasElement) {
    @surface = element
    ResizeObserver(_ => measure(element)).observe(element)

    // Another screen, or a zoom, can change the pixels and leave the size as it was.
    loop {
      _ = await window.match_media("(resolution: {window.device_pixel_ratio}dppx)").next_change()
      measure(element)
    }
  }

  task repaint {
    restart on shapes, @device_pixels

    if @surface is some(surface) { paint(surface, @device_pixels, shapes) }
  }

  <canvas ... on.mount={await follow_size(element)}></canvas>
}

// Where the pointer is in the picture. The handler's element has to be just the canvas's size.
pub fn point_of(x: F64, y: F64, width: F64) -> Point {
  Point { x: x * extent / width, y: y * extent / width }
}

fn paint(surface: HTMLCanvasElement, device_pixels: Int, shapes: [Shape]) {
  // Setting the size makes the browser lay out the page again, even if it's the same.
  if surface.width != device_pixels {
    surface.width = device_pixels
    surface.height = device_pixels
  }

  pen = surface.get_context("2d") else return
  scale = F64(device_pixels) / extent
  pen.set_transform(scale, 0, 0, scale, 0, 0)
  pen.clear_rect(0, 0, extent, extent)
  for shape in shapes {
    pen.save()
    pen.begin_path()
    draw(pen, shape)
    pen.restore()
  }
}

fn draw(pen: CanvasRenderingContext2D, shape: Shape) {
  match shape {
    :tile(area, radius, fill) => {
      pen.fill_style = fill
      pen.round_rect(area.x, area.y, area.width, area.height, radius)
      pen.fill()
    }
    :frame(area, radius, stroke, thickness) => {
      pen.stroke_style = stroke
      pen.line_width = thickness
      pen.round_rect(area.x, area.y, area.width, area.height, radius)
      pen.stroke()
    }
    :polygon(corners, fill, stroke) => {
      for corner in corners { pen.line_to(corner.x, corner.y) }
      pen.close_path()
      pen.fill_style = fill
      pen.fill()
      pen.stroke_style = stroke
      pen.line_width = 0.3
      pen.stroke()
    }
    :beam(from, to, stroke) => {
      pen.move_to(from.x, from.y)
      pen.line_to(to.x, to.y)
      pen.stroke_style = stroke
      pen.line_width = 0.9
      pen.line_cap = :round
      pen.stroke()
    }
    :number(value, area, fill) => {
      // Browsers have a smallest font, so the digit is drawn large and scaled down.
      pen.translate(area.center().x, area.center().y)
      pen.scale(area.height / 26.0, area.height / 26.0)
      pen.font = "700 20px system-ui, sans-serif"
      pen.text_align = :center
      pen.fill_style = fill
      pen.fill_text("{value}", 0, 7.2)
    }
    :symbol(outline, area, fill) => {
      pen.translate(area.x, area.y)
      pen.scale(area.width / 24.0, area.height / 24.0)
      pen.fill_style = fill
      pen.fill(Path2D(outline), :nonzero)
    }
  }
}
