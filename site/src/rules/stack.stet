// The three cells that lie behind one pixel, and what a test shot makes of them.

pub type Color = green | blue | red | yellow

// The layers are listed from front to back.
pub type Layer = forecaster | desk | map

pub type Pixel = lit(Color) | black

// A cell that hasn't been painted is none.
pub data Stack { forecaster: Color? = none, desk: Color? = none, map: Color? = none }

pub fn Stack.at(self, layer: Layer) -> Color? {
  match layer {
    :forecaster => @forecaster
    :desk => @desk
    :map => @map
  }
}

pub fn Stack.painted(self, layer: Layer, color: Color?) -> Stack {
  claim result.at(layer) == color
  claim every other: Layer { other == layer or result.at(other) == @at(other) }

  match layer {
    :forecaster => Stack { ..self, forecaster: color }
    :desk => Stack { ..self, desk: color }
    :map => Stack { ..self, map: color }
  }
}

pub fn Stack.is_complete(self) -> Bool {
  @forecaster is not none and @desk is not none and @map is not none
}

// Whether every cell that's painted in `partial` has the same color here.
pub spec fn Stack.extends(self, partial: Stack) -> Bool {
  every layer: Layer { partial.at(layer) is none or @at(layer) == partial.at(layer) }
}

// The layer that stops the camera's view in the shot without `removed`, or none if it sees through
// all three. An unpainted cell stops it too.
pub fn Stack.frontmost(self, removed: Color) -> Layer? {
  if @forecaster != removed { return :forecaster }
  if @desk != removed { return :desk }
  if @map != removed { return :map }
  none
}

// What the shot without `removed` shows, or none while that depends on an unpainted cell.
pub fn Stack.pixel(self, removed: Color) -> Pixel? {
  // A pixel shows the frontmost color that hasn't been removed,
  claim every color: Color {
    (result == Pixel.lit(color))
      == (color != removed and any layer: Layer {
        @at(layer) == color
          and every front: Layer { Int(front) >= Int(layer) or @at(front) == removed }
      })
  }

  // or black if none is left.
  claim (result == Pixel.black) == every layer: Layer { @at(layer) == removed }
  claim if @is_complete() { result is not none }

  layer = @frontmost(removed) else return :black
  :lit(try @at(layer))
}

// A cell is revealed if giving it any other color would change at least one of the four shots.
pub fn Stack.is_revealed(self, layer: Layer) -> Bool {
  claim result == every color: Color {
    @at(layer) == color
      or any removed: Color { @painted(layer, color).pixel(removed) != @pixel(removed) }
  }

  Color.all.all(color => @at(layer) == color or not @looks_like(@painted(layer, color)))
}

fn Stack.looks_like(self, other: Stack) -> Bool {
  Color.all.all(removed => other.pixel(removed) == @pixel(removed))
}

// A preview never shows a pixel that painting the blank cells could change.
pub proof fn previews_are_final(partial: Stack, finished: Stack, removed: Color) {
  require finished.extends(partial)
  claim partial.pixel(removed) is none or finished.pixel(removed) == partial.pixel(removed)
}

// A cell that's covered in all four shots never counts as revealed.
pub proof fn covered_cells_are_not_revealed(stack: Stack) {
  require stack.is_complete() and stack.forecaster != stack.desk
  claim not stack.is_revealed(:map)
}
