// What the player is holding and looking at. None of it is saved, or undone.
import ./rules/scene { Cell, Spot }
import ./rules/stack { Color, Layer }

// The eraser is none.
pub var brush: Color? = :green
pub var is_pencil_on = false
pub var layer = Layer.forecaster
pub var cursor: Spot? = none

// The side view leaves out the show's backdrop until the player picks another color.
pub var removed: Color? = none

pub fn choose_brush(color: Color?) { @brush = color }

pub fn switch_pencil() { @is_pencil_on = not @is_pencil_on }

pub fn choose_layer(chosen: Layer) { @layer = chosen }

pub fn look_without(color: Color) { @removed = color }

// The cursor stays where it was when the pointer leaves a grid, so that its counts can be read.
pub fn point_at(spot: Spot?) {
  if spot is not none { @cursor = spot }
}

pub fn go_to(cell: Cell) {
  @layer = cell.layer
  @cursor = cell.spot
}

// The first press of an arrow key only brings the cursor into view.
pub fn move_cursor(down: Int, right: Int, size: Int) {
  @cursor = match @cursor {
    none => Spot { row: 0, column: 0 }
    some(spot) => Spot {
      row: (spot.row + down).clamp(0, size - 1),
      column: (spot.column + right).clamp(0, size - 1),
    }
  }
}

// A new show keeps only the brush and the pencil.
pub fn clear() {
  @layer = :forecaster
  @cursor = none
  @removed = none
}
