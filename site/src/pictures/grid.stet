// Where the cells of a square grid are, in a picture.
import ../rules/scene { Spot }
import ./shape { Area, Point }

// The grid starts at the picture's top left corner, and is `side` across.
pub data Grid { size: Int, side: F64 }

pub fn Grid.pitch(self) -> F64 { @side / F64(@size) }

pub fn Grid.area(self, spot: Spot) -> Area {
  pitch = @pitch()
  Area { x: F64(spot.column) * pitch, y: F64(spot.row) * pitch, width: pitch, height: pitch }
}
