import ../rules/scene { Scene, Spot }
import ../rules/stack { Color }

// A scene with its story. `opening` is said while the player paints, and `forecast` once it's
// solved, when it goes on air with `backdrop` removed, and a smile on the forecaster's cells
// in `face`.
pub data Broadcast {
  title: Text,
  opening: Text,
  forecast: Text,
  backdrop: Color,
  scene: Scene,
  face: List<Spot>,
}
