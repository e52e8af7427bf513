import ../rules/scene { Scene, Spot }
import ../rules/stack { Color }

// A scene with its story. `opening` is said while the player paints, and `forecast` once it's
// solved, when it goes on air with `backdrop` removed, and a smile on the forecaster's cells
// in `face`. The scene is the answer, so it leaves this folder only inside a puzzle.
pub type Broadcast {
  pub title: Text,
  pub opening: Text,
  pub forecast: Text,
  pub backdrop: Color,
  internal scene: Scene,
  pub face: List<Spot>,
}
