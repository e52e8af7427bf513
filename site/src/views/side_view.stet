// The side view, which shows why a shot sees what it does.
import ../easel
import ../pictures/ink
import ../pictures/studio
import ../rules/stack { Color }
import ../session
import ../words
import ./canvas { Canvas }

pub view SideView() {
  live removed = easel.removed else session.broadcast.backdrop

  <section class="panel side-view" aria-label="Side view">
    <header>
      <h2>"Side view"</h2>
      <RemovalPicker removed={@removed} on.pick={easel.look_without(value)}/>
    </header>
    <Canvas
      shapes={studio.draw(session.game.painting, @removed, 1.0, easel.cursor)}
      role="img"
      aria-label="The three layers, without {@removed.name}"
    />
    <p class="sight">
      if easel.cursor is some(spot) {
        {words.of_sight(session.game.painting.stack(spot), @removed)}
      } else {
        "Point at a cell to look through it."
      }
    </p>
  </section>
}

pub view RemovalPicker(removed: Color, on.pick: Color) {
  <div class="removals" role="group" aria-label="Color to remove">
    <span aria-hidden="true">"Remove"</span>
    for color in Color.all {
      <button
        class="plain {color.name}"
        aria-label="Remove {color.name}"
        aria-pressed={color == removed}
        on.click={on.pick(color)}
      >
        <svg viewBox="0 0 24 24" aria-hidden="true"><path d={ink.symbol(:lit(color))}/></svg>
      </button>
    }
  </div>
}
