// The brushes.
import icons { Icon }
import ../pictures/ink
import ../rules/stack { Color }
import ../session

pub view Palette() {
  <div class="brushes" role="group" aria-label="Brush">
    for color in Color.all {
      <button
        class="plain brush {color.name}"
        aria-label="Paint {color.name}"
        aria-pressed={session.brush == color}
        on.click={session.choose_brush(color)}
      >
        <svg viewBox="0 0 24 24" aria-hidden="true"><path d={ink.symbol(:lit(color))}/></svg>
      </button>
    }
    <button
      class="plain brush eraser"
      aria-label="Erase"
      aria-pressed={session.brush is none}
      on.click={session.choose_brush(none)}
    >
      <Icon name={icons.eraser}/>
    </button>
  </div>
}
