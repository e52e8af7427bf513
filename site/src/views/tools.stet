// The brushes and the pencil, and the buttons that change the painting as a whole.
import icons { Icon }
import ../easel
import ../history
import ../pictures/ink
import ../rules/stack { Color }
import ../session
import ../stroke
import ./hints
import ./presses { MoveButton }

pub view Palette() {
  <div class="brushes" role="group" aria-label="Brush">
    for color in Color.all {
      <button
        class="plain brush {color.name}"
        aria-label="Paint {color.name}"
        aria-pressed={easel.brush == color}
        on.click={easel.choose_brush(color)}
      >
        <svg viewBox="0 0 24 24" aria-hidden="true"><path d={ink.symbol(:lit(color))}/></svg>
        <small aria-hidden="true">"{Int(color) + 1}"</small>
      </button>
    }
    <button
      class="plain brush eraser"
      aria-label="Erase"
      aria-pressed={easel.brush is none}
      on.click={easel.choose_brush(none)}
    >
      <Icon name={icons.eraser}/>
      <small aria-hidden="true">"5"</small>
    </button>
    <button
      class="plain brush pencil"
      aria-label="Pencil"
      aria-pressed={easel.is_pencil_on}
      data-tip="Pencil"
      data-tip-keys="P"
      on.click={stroke.switch_pencil()}
    >
      <Icon name={icons.pencil}/>
      <small aria-hidden="true">"P"</small>
    </button>
  </div>
}

pub view Tools() {
  <div class="tools">
    <MoveButton
      class="icon"
      aria-label="Undo"
      data-tip="Undo"
      data-tip-keys="Z"
      disabled={not history.can_undo}
      on.move={session.retrace(:undo)}
    >
      <Icon name={icons.undo_2}/>
    </MoveButton>
    <MoveButton
      class="icon"
      aria-label="Redo"
      data-tip="Redo"
      data-tip-keys="Y"
      disabled={not history.can_redo}
      on.move={session.retrace(:redo)}
    >
      <Icon name={icons.redo_2}/>
    </MoveButton>
    <MoveButton
      class="icon"
      aria-label="Start over"
      data-tip="Start over"
      disabled={not session.game.is_started()}
      on.move={session.start_over()}
    >
      <Icon name={icons.trash_2}/>
    </MoveButton>
    <button class="ask" disabled={session.is_solved} on.click={hints.ask()}>
      <Icon name={icons.lightbulb}/>"Hint"
    </button>
    <MoveButton
      data-tip="Paint the cells that have three crosses"
      data-tip-keys="F"
      disabled={not session.can_fill_in}
      on.move={session.fill_in()}
    >
      "Fill in"
    </MoveButton>
  </div>
}
