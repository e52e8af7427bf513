// How to play, beside a finished scene to try the test shots on.
import widgets/dialog
import widgets/shortcuts
import ../keys
import ../pictures/shape { Shape }
import ../pictures/studio
import ../rules/scene { Spot }
import ../rules/stack { Color }
import ../saving
import ../shows/week { side_by_side }
import ./canvas { Canvas }
import ./side_view { RemovalPicker }
import ./warnings { UnreadSave }

const sample = side_by_side("""
  GYGGG  GGGGG  BBBYY
  RRRGG  GGGGG  BBBYY
  RRGGG  GGGGG  BBBBB
  RRGGG  GGGGR  BBBBB
  RRGGG  YYYYY  GGGGG
  """)

fn sample_picture(removed: Color, spread: F64) -> List<Shape> {
  studio.draw(sample, removed, spread, none)
    + studio.draw_face(sample, removed, spread, [Spot { row: 0, column: 1 }])
}

pub view Help(on.close) {
  <dialog.Dialog class="help" aria-label="How to play" on.close={on.close()}>
    // The help opens by itself if no save can be read, and would cover the page's own message.
    if saving.has_unread_save { <UnreadSave/> }
    <Demonstration/>
    <div class="lesson">
      <h2>"How to play"</h2>
      <p>
        "A forecaster stands in front of a desk, which stands in front of a map. "
        <strong>"Paint all three layers so that the four test shots match their counts."</strong>
      </p>
      <p>
        "Each shot makes one color see-through. A pixel shows the frontmost color that's left, "
        "or black if there's none. The counts say how much of each color a row or column shows."
      </p>
      <ul class="legend">
        <li>
          <span class="count short">"2"</span>"This line needs more blue, to make two in all."
        </li>
        <li><span class="count met">"2"</span>"It has its two, so no other pixel can be blue."</li>
        <li><span class="count over">"2"</span>"It has too many. Something is wrong."</li>
      </ul>
      <p>
        "Cells with a padlock are given. You never have to guess: while your painting has no "
        "mistake, there's always a cell for which the counts leave just one color. Hint shows you "
        "the cell or the mistake."
      </p>
      <p>
        "With the " <strong>"Pencil"</strong> " on, a brush crosses its color out of blank cells, "
        "or takes that cross away, and the eraser clears crosses. " <strong>"Fill in"</strong>
        " paints every cell that your crosses leave one color, right or wrong."
      </p>
      <Controls/>
      <footer>
        <button class="primary" autofocus on.click={on.close()}>"Start painting"</button>
      </footer>
    </div>
  </dialog.Dialog>
}

view Demonstration() {
  var removed = Color.green

  <div class="demonstration">
    <Canvas
      shapes={sample_picture(@removed, 1.0)}
      role="img"
      aria-label="Three sample layers from the side, without {@removed.name}"
    />
    <figure>
      <div class="television">
        <Canvas
          shapes={sample_picture(@removed, 0.0)}
          role="img"
          aria-label="What the camera sees of them"
        />
      </div>
      <figcaption>"What the camera sees without {@removed.name}"</figcaption>
    </figure>
    <RemovalPicker removed={@removed} on.pick={@removed = value}/>
  </div>
}

view Controls() {
  <details>
    <summary>"Mouse and keyboard"</summary>
    <p>
      "Drag to paint, and use the right button to wipe. Or Tab to a layer, move with the arrows, "
      "paint with Space and wipe with Delete. With the pencil on, they cross out and clear."
    </p>
    <shortcuts.Sheet commands={keys.commands}/>
  </details>
}
