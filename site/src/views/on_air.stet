// The reward for solving a show: its layers close up into the picture that viewers see.
import ../dialogs
import ../pictures/studio
import ../session
import ./canvas { Canvas }
import ./layers
import ./presses { SuddenDialog }
import ./side_view { RemovalPicker }

const pause_ms = 900.0
const closing_ms = 1600.0

pub fn open_next_show() {
  session.open(session.show.next())
  layers.focus_sheet(:forecaster)
}

pub view OnAir() {
  var removed = session.broadcast.backdrop
  var spread = 1.0

  task close_up {
    if Window.matches_media("(prefers-reduced-motion: reduce)") { @spread = 0.0 }
    start = await Window.next_frame()
    while @spread > 0.0 {
      now = await Window.next_frame()
      done = ((now - start - pause_ms) / closing_ms).clamp(0.0, 1.0)
      @spread = 1.0 - done * done * (3.0 - 2.0 * done)
    }
  }

  <SuddenDialog class="on-air" aria-label="On air" on.close={dialogs.go_off_air()}>
    <p class="lamp">"On air"</p>
    <div class="television">
      <Canvas
        shapes={
          studio.draw(session.game.painting, @removed, @spread, none)
            + studio.draw_face(session.game.painting, @removed, @spread, session.broadcast.face)
        }
        role="img"
        aria-label="The finished broadcast, without {@removed.name}"
      />
    </div>
    <RemovalPicker removed={@removed} on.pick={@removed = value}/>
    <h2>"{session.show.label()}: {session.broadcast.title}"</h2>
    <p class="forecast">{session.broadcast.forecast}</p>
    <footer>
      <button on.click={dialogs.go_off_air()}>"Close"</button>
      <button class="primary" autofocus on.click={open_next_show()}>"Next show"</button>
    </footer>
  </SuddenDialog>
}
