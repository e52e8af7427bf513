// The strip of text along the bottom, like a newscast's lower third.
import ../dialogs
import ../session
import ./hints { HintMessage }
import ./on_air { open_next_show }

pub view Caption() {
  <div class="caption">
    <h2><span class="tag">{session.show.label()}</span>{session.broadcast.title}</h2>
    <div class="message" role="status">
      if session.is_solved {
        <p><strong class="solved">"Every count is met."</strong> " {session.broadcast.forecast}"</p>
        <button on.click={dialogs.go_on_air()}>"Watch"</button>
        <button class="primary" on.click={open_next_show()}>"Next"</button>
      } else if session.hint is some(hint) {
        <HintMessage hint={hint}/>
      } else if session.game.overrun() > 0 {
        <p>
          <strong class="alarm">
            "{session.game.overrun().with_noun("count is", "counts are")} overrun."
          </strong>
          " A white square marks a line that shows too much of a color."
        </p>
      } else {
        <p>{session.broadcast.opening}</p>
      }
    </div>
  </div>
}
