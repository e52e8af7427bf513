// The strip of text along the bottom, like a newscast's lower third.
import ../session

pub view Caption() {
  <div class="caption">
    <h2><span class="tag">{session.show.label()}</span>{session.broadcast.title}</h2>
    <div class="message" role="status">
      if session.is_solved {
        <p><strong class="solved">"Every count is met."</strong> " {session.broadcast.forecast}"</p>
        <button on.click={session.go_on_air()}>"Watch"</button>
        <button class="primary" on.click={session.open(session.show.next())}>"Next"</button>
      } else if session.game.overrun() > 0 {
        <p>
          <strong class="alarm">
            "{session.game.overrun().with_noun("count is", "counts are")} overrun."
          </strong>
          " A white square marks a line that shows too much of a color."
        </p>
      } else {
        <p>{session.broadcast.opening}</p>
      }
    </div>
  </div>
}
