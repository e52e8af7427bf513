// The strip of text along the bottom, like a newscast's lower third.
import ../session

pub view Caption() {
  <div class="caption">
    <h2><span class="tag">{session.show.label()}</span>{session.broadcast.title}</h2>
    <div class="message" role="status">
      if session.game.overrun() > 0 {
        <p>
          <strong class="alarm">
            "{session.game.overrun().with_noun("count is", "counts are")} overrun."
          </strong>
          " A white square marks a line that shows too much of a color."
        </p>
      } else {
        <p>{session.broadcast.opening}</p>
      }
    </div>
  </div>
}
