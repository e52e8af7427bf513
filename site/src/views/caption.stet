// The strip of text along the bottom, like a newscast's lower third.
import ../dialogs
import ../rules/hint { Hint }
import ../session
import ../words
import ./on_air { open_next_show }
import ./presses { MoveButton }

pub view Caption() {
  <div class="caption">
    <h2><span class="tag">{session.show.label()}</span>{session.broadcast.title}</h2>
    <div class="message" role="status">
      if session.is_solved {
        <p><strong class="solved">"Every count is met."</strong> " {session.broadcast.forecast}"</p>
        <button on.click={dialogs.go_on_air()}>"Watch"</button>
        <button class="primary" on.click={open_next_show()}>"Next"</button>
      } else if session.advice is some(hint) {
        <Advice hint={hint}/>
      } else if session.game.overrun() > 0 {
        <p>
          <strong class="alarm">
            "{session.game.overrun().with_noun("count is", "counts are")} overrun."
          </strong>
          " A white square marks a line that shows too much of a color."
        </p>
      } else {
        <p>{session.broadcast.opening}</p>
      }
    </div>
  </div>
}

view Advice(hint: Hint) {
  match hint.remedy {
    :paint(color) => {
      <p class="advice">
        "{words.of_cell(hint.cell)} has to be " <b class="{color.name}">{color.name}</b> "."
      </p>
      <ul>
        for reason in hint.reasons key reason.color {
          <li>{words.of_reason(session.game, reason)}</li>
        }
      </ul>
      <MoveButton on.move={session.take_hint()}>"Paint it"</MoveButton>
    }
    :wipe => {
      <p class="advice">"{words.of_cell(hint.cell)} is the wrong color."</p>
      <MoveButton on.move={session.take_hint()}>"Wipe it"</MoveButton>
    }
    :clear => {
      <p class="advice">"{words.of_cell(hint.cell)} has its own color crossed out."</p>
      <MoveButton on.move={session.take_hint()}>"Clear it"</MoveButton>
    }
  }
}
