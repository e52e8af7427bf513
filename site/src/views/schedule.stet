// The row of shows to choose from.
import icons { Icon }
import ../saving
import ../session
import ../shows/show { Show }
import ../shows/week { Day }
import ./number_field { NumberField }

pub view Schedule() {
  <nav class="schedule" aria-label="Shows">
    for day in Day.all {
      <Choice show={:day(day)} name={day.label.first_bytes(3)}/>
    }
    <Choice show={:late(session.late_number)} name="Late"/>
    if session.show is :late(number) { <NumberField number={number}/> }
  </nav>
}

view Choice(show: Show, name: Str) {
  live has_aired = saving.progress.has_aired(show)

  <button
    class="plain"
    class.aired={@has_aired}
    aria-label={if @has_aired { "{show.label()}, solved" } else { show.label() }}
    aria-current={session.show == show}
    on.click={session.open(show)}
  >
    {name}
    if @has_aired { <Icon name={icons.check}/> }
  </button>
}
