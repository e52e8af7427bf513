// The four test shots.
import ../easel
import ../pictures/monitor
import ../rules/stack { Color }
import ../session
import ../words
import ./canvas { Canvas, point_of }

pub view Monitors() {
  <section class="monitors" aria-label="Test shots">
    for removed in Color.all { <Monitor removed={removed}/> }
  </section>
}

view Monitor(removed: Color) {
  live picture = monitor.draw(session.game, removed)
    + monitor.draw_reasons(session.size, removed, session.hint?.reasons else [])

  fn follow(event: PointerEvent) {
    easel.look_without(removed)
    easel.point_at(monitor.screen(session.size).spot_at(point_of(event.x, event.y, event.width)))
  }

  <div class="panel monitor {removed.name}">
    <h2>"Without " <b>{removed.name}</b></h2>
    <Canvas
      shapes={@picture + monitor.draw_cursor(session.size, easel.cursor)}
      role="img"
      aria-label={words.of_shot(session.game, removed)}
      on.pointermove={follow(event)}
      on.pointerdown={follow(event)}
    />
  </div>
}
