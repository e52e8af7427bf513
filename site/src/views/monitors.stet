// The four test shots.
import ../pictures/monitor
import ../rules/stack { Color }
import ../session
import ../words
import ./canvas { Canvas }

pub view Monitors() {
  <section class="monitors" aria-label="Test shots">
    for removed in Color.all { <Monitor removed={removed}/> }
  </section>
}

view Monitor(removed: Color) {
  <div class="panel monitor {removed.name}">
    <h2>"Without " <b>{removed.name}</b></h2>
    <Canvas
      shapes={monitor.draw(session.game, removed)}
      role="img"
      aria-label={words.of_shot(session.game, removed)}
    />
  </div>
}
