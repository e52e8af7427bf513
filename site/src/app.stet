import ./views/layers { Layers }
import ./views/monitors { Monitors }
import ./views/tools { Palette }

view Page() {
  <main class="dark">
    <header class="masthead">
      <h1>"The " <span>"Vanishing"</span> " Forecaster"</h1>
    </header>
    <Monitors/>
    <Layers/>
    <footer class="console"><Palette/></footer>
  </main>
}
