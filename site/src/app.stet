import widgets/tooltips
import ./keys
import ./views/caption { Caption }
import ./views/layers { Layers }
import ./views/monitors { Monitors }
import ./views/schedule { Schedule }
import ./views/studio { Studio }
import ./views/tools { Palette, Tools }

view Page() {
  <main class="dark" on.keydown={keys.press(event)}>
    <header class="masthead">
      <h1>"The " <span>"Vanishing"</span> " Forecaster"</h1>
      <Schedule/>
    </header>
    <Monitors/>
    <Layers/>
    <Studio/>
    <footer class="console">
      <Caption/>
      <div class="controls"><Palette/><Tools/></div>
    </footer>
    <tooltips.Tooltips/>
  </main>
}
