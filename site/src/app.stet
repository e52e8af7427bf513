import ./views/monitors { Monitors }

view Page() {
  <main class="dark">
    <header class="masthead">
      <h1>"The " <span>"Vanishing"</span> " Forecaster"</h1>
    </header>
    <Monitors/>
  </main>
}
