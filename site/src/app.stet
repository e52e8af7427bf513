import widgets/tooltips
import ./dialogs
import ./keys
import ./progress { Progress }
import ./saving
import ./session
import ./views/caption { Caption }
import ./views/help { Help }
import ./views/layers { Layers }
import ./views/monitors { Monitors }
import ./views/on_air { OnAir }
import ./views/schedule { Schedule }
import ./views/side_view { SideView }
import ./views/tools { Palette, Tools }
import ./views/warnings { NotSaved, UnreadSave }

// Undo and Redo, like any other move, are recorded only for the show that's open.
claim before saving.save_move(changed, _, _) { changed == session.show }
claim never uses Progress.keep except [saving.save_move]

// There's nothing to press until the save is known to be the latest.
view Page() {
  if session.is_ready {
    <GameScreen/>
  } else {
    <p class="waiting" role="status">"Looking for your paintings…"</p>
  }
}

view GameScreen() {
  <main
    class="dark"
    class.has-warning={saving.is_unsaved}
    style.min-height="{layers.least_page_height}px"
    on.keydown={keys.press(event)}
  >
    if saving.has_unread_save and not dialogs.is_help_open { <UnreadSave/> }
    <header class="masthead">
      <h1>"The " <span>"Vanishing"</span> " Forecaster"</h1>
      <Schedule/>
      <button class="ghost how" on.click={dialogs.open_help()}>"How to play"</button>
    </header>
    <Monitors/>
    <Layers/>
    <SideView/>
    <footer class="console">
      <div class="controls"><Palette/><Tools/></div>
      <Caption/>
    </footer>
    // A hint scrolls to this empty element, which marks where the console ends. The console itself
    // won't do, since it sticks to the window's foot while it has a hint.
    <div id="console-end"></div>
    if dialogs.is_on_air { <OnAir/> }
    if dialogs.is_help_open { <Help on.close={dialogs.close_help()}/> }
    if saving.is_unsaved { <NotSaved/> }
    <tooltips.Tooltips/>
  </main>
}
