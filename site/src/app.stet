import widgets/tooltips
import ./keys
import ./progress { Progress }
import ./session
import ./views/caption { Caption }
import ./views/help { Help }
import ./views/layers { Layers }
import ./views/monitors { Monitors }
import ./views/on_air { OnAir }
import ./views/schedule { Schedule }
import ./views/scrolling
import ./views/side_view { SideView }
import ./views/tools { Palette, Tools }
import ./views/warnings { NotSaved, UnreadSave }

// Undo and Redo, like any other move, are recorded only for the show that's open.
claim before session.save_move(changed, _, _) { changed == session.show }
claim never uses Progress.keep except [session.save_move]

// There's nothing to press until the save is known to be the latest.
view Page() {
  if session.is_ready {
    <Studio/>
  } else {
    <p class="waiting" role="status">"Looking for your paintings…"</p>
  }
}

view Studio() {
  <main
    class="dark"
    class.has-warning={session.is_unsaved}
    style.min-height="{scrolling.least_page_height}px"
    on.keydown={keys.press(event)}
  >
    if session.has_unread_save and not session.is_help_open { <UnreadSave/> }
    <header class="masthead">
      <h1>"The " <span>"Vanishing"</span> " Forecaster"</h1>
      <Schedule/>
      <button class="ghost how" on.click={session.open_help()}>"How to play"</button>
    </header>
    <Monitors/>
    <Layers/>
    <SideView/>
    <footer class="console">
      <div class="controls"><Palette/><Tools/></div>
      <Caption/>
    </footer>
    <div id="console-end"></div>
    if session.is_on_air { <OnAir/> }
    if session.is_help_open { <Help on.close={session.close_help()}/> }
    if session.is_unsaved { <NotSaved/> }
    <tooltips.Tooltips/>
  </main>
}
