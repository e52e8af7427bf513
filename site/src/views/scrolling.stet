// Scrolls a hint into view, and keeps a page that moves from misplacing the brush.
import browser
import ../session
import ../stroke

var height_at_press = 0.0

// A stroke can make a message go. If the page shrank then, the layer could slide under the brush.
pub live least_page_height = if stroke.is_under_way { @height_at_press } else { 0.0 }

pub fn hold_page_height() {
  @height_at_press = document.body.get_bounding_client_rect().height
}

// The words come first. If the cell is then above the window, they stay at its foot as the page
// goes back for it. This waits as `layers.focus_sheet` does, since a change of focus scrolls too.
pub action reveal_hint() {
  restart if running

  if session.advice is none { return }
  await next_draw()
  Window.scroll_into_view("console-end")
  Window.scroll_into_view("marked-cell")
}
